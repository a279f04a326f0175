// Lemmas that carry the solver's checks, which go by position, over to the laws, which go by
// symbol.
part of flame

proof fn filter_twice(known: [Species], feed: Stream) {
  spec possible = known.filter(one => one.role != :inlet and products.is_made_of(one, feed.atoms))
  claim identical(possible.filter(one => one.role == :gas), laws.gases_for(known, feed))

  if known.size > 0 { filter_twice(known[..known.size - 1], feed) }
}
