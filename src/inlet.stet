// Turns an inlet, such as "CH4:90,C2H6:10" at 300 K, into the atoms and the energy that it brings.
import ./formula { Formula }
import ./property_table
import ./species { Species }

pub data Stream {
  atoms: Map<Text, F64> = Map(),  // moles of each element, with no entry for one that's absent
  enthalpy: F64 = 0.0,  // J
  oxygen_demand: F64 = 0.0,  // moles of O2 that would burn it, negative if it has oxygen to spare
}

// A species as it's written in a blend.
data Share { name: Text, parts: F64 }

// A species in the table, and its fraction of a blend by mole.
pub data Ingredient { species: read Species, fraction: F64 }

// One mole of a blend, and what it's made of. A species with 0 parts isn't an ingredient.
pub data Blend { stream: Stream, ingredients: List<Ingredient> }

// Demands that cancel on paper may leave this share of themselves, since the parts are rounded.
const rounding = 1e-13

pub data BadInlet { message: Text }

fn refuse(message: Str) -> never { fail BadInlet { message } }

// Mixes in `moles` of a stream that's given per mole. An element keeps its entry even if its amount
// rounds to 0, or its products would be left out with no word said.
pub fn Stream.add(edit self, other: Stream, moles: F64) {
  claim is_mix(self, old self, other, moles)

  for symbol, amount in other.atoms { @atoms.get_or_insert(symbol, 0.0) += amount * moles }

  @enthalpy += other.enthalpy * moles
  @oxygen_demand += other.oxygen_demand * moles
}

// Reads a blend, whose species are each followed by their parts by mole.
pub fn read_blend(known: [Species], blend: Str, kelvin: F64) -> Blend {
  claim if succeeds { is_blend(result.stream, known, read_shares(blend), kelvin) }

  shares = read_shares(blend)
  total = shares.sum(share => share.parts)
  if total == 0.0 { refuse("every species has 0 parts") }
  if not total.is_finite() { refuse("the parts are too large to add up") }

  var stream = Stream {}, ingredients = List<Ingredient>(), gross_demand = 0.0
  for done, share in shares {
    invariant are_in_range(known, shares[..done], kelvin)
    invariant has_atoms_of(stream, known, shares[..done], total)
    invariant has_enthalpy_of(stream, known, shares[..done], total, kelvin)

    found = look_up(known, share.name)
    if share.parts > 0.0 {
      (mole, fraction) = (one_mole(found, kelvin), share.parts / total)
      stream.add(mole, fraction)
      ingredients.push(Ingredient { species: found, fraction })
      gross_demand += mole.oxygen_demand.abs() * fraction
    }
  }

  if stream.oxygen_demand.abs() <= rounding * gross_demand { stream.oxygen_demand = 0.0 }
  Blend { stream, ingredients }
}

// Either every species has a number, or none has and their parts are equal.
fn read_shares(blend: Str) -> List<Share> {
  shares = blend.split(',').map(share => read_share(share))
  if blend.has(':') and blend.split(',').first_where(share => not share.has(':')) is some(bare) {
    refuse("{bare.trim()} has no number: give parts for every species, or for none")
  }

  shares
}

fn read_share(share: Str) -> Share {
  (name, amount) = share.cut(':')
  if name.is_blank() {
    refuse("expected a formula, or a blend such as CH4:90,C2H6:10")
  }

  written = amount else return Share { name: name.trim(), parts: 1.0 }
  if written.trim().to_float() is some(parts) and parts >= 0.0 {
    return Share { name: name.trim(), parts }
  }

  refuse("{name.trim()}: its parts have to be a number, 0 or more")
}

// Isomers and phases share their atoms but not their enthalpy, so only the same spelling will do.
fn look_up(known: [Species], name: Str) -> read Species {
  if known.first_where(one => one.name == name) is some(found) { return found }

  wanted = property_table.parse_name(name) catch e { refuse("{name}: {e}") }
  alike = known.filter(one => one.formula.atoms == wanted.atoms).map(one => one.name)
  hint = if alike.is_empty() { "" } else { " (with the same atoms, it has {alike.join(", ")})" }
  refuse("{name} isn't in the table{hint}")
}

pub fn one_mole(one: Species, kelvin: F64) -> Stream {
  claim if not (one.coldest() <= kelvin <= one.hottest()) { fails }
  claim if succeeds {
    identical(result.enthalpy, one.properties_at(kelvin)?.enthalpy else 0.0)
  }

  claim if succeeds {
    every symbol: Text {
      result.atoms.has(symbol) == (one.formula.count(symbol) > 0)
        and identical(result.moles_of(symbol), F64(one.formula.count(symbol)))
    }
  }

  properties = one.properties_at(kelvin) else {
    span = if one.rows.size == 1 { "only" } else { "{one.coldest()} to" }
    refuse("{kelvin} K is out of range: the table has {one.name} for {span} {one.hottest()} K")
  }

  Stream {
    atoms: Map.of_pairs(one.formula.atoms.map((symbol, count) => (symbol, F64(count)))),
    enthalpy: properties.enthalpy,
    oxygen_demand: oxygen_demand(one.formula),
  }
}

// Complete burning makes CO2, H2O and SO2, and leaves the other elements unoxidized.
fn oxygen_demand(of: Formula) -> F64 {
  F64(of.count("C")) + F64(of.count("S")) + F64(of.count("H")) / 4.0 - F64(of.count("O")) / 2.0
}

// ## What the claims mean

pub spec fn Stream.moles_of(self, symbol: Text) -> F64 { @atoms.get(symbol) else 0.0 }

// `mixed` has just the atoms and the enthalpy of `base` and of `moles` of `other`.
pub spec fn is_mix(mixed: Stream, base: Stream, other: Stream, moles: F64) -> Bool {
  identical(mixed.enthalpy, base.enthalpy + other.enthalpy * moles) and every symbol: Text {
    before = base.moles_of(symbol)
    after = if other.atoms.has(symbol) { before + other.moles_of(symbol) * moles } else { before }
    mixed.atoms.has(symbol) == (base.atoms.has(symbol) or other.atoms.has(symbol))
      and identical(mixed.moles_of(symbol), after)
  }
}

// The stream is one mole of these shares, at a temperature that's within their rows.
spec fn is_blend(stream: Stream, known: [Species], shares: [Share], kelvin: F64) -> Bool {
  total = shares.sum(share => share.parts)
  are_in_range(known, shares, kelvin)
    and has_atoms_of(stream, known, shares, total)
    and has_enthalpy_of(stream, known, shares, total, kelvin)
}

spec fn are_in_range(known: [Species], shares: [Share], kelvin: F64) -> Bool {
  every share in shares {
    if share.parts > 0.0 {
      named(known, share) is some(one)
        and one.rows[0].kelvin <= kelvin <= one.rows[one.rows.size - 1].kelvin
    }
  }
}

// The stream has an element just if some share's formula does, and as much as they all bring.
spec fn has_atoms_of(stream: Stream, known: [Species], shares: [Share], total: F64) -> Bool {
  every symbol: Text {
    moles = shares
      .filter(share => brings(known, share, symbol))
      .sum(share => F64(count_in(known, share, symbol)) * (share.parts / total))
    stream.atoms.has(symbol) == (any share in shares { brings(known, share, symbol) })
      and identical(stream.moles_of(symbol), moles)
  }
}

spec fn has_enthalpy_of(
  stream: Stream,
  known: [Species],
  shares: [Share],
  total: F64,
  kelvin: F64,
) -> Bool {
  joules = shares
    .filter(share => share.parts > 0.0)
    .sum(share => enthalpy_of(known, share, kelvin) * (share.parts / total))
  identical(stream.enthalpy, joules)
}

spec fn brings(known: [Species], share: Share, symbol: Text) -> Bool {
  share.parts > 0.0 and count_in(known, share, symbol) > 0
}

spec fn named(known: [Species], share: Share) -> Species? {
  known.first_where(one => one.name == share.name)
}

spec fn count_in(known: [Species], share: Share, symbol: Text) -> Int {
  named(known, share)?.formula.count(symbol) else 0
}

spec fn enthalpy_of(known: [Species], share: Share, kelvin: F64) -> F64 {
  named(known, share)?.properties_at(kelvin)?.enthalpy else 0.0
}
