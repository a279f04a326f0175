// Reads chemical formulas, such as CH3(CH2)6CH3, and counts their atoms exactly.

const periodic_table = """
  H He Li Be B C N O F Ne Na Mg Al Si P S Cl Ar K Ca Sc Ti V Cr Mn Fe Co Ni Cu Zn Ga Ge As Se Br Kr
  Rb Sr Y Zr Nb Mo Tc Ru Rh Pd Ag Cd In Sn Sb Te I Xe Cs Ba La Ce Pr Nd Pm Sm Eu Gd Tb Dy Ho Er Tm
  Yb Lu Hf Ta W Re Os Ir Pt Au Hg Tl Pb Bi Po At Rn Fr Ra Ac Th Pa U Np Pu Am Cm Bk Cf Es Fm Md No
  Lr Rf Db Sg Bh Hs Mt Ds Rg Cn Nh Fl Mc Lv Ts Og
  """
const symbols: Set<Text> = Set.of(periodic_table.words().map(word => "{word}"))
const lower_case = ascii_set_where(c => c is 'a'..='z')
const digits = ascii_set("0123456789")

pub table Problem  | message: Str {
  expected_element | "expected an element's symbol or an opening parenthesis"
  unknown_element  | "there's no element with this symbol"
  unclosed         | "this parenthesis is never closed"
  unopened         | "this parenthesis was never opened"
  leading_zero     | "a count can't start with 0"
  too_many_atoms   | "there are too many atoms to count"
  too_deep         | "the parentheses are nested too deeply"
}

// `at` is the number of bytes before the mistake, or none if it's in the formula as a whole.
pub data BadFormula { problem: Problem, at: Size? = none }

BadFormula is Shown {
  fn text(self) -> Text {
    if @at is some(at) { "at character {at + 1}, {@problem.message}" } else { @problem.message }
  }
}

pub type Count = Int where it >= 1
type Symbol = Text where symbols.has(it)

// A formula is a list of parts. The count is none where it isn't written.
type Part = element(Symbol, Count?) | group(List<Part>, Count?)

// How a part is written.
spec fn spelling(part: Part) -> [u8] {
  match part {
    :element(symbol, count) => symbol.bytes + count_spelling(count)
    :group(parts, count) =>
      ['('] + parts.flat_map(inner => spelling(inner)) + [')'] + count_spelling(count)
  }
}

spec fn count_spelling(count: Count?) -> [u8] {
  if count is some(written) { signed_decimal(written) } else { [] }
}

// How many atoms of one element a part stands for.
spec fn atoms_in(part: Part, wanted: Text) -> Int {
  match part {
    :element(symbol, count) => if symbol == wanted { count else 1 } else { 0 }
    :group(parts, count) => (count else 1) * parts.sum(inner => atoms_in(inner, wanted))
  }
}

// The number of atoms of each element, by its symbol. An element that's absent has no entry.
pub type Formula { pub readonly atoms: Map<Text, Count> }

pub fn Formula.count(self, symbol: Text) -> Int {
  claim result == if @atoms.has(symbol) { @atoms[symbol] } else { 0 }

  @atoms.get(symbol) else 0
}

pub fn parse(text: Str) -> Formula {
  // The counts are those of parts that spell exactly this text.
  claim if succeeds {
    any parts: List<Part> {
      parts.flat_map(part => spelling(part)) == text.bytes and every symbol: Text {
        result.count(symbol) == parts.sum(part => atoms_in(part, symbol))
      }
    }
  }

  (parts, end) = read_parts(text.bytes, 0) catch TooDeep(_) {
    fail BadFormula { problem: :too_deep }
  }

  if end < text.size { fail BadFormula { problem: :unopened, at: end } }

  var formula = Formula { atoms: Map() }
  formula.add_parts(parts, 1)
  formula
}

// Reads one or more parts, up to a closing parenthesis or the end, and returns where they end.
fn read_parts(text: [u8], start: Size) -> (List<Part>, Size) {
  max_depth 1000  // This keeps a runaway formula from overflowing the stack.
  require start <= text.size
  claim if succeeds {
    start <= result.1 <= text.size
      and result.0.flat_map(part => spelling(part)) == text[start..result.1]
  }

  var parts = List<Part>(), at = start
  while parts.is_empty() or (at < text.size and text[at] != ')') {
    invariant start <= at <= text.size
    invariant parts.flat_map(part => spelling(part)) == text[start..at]

    if text.get(at) == '(' {
      (inner, close) = read_parts(text, at + 1)
      if text.get(close) != ')' { fail BadFormula { problem: :unclosed, at } }
      (count, end) = read_count(text, close + 1)
      parts.push(:group(inner, count))
      at = end
    } else {
      symbol = read_symbol(text, at)
      (count, end) = read_count(text, at + symbol.size)
      parts.push(:element(symbol, count))
      at = end
    }
  }

  (parts, at)
}

fn read_symbol(text: [u8], at: Size) -> Symbol {
  claim if succeeds {
    at + result.size <= text.size and result.bytes == text[at..at + result.size]
  }

  if text.get(at) is not some('A'..='Z') { fail BadFormula { problem: :expected_element, at } }
  symbol = text[at..text.skip(at + 1, lower_case)].utf8() else panic("letters are ASCII")
  if not symbols.has(symbol) { fail BadFormula { problem: :unknown_element, at } }
  symbol
}

// Returns the count that's written here, if there is one, and where it ends.
fn read_count(text: [u8], at: Size) -> (Count?, Size) {
  require at <= text.size
  claim if succeeds {
    at <= result.1 <= text.size and count_spelling(result.0) == text[at..result.1]
  }

  end = text.skip(at, digits)
  if end == at { return (none, at) }

  // C02 is far more likely to be a slip for CO2 than to mean C2.
  count = text[at..end].to_int() else fail BadFormula { problem: :too_many_atoms, at }
  if count < 1 or "{count}".bytes != text[at..end] {
    fail BadFormula { problem: :leading_zero, at }
  }

  (count, end)
}

fn Formula.add_parts(edit self, parts: [Part], copies: Count) {
  claim if succeeds {
    every symbol: Text {
      @count(symbol)
        == (old self).count(symbol) + copies * parts.sum(part => atoms_in(part, symbol))
    }
  }

  for done, part in parts {
    invariant every symbol: Text {
      @count(symbol)
        == (old self).count(symbol) + copies * parts[..done].sum(each => atoms_in(each, symbol))
    }

    match part {
      :group(inner, count) => @add_parts(inner, times(copies, count))
      :element(symbol, count) => {
        @atoms[symbol] = @count(symbol).checked_add(times(copies, count))
          else fail BadFormula { problem: :too_many_atoms }
      }
    }
  }
}

fn times(copies: Count, count: Count?) -> Count {
  copies.checked_mul(count else 1) else fail BadFormula { problem: :too_many_atoms }
}
