fn counts(text: Str) -> Text {
  parse(text).atoms.map((symbol, n) => "{symbol}={n}").join(" ")
}

expect symbols.size == 118

// These are in alphabetical order, so a slip in either list shows.
test "every element's symbol is known" {
  alphabetical = """
    Ac Ag Al Am Ar As At Au B Ba Be Bh Bi Bk Br C Ca Cd Ce Cf Cl Cm Cn Co Cr Cs Cu Db Ds Dy Er Es Eu
    F Fe Fl Fm Fr Ga Gd Ge H He Hf Hg Ho Hs I In Ir K Kr La Li Lr Lu Lv Mc Md Mg Mn Mo Mt N Na Nb Nd
    Ne Nh Ni No Np O Og Os P Pa Pb Pd Pm Po Pr Pt Pu Ra Rb Re Rf Rg Rh Rn Ru S Sb Sc Se Sg Si Sm Sn
    Sr Ta Tb Tc Te Th Ti Tl Tm Ts U V W Xe Y Yb Zn Zr
    """
  expect alphabetical.words().count() == 118
  for symbol in alphabetical.words() { expect counts("{symbol}2") == "{symbol}=2" }
}

test "symbols, counts and nested groups" {
  expect counts("CH4") == "C=1 H=4"
  expect counts("C1H4") == "C=1 H=4"
  expect counts("C2H5OH") == "C=2 H=6 O=1"
  expect counts("CO") == "C=1 O=1"
  expect counts("Co") == "Co=1"
  expect counts("CH3(CH2)6CH3") == "C=8 H=18"
  expect counts("((CH3)3C)2O") == "C=8 H=18 O=1"
  expect counts("(((H2)3)5)7") == "H=210"
}

test "counts that a float would round stay exact, and those that overflow are refused" {
  expect counts("C9007199254740993") == "C=9007199254740993"
  expect counts("(C3037000499)3037000499") == "C=9223372030926249001"
  expect counts("C9223372036854775806C") == "C=9223372036854775807"
  expect parse(
    each("C9223372036854775808", "C9223372036854775807C", "(C4294967296)4294967296")
  ) fails BadFormula { problem: :too_many_atoms, .. }
}

test "a mistake is refused, with its place" {
  expect parse("") fails BadFormula { problem: :expected_element, at: 0 }
  expect parse("ch4") fails BadFormula { problem: :expected_element, at: 0 }
  expect parse("2H") fails BadFormula { problem: :expected_element, at: 0 }
  expect parse("C()") fails BadFormula { problem: :expected_element, at: 2 }
  expect parse("CH₄") fails BadFormula { problem: :expected_element, at: 2 }
  expect parse("CH1.8") fails BadFormula { problem: :expected_element, at: 3 }
  expect parse("Ch4") fails BadFormula { problem: :unknown_element, at: 0 }
  expect parse("C((H)2") fails BadFormula { problem: :unclosed, at: 1 }
  expect parse("CH)2") fails BadFormula { problem: :unopened, at: 2 }
  expect parse(each("C02", "C0")) fails BadFormula { problem: :leading_zero, at: 1 }
}

test "deep nesting is counted, and runaway nesting is refused" {
  expect counts("(".repeat(999) + "H2" + ")".repeat(999)) == "H=2"
  expect parse("(".repeat(1000) + "H2" + ")".repeat(1000)) fails BadFormula {
    problem: :too_deep,
    ..,
  }

  expect parse("(".repeat(100_000)) fails BadFormula { problem: :too_deep, .. }
}

table Sample | symbol: Str {
  carbon     | "C"
  cobalt     | "Co"
  oxygen     | "O"
}

type Few = Int where 1 <= it <= 12
type Edit = append(Sample, Few) | prepend(Sample) | wrap(Few) | double

test "a formula that's built step by step has the atoms that were put in" (edits: List<Edit>) {
  var text = "C", expected = [1, 0, 0]
  for change in edits.first_items(12) {
    match change {
      :append(sample, count) => {
        text += "{sample.symbol}{count}"
        expected[Int(sample)] += count
      }
      :prepend(sample) => {
        text = "{sample.symbol}{text}"
        expected[Int(sample)] += 1
      }
      :wrap(count) => {
        text = "({text}){count}"
        for edit total in expected { total *= count }
      }
      :double => {
        text = "{text}({text})"
        for edit total in expected { total *= 2 }
      }
    }
  }

  formula = parse(text)
  for sample in Sample.all { expect formula.count(sample.symbol) == expected[Int(sample)] }
}
