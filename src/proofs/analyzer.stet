// Lemmas that keep a dry figure from 0 to 1, however its sums round.
part of analyzer

spec fn dry_sum(gases: [Amount], steam: [Text]) -> F64 {
  gases.filter(gas => not steam.has(gas.name)).sum(gas => gas.moles)
}

proof fn shares_are_within_one(gases: [Amount], steam: [Text]) {
  spec dry = dry_sum(gases, steam)
  claim if (every gas in gases { gas.moles >= 0.0 }) and dry / gases.sum(gas => gas.moles) >= 1e-6 {
    every gas in gases { steam.has(gas.name) or 0.0 <= gas.moles / dry <= 1.0 }
  }

  wet = gases.sum(gas => gas.moles)
  if (every gas in gases { gas.moles >= 0.0 }) and dry / wet >= 1e-6 {
    dry_is_within_wet(gases, steam)
    prove every i, gas in gases { steam.has(gas.name) or 0.0 <= gas.moles / dry <= 1.0 } by {
      gas_is_within_dry(gases, steam, i)
      share_is_within_one(gas.moles, dry, wet)
    }
  }
}

proof fn dry_is_within_wet(gases: [Amount], steam: [Text]) {
  require every gas in gases { gas.moles >= 0.0 }
  claim 0.0 <= dry_sum(gases, steam) <= gases.sum(gas => gas.moles)

  if gases.size > 0 {
    (rest, last) = (gases[..gases.size - 1], gases[gases.size - 1])
    dry_is_within_wet(rest, steam)
    sums_keep_order(dry_sum(rest, steam), rest.sum(gas => gas.moles), last.moles)
  }
}

proof fn gas_is_within_dry(gases: [Amount], steam: [Text], at: Int) {
  require 0 <= at < gases.size, every gas in gases { gas.moles >= 0.0 }
  claim steam.has(gases[at].name) or gases[at].moles <= dry_sum(gases, steam)

  (rest, last) = (gases[..gases.size - 1], gases[gases.size - 1])
  dry_is_within_wet(rest, steam)
  sum_is_no_less(dry_sum(rest, steam), last.moles)
  if at < rest.size { gas_is_within_dry(rest, steam, at) }
}

proof fn sum_is_no_less(a: F64, b: F64) {
  claim if a >= 0.0 and b >= 0.0 { a <= a + b and b <= a + b }
}

proof fn sums_keep_order(less: F64, more: F64, added: F64) {
  claim if 0.0 <= less <= more and added >= 0.0 {
    0.0 <= less + added <= more + added and less <= more + added
  }
}

proof fn share_is_within_one(moles: F64, dry: F64, wet: F64) {
  claim if 0.0 <= moles <= dry <= wet and dry / wet >= 1e-6 { 0.0 <= moles / dry <= 1.0 }
}
