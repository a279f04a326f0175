// A flue gas analyzer, which takes the steam out of its sample before it reads some of the gases.
import ./flame { Flame }
import ./species { Species }

const least_dry_share = 1e-6  // of the wet gas

// Both lists hold names, as the table spells them.
pub type Analyzer { pub readonly gases: List<Text>, steam: List<Text> }

pub data BadGas { message: Text }

fn refuse(message: Str) -> never { fail BadGas { message } }

// `list` names the gases that it reads, as in "O2, CO2".
pub fn Analyzer.new(known: [Species], list: Str) -> Analyzer {
  gases = read_names(list)
  steam = known.filter(one => is_steam(one)).map(one => one.name)
  for index, name in gases {
    if name.is_empty() { refuse("a name is empty: expected gases such as O2,CO2") }
    if not known.any(one => one.name == name and one.role == :gas) {
      refuse("{name} isn't in the table with the role gas")
    }

    if steam.has(name) { refuse("{name} is steam, which dry figures leave out") }
    if gases[..index].has(name) { refuse("{name} is given twice") }
  }

  Analyzer { gases, steam }
}

fn read_names(list: Str) -> List<Text> { list.split(',').map(name => "{name.trim()}") }

fn is_steam(one: Species) -> Bool {
  one.role == :gas and one.formula.atoms == Map.of_pairs([("H", 2), ("O", 1)])
}

// Returns each of its gases' share of the dry gas, by mole, or none if there's too little dry gas.
// A gas that was left out of the exhaust reads 0.
pub fn Analyzer.fractions(self, exhaust: Flame) -> List<F64>? {
  // Subtracting the steam from the total would lose digits where the gas is nearly all steam.
  dry = exhaust.gases.filter(gas => not @steam.has(gas.name))
  dry_moles = dry.sum(gas => gas.moles)
  if not (dry_moles / exhaust.gas_moles() >= least_dry_share) { return none }
  @gases.map(name => if dry.first_where(gas => gas.name == name) is some(gas) {
    gas.moles / dry_moles
  } else {
    0.0
  })
}
