// Turns an inlet, such as "CH4:90,C2H6:10" at 300 K, into the atoms and the energy that it brings.
import ./formula { Formula }
import ./property_table
import ./species { Species }

pub data Stream {
  atoms: Map<Text, F64> = Map(),  // moles of each element, with no entry for one that's absent
  enthalpy: F64 = 0.0,  // J
  oxygen_demand: F64 = 0.0,  // moles of O2 that would burn it, negative if it has oxygen to spare
}

// Demands that cancel on paper may leave this share of themselves, since the parts are rounded.
const rounding = 1e-13

pub data BadInlet { message: Text }

fn refuse(message: Str) -> never { fail BadInlet { message } }

// Mixes in `moles` of a stream that's given per mole. An element keeps its entry even if its amount
// rounds to 0, or its products would be left out with no word said.
pub fn Stream.add(edit self, other: Stream, moles: F64) {
  for symbol, amount in other.atoms { @atoms.get_or_insert(symbol, 0.0) += amount * moles }

  @enthalpy += other.enthalpy * moles
  @oxygen_demand += other.oxygen_demand * moles
}

// Returns one mole of a blend, whose species are each followed by their parts by mole.
pub fn read_blend(known: [Species], blend: Str, kelvin: F64) -> Stream {
  shares = blend.split(',').map(share => read_share(share))
  total = shares.sum(((_, parts)) => parts)
  if total == 0.0 { refuse("every species has 0 parts") }
  if not total.is_finite() { refuse("the parts are too large to add up") }

  var stream = Stream {}, gross_demand = 0.0
  for (name, parts) in shares {
    found = look_up(known, name)
    if parts > 0.0 {
      mole = one_mole(found, kelvin)
      stream.add(mole, parts / total)
      gross_demand += mole.oxygen_demand.abs() * (parts / total)
    }
  }

  if stream.oxygen_demand.abs() <= rounding * gross_demand { stream.oxygen_demand = 0.0 }
  stream
}

fn read_share(share: Str) -> (Text, F64) {
  (name, amount) = share.cut(':')
  if name.is_blank() {
    refuse("expected a formula, or a blend such as CH4:90,C2H6:10")
  }

  written = amount else return (name.trim(), 1.0)
  if written.trim().to_float() is some(parts) and parts >= 0.0 { return (name.trim(), parts) }
  refuse("{name.trim()}: its parts have to be a number, 0 or more")
}

// Isomers and phases share their atoms but not their enthalpy, so only the same spelling will do.
fn look_up(known: [Species], name: Str) -> read Species {
  if known.first_where(one => one.name == name) is some(found) { return found }

  wanted = property_table.parse_name(name) catch e { refuse("{name}: {e}") }
  alike = known.filter(one => one.formula.atoms == wanted.atoms).map(one => one.name)
  hint = if alike.is_empty() { "" } else { " (with the same atoms, it has {alike.join(", ")})" }
  refuse("{name} isn't in the table{hint}")
}

fn one_mole(one: Species, kelvin: F64) -> Stream {
  claim if not (one.coldest() <= kelvin <= one.hottest()) { fails }

  properties = one.properties_at(kelvin) else {
    span = if one.rows.size == 1 { "only" } else { "{one.coldest()} to" }
    refuse("{kelvin} K is out of range: the table has {one.name} for {span} {one.hottest()} K")
  }

  Stream {
    atoms: Map.of_pairs(one.formula.atoms.map((symbol, count) => (symbol, F64(count)))),
    enthalpy: properties.enthalpy,
    oxygen_demand: oxygen_demand(one.formula),
  }
}

// Complete burning makes CO2, H2O and SO2, and leaves the other elements unoxidized.
fn oxygen_demand(of: Formula) -> F64 {
  F64(of.count("C")) + F64(of.count("S")) + F64(of.count("H")) / 4.0 - F64(of.count("O")) / 2.0
}
