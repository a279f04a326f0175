// A chemical species and its heat properties, which are known only between its table's rows.
import ./formula { Formula }

pub data Properties {
  enthalpy: F64,  // J/mol, including the enthalpy of formation
  entropy: F64,   // J/(mol K), at 1 bar
}

pub data Row { kelvin: F64, properties: Properties } where kelvin > 0.0

// An inlet can be supplied, but is never a product. A gas or soot can be both.
pub type Role = gas | soot | inlet

// The temperatures of the rows rise from the first to the last.
pub data Species { name: Text, formula: Formula, role: Role, rows: List<Row> } where rows.size > 0

pub fn Species.coldest(self) -> F64 { @rows[0].kelvin }
pub fn Species.hottest(self) -> F64 { @rows[@rows.size - 1].kelvin }

// Returns none for a temperature that's outside the rows.
pub fn Species.properties_at(self, kelvin: F64) -> Properties? {
  claim (result is not none) == (@rows[0].kelvin <= kelvin <= @rows[@rows.size - 1].kelvin)

  if not (@coldest() <= kelvin <= @hottest()) { return none }
  above = @rows.find_where(row => kelvin <= row.kelvin) else panic("the last row is hot enough")
  if @rows[above].kelvin == kelvin { return @rows[above].properties }
  interpolate(@rows[above - 1], @rows[above], kelvin)
}

// Takes the heat capacity to be constant between two rows, so that enthalpy is linear in the
// temperature, and entropy in its logarithm.
fn interpolate(below: Row, above: Row, kelvin: F64) -> Properties {
  proved require below.kelvin < kelvin < above.kelvin

  linear = (kelvin - below.kelvin) / (above.kelvin - below.kelvin)
  logarithmic = (kelvin / below.kelvin).ln() / (above.kelvin / below.kelvin).ln()
  (low, high) = (below.properties, above.properties)
  Properties {
    enthalpy: low.enthalpy + linear * (high.enthalpy - low.enthalpy),
    entropy: low.entropy + logarithmic * (high.entropy - low.entropy),
  }
}
