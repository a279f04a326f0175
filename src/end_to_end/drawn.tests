// What the tests draw to make up a command line.
import ../audit { Molecule }

pub type Few = Int where 0 <= it <= 3
pub type Kelvin = Int where 300 <= it <= 900
pub type ExitKelvin = Int where 298 <= it <= 3499
pub type Percent = Int where 5 <= it <= 150
pub type Bar = Int where 1 <= it <= 40

pub fn blend_text(parts: [(Molecule, Int)]) -> Text {
  parts.map(((molecule, count)) => "{molecule.formula}:{count}").join(",")
}
