// A table with few rows and species, and variants of it.
import csv
import ../audit { number }

pub const coarse_table: [u8] = embed "../../test/coarse.csv"

// The coarse table, and then these rows.
pub fn with_rows(rows: Str) -> Text { "{coarse_table.utf8_lossy()}{rows}\n" }

// The coarse table, less the species with these names, which are separated by spaces.
pub fn without(names: Str) -> Text {
  lines = coarse_table.utf8_lossy().lines().map(line => "{line}\n")
  lines.filter(line => not names.words().any(name => line.starts_with("{name},"))).join("")
}

pub fn with_tagged_steam() -> Text { coarse_table.utf8_lossy().replace("H2O,gas", "H2O(g),gas") }

// The coarse table, with each row's enthalpy and entropy passed through `change`.
pub fn with_numbers(change: fn(Str, F64, F64) -> (F64, F64)) -> Text {
  var rows = "species,role,T_K,H_kJ_mol,S_J_mol_K\n"
  for cells in csv.rows(coarse_table.utf8_lossy(), ',')[1..] {
    (enthalpy, entropy) = change(cells[0], number(cells[3]), cells[4].to_float() else 0.0)
    rows.add("{cells[..3].join(",")},{enthalpy.to_fixed(3)},{entropy.to_fixed(3)}\n")
  }

  rows
}

pub fn with_steam_raised(kilojoules: F64) -> Text {
  with_numbers(
    (name, enthalpy, entropy) => (
      if name == "H2O" { enthalpy + kilojoules } else { enthalpy },
      entropy,
    )
  )
}
