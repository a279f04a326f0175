#!/bin/sh
# Runs the built program, $PROGRAM, on a fine sweep and on a large table. An exit code of 0 means
# that every row had a flame.
set -eu

sample="$(dirname "$0")/../examples/properties.csv"

# What's printed still holds the fuel's one mole of carbon, and soot stops where the note says.
"$PROGRAM" "$sample" --fuel CH4 --from 0.001 --to 5 --step 0.001 --csv > sweep.csv 2> notes
grep -qF 'soot becomes stable at an air ratio of 0.3043' notes
awk -F, '
  NR == 1 { for (i = 1; i <= NF; i++) at[$i] = i; next }
  {
    soot = $at["soot_mol"] + 0
    in_gas = $at["CO2"] + $at["CO"] + $at["CH4"] + 2 * $at["C2H2"] + $at["HCN"]
    carbon = soot + $at["gas_mol"] * in_gas
    if (carbon < 0.999998 || carbon > 1.000002 || (soot > 0) != ($1 < 0.3043)) { print; bad = 1 }
  }
  END { exit bad || NR != 5001 }
' sweep.csv

# A furnace's books balance in every row, and its soot stops where the note says.
"$PROGRAM" "$sample" --fuel CH4 --from 0.001 --to 5 --step 0.001 --exit-temp 450 --csv > furnace.csv 2> notes
limit=$(sed -n 's/.* at an air ratio of \(.*\) and 450.0 K.$/\1/p' notes)
awk -F, -v limit="$limit" '
  NR == 1 { for (i = 1; i <= NF; i++) at[$i] = i; next }
  {
    total = $at["heat_pct"] + $at["flue_pct"] + $at["unburnt_pct"]
    if (total < 99.9985 || total > 100.0015 || ($at["soot_mol"] > 0) != ($1 < limit + 0)) { print; bad = 1 }
  }
  END { exit bad || NR != 5001 }
' furnace.csv

# The sample table with 2,000 made-up compounds, which is about the size of NASA's database.
cp "$sample" large.csv
awk 'BEGIN {
  for (c = 1; c <= 10; c++) for (h = 1; h <= 10; h++) for (o = 1; o <= 5; o++) for (n = 1; n <= 4; n++) {
    atoms = c + h + o + n
    capacity = 12 + 9 * atoms
    for (t = 200; t <= 3600; t += 100) {
      enthalpy = 70 * c - 10 * h - 90 * o + 60 * n + capacity * (t - 300) / 1000
      entropy = 170 + 12 * atoms + capacity * log(t / 300)
      printf "C%dH%dO%dN%d,gas,%d,%.3f,%.3f\n", c, h, o, n, t, enthalpy, entropy
    }
  }
}' >> large.csv
"$PROGRAM" large.csv --fuel CH4 --csv > wide.csv 2> notes
awk -F, 'NF != 2020 { bad = 1 } END { exit bad || NR != 20 }' wide.csv

# With every gas but steam read dry, the earlier columns are the same, and each dry figure is its wet
# one over the share that isn't steam. Argon can't form, so it has no column.
gases=$(awk -F, '$2 == "gas" && $1 != "H2O" && !seen[$1]++ { print $1 }' large.csv | paste -sd, -)
"$PROGRAM" large.csv --fuel CH4 --dry "$gases" --csv > dry.csv 2> dry_notes
cut -d, -f1-2020 dry.csv | cmp - wide.csv
cmp dry_notes notes
awk -F, '
  NR == 1 { for (i = 1; i <= NF; i++) { at[$i] = i; name[i] = $i }; next }
  {
    total = 0
    for (i = 2021; i <= NF; i++) {
      gas = substr(name[i], 1, length(name[i]) - 4)
      if (!(gas in at)) { print gas; bad = 1; continue }
      expected = $at[gas] / (1 - $at["H2O"])
      if ($i < expected * 0.999998 - 1e-300 || $i > expected * 1.000002 + 1e-300) { print $1, gas; bad = 1 }
      total += $i
    }
    if (total < 0.999999 || total > 1.000001) { print $1, total; bad = 1 }
  }
  END { exit bad || NR != 20 || NF != 4033 }
' dry.csv
