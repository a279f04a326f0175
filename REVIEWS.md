# Reviews

## 2027-01-07, at 3ca62c5: no bug found

### What I tried
- 10,500 generated command lines (about 128,000 rows), with and without `--exit-temp`. A separate
  script checked each printed row's atoms, energy, Flue, Unburnt and dry figures. They used the sample
  table, and tables of 58 species with sulfur, halogens and carbon vapor, as wide as 10 to 20,000 K.
- 12,000 tables with products left out at random. No search failed, and nothing panicked.
- 20,000 exhausts with exactly enough air, including nearly pure steam. None had false soot, and
  rounding moved a dry figure by about 0.0001 percent at most.
- 2,000 command lines as text, as CSV, and as CSV without `--dry`. All three agreed.
- Odd tables: a byte-order mark, CRLF, spaces, extra and repeated columns, interleaved species, a file
  cut short or given twice, a pipe, and the program's own output. Odd blends and `--dry` lists,
  formulas nested 999 and 100,000 deep, the largest counts and ratios, and extreme pressures.
- Size: 90,000 rows took 76 s and 190 MB. A table of 2,000 gases took 6 s for the default sweep.

### For the owner to decide
These follow README.md or NOTES.md, but each can mislead with exit code 0 and no warning in the
output. The table is examples/properties.csv, and the air ratio is 1, unless a line says otherwise.
1. **A table in the wrong units can pass.** With every H in kcal and every S in cal, methane's flame is
   1518.0 K and not 2223.4 K. With the enthalpies of formation left out, it's 298.1 K. With just
   ethanol's row in kcal (-66.3), its flame is 2381.8 K and not 2192.9 K.
2. **A sooty band between two clean rows is missed.** `--fuel CH4,H2:3 --from 0.05` says "Soot isn't
   stable in any of these flames", though it is from 0.0795 to 0.1423.
3. **Water never condenses.** `--fuel CH4 --from 1.1 --to 1.1 --exit-temp 300` gives 17.4% steam,
   about five times what the gas can hold, and a heat that leaves out the condensing.
4. **A gas under two spellings counts twice.** Copying OH's rows as `HO` gives 2213.6 K for methane,
   and copying H2O's as `HOH` gives 2232.4 K.
5. **Elements other than C, H and S count as needing no oxygen.** With SiH4, SiO and SiO2 in the
   table, silane at ratio 1 gets half of the air that it needs, though README.md calls that "just
   enough". Halogens skew Unburnt: at ratio 1.2 and 1200 K, it's 4.12 for CH3Cl and -9.06 for
   `CH4:9,CF4:1`, though both have burnt out. NOTES.md says that HCl can make it negative, but with
   real data HCl raises it, and it's HF that lowers it.
6. **A repeated option replaces the first.** `--fuel CH4 --fuel H2` burns only hydrogen, and the
   output doesn't name the fuel. This one isn't in README.md or NOTES.md.
