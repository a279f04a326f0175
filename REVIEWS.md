# Reviews

## 2027-01-07, at 3ca62c5: no bug found

### What I tried
- 10,500 generated command lines (about 128,000 rows), with and without `--exit-temp`. A separate
  script checked each printed row's atoms, energy, Flue, Unburnt and dry figures. They used the sample
  table, and tables of 58 species with sulfur, halogens and carbon vapor, as wide as 10 to 20,000 K.
- 12,000 tables with products left out at random. No search failed, and nothing panicked.
- 20,000 exhausts with exactly enough air, including nearly pure steam. None had false soot, and
  rounding moved a dry figure by about 0.0001 percent at most.
- 2,000 command lines as text, as CSV, and as CSV without `--dry`. All three agreed.
- Odd tables: a byte-order mark, CRLF, spaces, extra and repeated columns, interleaved species, a file
  cut short or given twice, a pipe, and the program's own output. Odd blends and `--dry` lists,
  formulas nested 999 and 100,000 deep, the largest counts and ratios, and extreme pressures.
- Size: 90,000 rows took 76 s and 190 MB. A table of 2,000 gases took 6 s for the default sweep.

### For the owner to decide
These follow README.md or NOTES.md, but each can mislead with exit code 0 and no warning in the
output. The table is examples/properties.csv, and the air ratio is 1, unless a line says otherwise.
1. **A table in the wrong units can pass.** With every H in kcal and every S in cal, methane's flame is
   1518.0 K and not 2223.4 K. With the enthalpies of formation left out, it's 298.1 K. With just
   ethanol's row in kcal (-66.3), its flame is 2381.8 K and not 2192.9 K.
2. **A sooty band between two clean rows is missed.** `--fuel CH4,H2:3 --from 0.05` says "Soot isn't
   stable in any of these flames", though it is from 0.0795 to 0.1423.
3. **Water never condenses.** `--fuel CH4 --from 1.1 --to 1.1 --exit-temp 300` gives 17.4% steam,
   about five times what the gas can hold, and a heat that leaves out the condensing.
4. **A gas under two spellings counts twice.** Copying OH's rows as `HO` gives 2213.6 K for methane,
   and copying H2O's as `HOH` gives 2232.4 K.
5. **Elements other than C, H and S count as needing no oxygen.** With SiH4, SiO and SiO2 in the
   table, silane at ratio 1 gets half of the air that it needs, though README.md calls that "just
   enough". Halogens skew Unburnt: at ratio 1.2 and 1200 K, it's 4.12 for CH3Cl and -9.06 for
   `CH4:9,CF4:1`, though both have burnt out. NOTES.md says that HCl can make it negative, but with
   real data HCl raises it, and it's HF that lowers it.
6. **A repeated option replaces the first.** `--fuel CH4 --fuel H2` burns only hydrogen, and the
   output doesn't name the fuel. This one isn't in README.md or NOTES.md.

## 2027-01-07, a second review, at b2212a9: no bug found

### What I tried
- 5,300 sweeps (101,000 rows) on a rough table of 163 species, with metals, silicon, and molecules as
  large as C70. The fuels had up to 12 impurities, down to a part per billion. Every row had a flame.
- 30,000 sweeps on short tables, for fuels with impurities, at and around exactly enough air. No search
  failed, and no row with enough air was told that its atoms didn't fit.
- 40,000 cool exhausts with exactly enough air and only a trace of carbon. See 11 below.
- 3,600 burners at the default step and at 0.004. Both gave the same notes on soot, and the notes
  agreed with the fine rows.
- 2,000 burners, each again with its table shuffled and its blends reordered, rescaled and split into
  repeated names. The answers were the same, apart from rounding.
- Tables with CR endings, semicolons, comments, quotes, reversed columns, UTF-16 and Latin-1, and
  numbers such as `1,013` and `nan` in options. A table behind a link, pipes that stall for two minutes
  at either end, closed outputs, and signals during a sweep. README.md's three outputs are current.
- Size, for the default sweep: a table of 900,000 lines took 1 to 3 s. Coal with 30 elements and 1,200
  species took 19 s. The slowest was 64 s, for a furnace with 19 elements and 2,000 made-up species.

### For the owner to decide
These go on from the list above, with the same table and air ratio. Each has exit code 0 and no warning.

7. **A main product can be missing, as after a slip in its name.** With H2O's rows typed as `H20`
   (a zero), methane's flame is 1134.1 K and not 2223.4 K. With CO2's as `Co2`, which is cobalt, it's
   1676.5 K, and that name appears nowhere in the output. Leaving those rows out does the same.
8. **Enthalpies from another zero give the right flame but the wrong percents.** Measure every H from
   the elements at 0 K, so that O2 has 8.683 at 298.15 K. `--fuel CH4 --from 2 --exit-temp 450` then has
   the same Flame and kJ/mol, but an LHV of 785.2 for 802.6, and Unburnt 2.21 for 0.00. Its percents
   add up to 104.42.
9. **Rows can be any distance apart.** With only the rows for 298.15, 1000 and 3500 K, methane's flame
   is 2189.5 K, which is 34 K low. README.md gives the error only for rows 200 K apart.
10. **A number left out of a blend is 1 part, and not the rest.** `--air O2:21,N2` is 95% oxygen, and
    gives methane 3035.9 K. `--fuel CH4:0.9,C2H6` is 53% ethane. The output shows neither blend.
11. **A trace of carbon can give false soot.** Make every gas but N2, O2, CO2 and H2O an `inlet`. Then
    `--fuel H2,CO2:1e-12 --from 1 --to 1 --exit-temp 450` says "Soot is stable in all of these
    exhausts", with 54% of the carbon as soot, where next to none is right. That strains rule 7, but I
    didn't count it as a bug, since NOTES.md calls amounts that small only "a trace". I never saw it
    with over 2e-10 mol of carbon, or with all of the sample's products.
12. **Ditto marks in a column of notes swallow rows.** Add a column, and put `"` in it on the last rows
    of H2 and OH. By CSV's rules, all of OH's rows are then one cell, and methane's flame is 2234.6 K.
