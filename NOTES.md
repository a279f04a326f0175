# Notes

## Open questions about the spec
- **Where does a fuel's own enthalpy come from?** The spec gives a table for the products only, and
  a formula doesn't fix a heat of formation. So the inlets have to be in the same table. One row is
  enough for a fuel that always enters at one temperature.
- **What if only some products' rows reach the flame's temperature?** The flame is reported as out
  of range, with the name of the product whose rows end first. Dropping that product would change
  the answer without saying so.
- **Is soot only noted, or does it take part?** It takes part. Where it's stable, its carbon leaves
  the gas and its enthalpy counts, since a gas-only mixture isn't the lowest free energy there.
- **Should soot be looked for where the rows show no sign of it?** It isn't, so a sooty band between
  two clean rows, or past the last row, isn't reported. `--fuel CH4,H2:3 --from 0.05` misses one from
  0.079 to 0.143. A fixed scan in steps of 0.01 would find most, and take about ten times as long.
- **Are two spellings of the same atoms two gases?** Yes, unless they differ only by `(g)`, since
  HCN and HNC are. So a table with both `OH` and `HO` counts one gas twice, which cools hydrogen in
  oxygen by 55 K. To refuse that, the table would have to mark its isomers.
- **How many rows may a range have?** Over 10 million are refused. All rows are held in memory, at
  about 2 KB each, so a small machine can run out sooner. CSV could be printed as it's worked out.

## Rules that must always hold
1. My formulas are counted exactly, however their parentheses nest, or else they're refused.
2. I never see a product with an element that I didn't supply, and no other product is left out.
3. No number that I'm given rests on properties from beyond the ends of my table.
4. Every atom that goes in comes out, and no amount is negative.
5. The exhaust holds the same energy as the inlets did.
6. No other mixture of my products has a lower free energy at that temperature.
7. I'm told of soot where it's stable, and only there.

## Other rules that a user would notice
- An air ratio of 1 has the oxygen to make CO2, H2O and SO2. Other elements count as needing none,
  though they still react. A fuel that needs no oxygen, or air with none to spare, is refused.
  That includes a blend whose own fuel and oxygen cancel to within one part in 10^13.
- Air ratios are above 0 and have at most 6 decimal places. The last row is the last step that
  doesn't pass `--to`.
- A species with 0 parts in a blend supplies nothing, and one with no number has 1 part.
- A count is a whole number with no leading 0, so `C02` and `CH1.8` are refused (write `C5H9`).
  So are symbols that aren't in the periodic table, charges, square brackets, a total over
  2^63 - 1, and parentheses nested 1,000 deep.
- Soot is the only product that isn't a gas. Water never condenses, and there's no ash.
- Soot under one ten-billionth of the carbon counts as none.
- Soot's limit is looked for between neighboring rows that differ in soot, in having a flame, or in
  why they have none. If it's among flames that are unknown, the nearest known ones are given.
- If carbon is supplied and the table has no soot, its column has `?` (blank in CSV), with a note.
- A table is refused if a species' enthalpy or entropy falls as it warms, or if a product's two rise
  out of step by more than a factor of 2 and 500 J/mol, over one step or a run of 2, 4, 8 and so on.
  That usually means the wrong units. An inlet's units can't be checked.
- If the table's products can't hold the atoms, as with a rich flame and no CO or H2, the row says so.
- If an element's amount is too small for a float, under about 1e-323 mol, the row says so.
- With more than about 1e50 mol of air for a mole of fuel, the search may fail, and the row says so.
- In a cool flame with exactly enough air, fractions under about 1e-10 only mean "a trace".
