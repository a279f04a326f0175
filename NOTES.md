# Notes

## Rules that must always hold
1. My formulas are counted exactly, however their parentheses nest, or else they're refused.
2. No result, column or note has a product with an element that I didn't supply, and no other product
   is left out. The Soot column and the fixed wording about soot and steam stay, whatever I supply.
3. No number that I'm given rests on properties from beyond the ends of my table.
4. I never get a flame or an exhaust from a table that lacks the main product of an element that I
   supplied.
5. In a flame or an exhaust, every atom that goes in comes out, and no amount is negative.
6. A flame holds the same energy as the inlets did. The exhaust at my exit temperature holds that
   energy less the heat that I'm told of.
7. No other mixture of my products has a lower free energy than a flame or an exhaust, at its
   temperature.
8. I'm told of soot where it's stable, and only there.
9. The books balance: heat, flue and unburnt add up to the heating values of the fuel and the air,
   plus what it took to bring both from 298.15 K to their inlet temperatures, within rounding.
10. A dry figure comes from the same mixture as its row's wet ones, with only the steam taken out.
    Asking for dry figures changes no other number or note.

## Other rules that a user would notice
Formulas and inlets:
- A count is a whole number with no leading 0, so `C02` and `CH1.8` are refused (write `C5H9`).
  So are symbols that aren't in the periodic table, charges, square brackets, a total over
  2^63 - 1, and parentheses nested 1,000 deep.
- The inlets' enthalpies come from the same table as the products'. One row is enough for a fuel
  that always enters at one temperature.
- In a blend, 0 counts as a number, so `CH4,H2:0` is refused.
- An air ratio of 1 has just the oxygen to make CO2, H2O and SO2. Other elements still react.
- A fuel that needs no oxygen, or air with none to spare, is refused. That includes a blend whose own
  fuel and oxygen cancel to within one part in 10^13.

The table:
- A table is refused if a species' enthalpy or entropy falls as it warms, or if a product's two rise
  out of step by more than a factor of 2 and 500 J/mol, over one step or a run of 2, 4, 8 and so on.
  That usually means the wrong units.
- Those checks and the one on steam's and CO2's enthalpies go line by line, and stop at the first
  fault. So a table with its enthalpies in joules may be refused as out of step before it reaches CO2.

Rows:
- Air ratios are above 0 and have at most 6 decimal places. The last row is the last step that
  doesn't pass `--to`.
- A range of over 10 million rows is refused. All rows are held in memory, at about 2 KB each, so a
  small machine can run out sooner.
- A temperature that's out of range is reported with the product whose rows start last, or end first.
  Soot's rows count even where it isn't stable.
- A row says so if the table's products can't hold its atoms, as with a rich flame and no CO or H2,
  or if an element's amount is too small for a float, under about 1e-323 mol.
- With more than about 1e50 mol of air for a mole of fuel, the search may fail, and the row says so.
- In a cool flame or exhaust with exactly enough air, fractions under about 1e-10 only mean "a trace".

Soot:
- Soot is the only product that isn't a gas, so there's no ash.
- Soot under one ten-billionth of the carbon counts as none.
- With 2e-10 mol of carbon or less, exactly enough air and a short table, a cool exhaust may be called
  sooty.
- Soot's limit is looked for between neighboring rows that differ in soot, in having a flame, or in
  why they have none, and never past the last row. If it's among flames that are unknown, the nearest
  known ones are given. With `--exit-temp`, the exhausts take the flames' place in this.
- If carbon is supplied and the table has no soot, its column has `?` (blank in CSV), with a note.

With `--exit-temp`:
- A lower heating value is a mixture's enthalpy less that of the CO2, steam, SO2 and N2 that it would
  burn to, all at 298.15 K. Each is the first species with those atoms and the role `gas`.
- Oxygen and other elements count as ending with no enthalpy. So in an exhaust that has burnt out,
  HCl raises Unburnt, and HF lowers it.
- The percents don't need a fuel with 0 parts, or a species that's only in the air, at 298.15 K.
- A heating value under one part in 10^13 of the fuel's enthalpies counts as 0. The percents are also
  `?` if one would overflow a float, and a row whose heat would has no exhaust.
- A number that rounds to zero has no minus sign.

With `--dry`:
- A gas with a multiple of steam's atoms, such as `(H2O)2`, is part of the dry gas.
- A gas that's under 0.001% in every row is still named in that note, even if it has a dry column.
- The dry columns of gases that can form, and their note, are there even if no row has figures.
- A name is checked even if its gas can't form, so `--fuel H2 --dry CO2,CO2` is refused.
