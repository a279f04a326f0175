# Notes

## Open questions about the spec
- Does rule 13 reach the fixed wording? With no carbon, there's still a Soot column of `-` and the note
  "Soot isn't stable", as the owner's own cases for hydrogen have them. With no hydrogen, the note on
  `%dry` likewise still mentions steam. For now that wording stays, and the rule goes for formulas.

## Rules that must always hold
1. My formulas are counted exactly, however their parentheses nest, or else they're refused.
2. I never see a product with an element that I didn't supply, and no other product is left out.
3. No number that I'm given rests on properties from beyond the ends of my table.
4. Every atom that goes in comes out, and no amount is negative.
5. A flame holds the same energy as the inlets did.
6. No other mixture of my products has a lower free energy at that temperature.
7. I'm told of soot where it's stable, and only there.
8. The books balance: heat, flue and unburnt add up to the heating values of the fuel and the air,
   plus what it took to bring both from 298.15 K to their inlet temperatures, within rounding.
9. The exhaust at my exit temperature keeps every rule that a flame's does, except that it holds the
   inlets' energy less the heat that I'm told of.
10. A dry figure comes from the same mixture as its row's wet ones, with only the steam taken out.
11. Asking for dry figures changes no other number or note, and without `--dry` nothing changes.
12. I never get a flame from a table that lacks the main product of an element that I supplied.
13. No column or note names a product with an element that I didn't supply.

## Other rules that a user would notice
- The inlets' enthalpies come from the same table as the products'. One row is enough for a fuel
  that always enters at one temperature.
- If only some products' rows reach a flame's temperature, it's out of range, with the name of the
  product whose rows end first. That product is never dropped.
- Soot takes part: where it's stable, its carbon leaves the gas and its enthalpy counts.
- Soot isn't looked for between two clean rows, or past the last row.
- Two spellings of the same atoms are two gases, as HCN and HNC are, unless they differ only by `(g)`.
- A range of over 10 million rows is refused. All rows are held in memory, at about 2 KB each, so a
  small machine can run out sooner.
- An air ratio of 1 has the oxygen to make CO2, H2O and SO2. Other elements count as needing none,
  though they still react. A fuel that needs no oxygen, or air with none to spare, is refused.
  That includes a blend whose own fuel and oxygen cancel to within one part in 10^13.
- Air ratios are above 0 and have at most 6 decimal places. The last row is the last step that
  doesn't pass `--to`.
- A species with 0 parts in a blend supplies nothing. That 0 counts as a number, so `CH4,H2:0` is
  refused.
- A count is a whole number with no leading 0, so `C02` and `CH1.8` are refused (write `C5H9`).
  So are symbols that aren't in the periodic table, charges, square brackets, a total over
  2^63 - 1, and parentheses nested 1,000 deep.
- Soot is the only product that isn't a gas. Water never condenses, and there's no ash.
- Soot under one ten-billionth of the carbon counts as none.
- Soot's limit is looked for between neighboring rows that differ in soot, in having a flame, or in
  why they have none. If it's among flames that are unknown, the nearest known ones are given.
- If carbon is supplied and the table has no soot, its column has `?` (blank in CSV), with a note.
- A table is refused if a species' enthalpy or entropy falls as it warms, or if a product's two rise
  out of step by more than a factor of 2 and 500 J/mol, over one step or a run of 2, 4, 8 and so on.
  That usually means the wrong units. An inlet's units can't be checked.
- Those checks and the one on steam's and CO2's enthalpies go line by line, and stop at the first
  fault. So a table with its enthalpies in joules may be refused as out of step before it reaches CO2.
- If the table's products can't hold the atoms, as with a rich flame and no CO or H2, the row says so.
- If an element's amount is too small for a float, under about 1e-323 mol, the row says so.
- With more than about 1e50 mol of air for a mole of fuel, the search may fail, and the row says so.
- In a cool flame with exactly enough air, fractions under about 1e-10 only mean "a trace".

With `--exit-temp`:
- Soot, its limits and the gases are the exhaust's, so the lines above on those go by exhausts, and
  not by flames. An unknown flame hides nothing but its own temperature.
- An exit temperature outside a possible product's rows is refused, even soot's where it isn't
  stable. The product that's named is the one whose rows start last, or end first.
- A lower heating value is a mixture's enthalpy less that of the CO2, steam, SO2 and N2 that it would
  burn to, all at 298.15 K. Each is the first species with those atoms and the role `gas`. Oxygen and
  other elements count as ending with no enthalpy, so an exhaust with HCl can have a negative Unburnt.
- The percents need every fuel with more than 0 parts and every possible product at 298.15 K. They
  don't need a species that's only in the air. They also need a heating value above 0.
- A heating value under one part in 10^13 of the fuel's enthalpies counts as 0. The percents are also
  `?` if one would overflow a float, and a row whose heat would has no exhaust.
- A number that rounds to zero has no minus sign.

With `--dry`:
- If the table spells steam in several ways, as `H2O` and `HOH`, all of them are taken out. A gas
  with other counts, such as `(H2O)2`, is part of the dry gas.
- A gas that's under 0.001% in every row is still named in that note, even if it has a dry column.
- The dry columns of gases that can form, and their note, are there even if no row has figures.
- A name is checked even if its gas can't form, so `--fuel H2 --dry CO2,CO2` is refused.
