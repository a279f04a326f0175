# flame

flame is a command that tells an engineer how hot a burner's flame gets, what its exhaust is made of,
and where soot becomes stable, across a range of air supplies. You give it a fuel and a table of heat
properties. It looks for the mixture of ideal gases and solid soot with the lowest free energy, at the
temperature where that mixture holds the same energy as the inlets. No heat is lost to the walls,
unless you ask for a furnace's heat balance.

Before you rely on a number, read [Limits that can mislead](#limits-that-can-mislead).

## Running it
Build the command, and then burn methane in air with the sample table:

    $ stet build -o flame
    $ ./flame examples/properties.csv --fuel CH4 --to 1.5 --step 0.4
      Air     Air   Flame    Soot      N2     O2    CO2     H2O     CO      H2     OH      H      O     NO    CH4    NH3
    ratio     mol       K     mol       %      %      %       %      %       %      %      %      %      %      %      %
      0.2   1.905   910.2  0.4095  39.716  0.000  3.111   6.467  8.429  38.211  0.000  0.000  0.000  0.000  4.048  0.017
      0.6   5.714  1783.6       -  60.073  0.000  3.471  15.158  9.836  11.450  0.001  0.010  0.000  0.000  0.000  0.000
      1.0   9.524  2223.4       -  70.870  0.452  8.541  18.329  0.891   0.357  0.316  0.038  0.021  0.186  0.000  0.000
      1.4  13.333  1859.7       -  73.338  5.437  6.963  13.896  0.011   0.005  0.094  0.000  0.005  0.249  0.000  0.000

    As the air is cut, soot becomes stable at an air ratio of 0.3043 and 973.9 K.
    Air and soot are per mole of fuel. Gases are percent of the wet gas, by mole.
    Under 0.001% in every row: C2H2, HCN.

Each row is for one air ratio, where 1 is just enough air to burn the fuel. A `-` means no soot.

The first command below burns liquid octane. The second burns natural gas in preheated air at 10 bar,
and prints CSV.

    ./flame examples/properties.csv --fuel 'CH3(CH2)6CH3(l)' --from 1 --to 1
    ./flame examples/properties.csv --fuel CH4:90,C2H6:6,N2:4 --air O2:20.9,N2:78.2,Ar:0.9 --air-temp 600 --pressure 10 --csv

| Option | Meaning | Default |
|-|-|-|
| `--fuel`, `--air` | A formula, or several with their parts by mole, spelled as in the table | air is `O2:21,N2:79` |
| `--fuel-temp`, `--air-temp` | Inlet temperatures, in kelvins | 298.15 |
| `--pressure` | Absolute pressure, in bar | 1.01325 |
| `--exit-temp` | The temperature at which a furnace's exhaust leaves, in kelvins | no heat is lost |
| `--from`, `--to`, `--step` | Air ratios. 1 is just enough air to burn the fuel, and 1.2 is 20% more | 0.2, 2, 0.1 |
| `--dry` | Gases to show as a flue gas analyzer reads them, separated by commas and spelled as in the table | only wet gas |
| `--csv` | Print every gas as a mole fraction, with more digits. The notes on soot and the furnace go to standard error | |

An option that takes a value is refused if it's given twice, even with the same value. So write
`--fuel CH4,H2`, and not `--fuel CH4 --fuel H2`. A second `--csv` is harmless.

In a blend, either every species has a number or none has. `CH4:1,H2:3` is a quarter methane, and
`CH4,H2` is equal parts. `O2:21,N2` is refused, naming the first species with no number.

A row that has no flame says why, as in `out of range: above 3500 K, where the table ends for O2`,
and the other rows are still printed. The exit code is 0 if every row has a flame, 1 if some don't,
2 for a bad option, inlet or table, 3 if the output or a note couldn't be written, and 141
if the output's reader went away.

## A furnace
Give `--exit-temp` to see how much heat reaches the load, and what excess air or preheat is worth:

    $ ./flame examples/properties.csv --fuel CH4 --from 1.1 --to 1.5 --step 0.2 --exit-temp 450
      Air     Air   Flame    Heat   Heat  Flue  Unburnt  Soot      N2     O2    CO2     H2O
    ratio     mol       K  kJ/mol   %LHV  %LHV     %LHV   mol       %      %      %       %
      1.1  10.476  2142.6   748.3  93.24  6.76     0.00     -  72.116  1.743  8.714  17.427
      1.3  12.381  1947.4   739.8  92.18  7.82     0.00     -  73.096  4.484  7.473  14.947
      1.5  14.286  1780.3   731.3  91.12  8.88     0.00     -  73.832  6.542  6.542  13.084

    Soot isn't stable in any of these exhausts.
    The exhaust leaves at 450.0 K. The fuel's lower heating value (LHV) is 802.6 kJ/mol.
    Air and soot are per mole of fuel. Gases are percent of the wet gas, by mole.
    Under 0.001% in every row: CO, H2, OH, H, O, NO, CH4, C2H2, NH3, HCN.

Soot, its limits and the gases are now those of the equilibrium at the exit temperature. Flame is
still the temperature with no heat lost.

- **Heat** is the inlets' enthalpy less the exhaust's, per mole of fuel, and then as a percent of the
  fuel's lower heating value at 298.15 K. It's negative where heat must be supplied, and may pass 100.
- **Flue** is the heat that the exhaust would give up if brought to 298.15 K with its makeup unchanged.
- **Unburnt** is the exhaust's own lower heating value, soot included.

The three add up to 100, plus the air's own heating value and any preheat.

An exit temperature outside any possible product's rows is refused, with exit code 2. If only a
row's flame is unknown, Flame is `?` and the reason ends the line. If its exhaust is unknown, the row
has just its air and the reason. Either gives exit code 1. The percents are `?` if the fuel's heating
value isn't above 0, or if the table lacks a fuel or a possible product at 298.15 K. With `--csv`, a
`?` is blank, and `exit_K,heat_kJ,heat_pct,flue_pct,unburnt_pct` follow `T_K`.

## As an analyzer reads it
A flue gas analyzer dries its sample. Give `--dry` the gases that yours reads:

    $ ./flame examples/properties.csv --fuel CH4 --from 1.05 --to 1.25 --step 0.1 --exit-temp 450 --dry O2,CO2,CO,NO
      Air     Air   Flame    Heat   Heat  Flue  Unburnt  Soot      N2     O2    CO2     H2O      O2      CO2      CO      NO
    ratio     mol       K  kJ/mol   %LHV  %LHV     %LHV   mol       %      %      %       %    %dry     %dry    %dry    %dry
     1.05  10.000  2189.0   750.4  93.51  6.49     0.00     -  71.818  0.909  9.091  18.182  1.1111  11.1111  0.0000  0.0000
     1.15  10.952  2092.9   746.2  92.98  7.02     0.00     -  72.390  2.510  8.367  16.733  3.0144  10.0478  0.0000  0.0000
     1.25  11.905  1994.5   741.9  92.44  7.56     0.00     -  72.878  3.875  7.749  15.498  4.5852   9.1703  0.0000  0.0000

    Soot isn't stable in any of these exhausts.
    The exhaust leaves at 450.0 K. The fuel's lower heating value (LHV) is 802.6 kJ/mol.
    Air and soot are per mole of fuel. Gases are percent of the wet gas, by mole.
    Columns in %dry leave out the steam.
    Under 0.001% in every row: CO, H2, OH, H, O, NO, CH4, C2H2, NH3, HCN.

Each named gas gets a column at the end, in the order given, with its percent of the dry gas, by
mole. That's all of the row's gas except steam, which is any gas with the atoms of H2O. Soot isn't
gas. With `--exit-temp`, the gas is the exhaust's, and otherwise it's the flame's.

A name that's empty, is given twice, is steam, or isn't in the table with the role `gas` is refused,
with exit code 2. Where the dry gas is under a millionth of the wet gas, the figures are `?`, which
doesn't change the exit code. A row with no wet figures has no dry ones. With `--csv`, the columns
come last, are named like `O2_dry` and hold mole fractions, and a `?` is blank.

A gas with an element that wasn't supplied gets no column, and isn't refused, so one list serves every
fuel. `--fuel H2 --dry O2,CO2` adds just O2. If no column is left, the output is as without `--dry`.

## The table
The table is a CSV file with a row for each species and temperature, and each species' temperatures
rise. examples/properties.csv is a sample for 250 to 3500 K.

    species,role,T_K,H_kJ_mol,S_J_mol_K
    CO2,gas,298.15,-393.508,213.786
    CO2,gas,400,-389.508,225.298
    C(s),soot,298.15,0.000,5.734
    C2H5OH(l),inlet,298.15,-277.6,

- `species` is a formula, which may end in `(g)`, `(l)` or `(s)`. A gas can't be listed both with
  `(g)` and without. Other spellings count as isomers, as HCN and HNC are.
- `role` is `gas` for a possible product, `soot` for `C(s)`, or `inlet` for something that can be
  supplied but is never a product. Gases and soot can be supplied too. A flame has to be within the
  rows of every possible product, so make a fuel whose rows stop early an `inlet`.
- `H_kJ_mol` is the enthalpy **including the enthalpy of formation** at 298.15 K.
- `S_J_mol_K` is the absolute entropy at 1 bar. An inlet may leave it blank.

Each of C, H, N, O and S that the fuel or the air supplies needs its main product: CO2, H2O, N2, O2
or SO2. Any species with those atoms and the role `gas` will do, such as `HOH` or `H2O(g)`. The first
that's missing, in that order, is named, with exit code 2. A species with 0 parts supplies nothing.

    $ sed 's/^H2O,/H20,/' examples/properties.csv > slip.csv
    $ ./flame slip.csv --fuel CH4
    flame: H is supplied, but the table has no H2O with the role gas

To catch a table in other units or from another zero, each row from 270 to 320 K of a `gas` with the
atoms of H2O has to have an enthalpy from -247 to -237, and of CO2 from -399 to -389, ends included.
Otherwise the table is refused, whatever is burned, with the first such line and exit code 2.

## Limits that can mislead
The output has no warning for any of these.

The model is simpler than a real burner:
- **Water never condenses.** Heat is understated below the dew point, which is about 330 K for methane
  in air.
- **A real exhaust stops reacting as it cools.** An analyzer may read far more CO and NO than a cool
  equilibrium has.
- **A cool, rich exhaust is given as equilibrium's soot and methane,** which a real one doesn't reach.
  Methane soots below an air ratio of 0.82 at 450 K, against 0.30 in the flame.
- **Silicon and metals count as needing no oxygen,** so an air ratio of 1 is too little air for silane.
- **A sooty band between two clean rows needs a finer `--step` to be seen.** For example,
  `--fuel CH4:1,H2:3 --from 0.05` misses one from 0.079 to 0.143, which `--step 0.01` finds.

The answers are only as good as the table:
- **The sample table isn't for design work.** It was worked out from NASA-style polynomials, mostly
  GRI-Mech 3.0's, which were written down without the source at hand. It gives the well-known flame
  temperatures to within 5 K, but use data of your own.
- **Rows far apart cost accuracy,** because the heat capacity is taken as constant between them. With
  rows 200 K apart, the flames that were compared moved by less than 0.5 K. With only 298.15, 1000 and
  3500 K, methane's flame is 34 K low.
- **Only a missing main product is noticed.** A table with no CO or H2 is accepted, though a rich flame
  is wrong without them.
- **A gas that's listed under two spellings counts twice.** Having both `OH` and `HO` gives wrong flames.
- **Wrong units or another zero can get through.** A table with no row of steam or CO2 from 270 to
  320 K passes the check on their enthalpies, and wrong units in an inlet's rows aren't noticed.
- **A lone `"` in a table's cell can swallow the rows up to the next one,** as with ditto marks in a
  column of notes.

## What's proved and what's only tested
In short, it's proved that formulas are counted exactly, that the right products take part, and that
nothing is extrapolated. Every answer is checked for its atoms, energy and equilibrium before it's
given. It's only tested that the search finds an answer, and that the answer is printed correctly.

A proof holds for every input, but it doesn't say that the program finishes, or never crashes. Below,
the *feed* is a mole of fuel with its air, and a *possible product* is a gas or soot in the table whose
elements are all in the feed. A species' *range* runs from its first temperature in the table to its
last.

### Formulas and the table
**Proved:** An accepted formula has exactly the atoms that its text spells, at any nesting. In an
accepted table, each species has a name of its own, the atoms that it spells, and rising temperatures.
No gas is there both with `(g)` and without, and only `C(s)` is soot. Steam and CO2 pass the check on
their enthalpies from 270 to 320 K.

**Only tested:** Good formulas and tables are accepted, and every line is read with its role and
numbers. The first bad line is the one that's named. The check that enthalpy and entropy rise together
and the interpolation between rows are also only tested.

### The feed and its products
**Proved:** The feed has just the elements of the fuel's and the air's species, leaving out any with 0
parts. Its atoms and its enthalpy are the sums of theirs, apart from rounding. A flame lists just the
gases that are possible products, and has soot only if that's one too. No flame or exhaust is worked
out from a table that lacks a supplied element's main product, and that check passes every table that
has them.

**Only tested:** A good blend is accepted and split into its names, and one with a number left out is
refused. An air ratio stands for the right amount of air. The first missing main product is the one
that's named.

### Ranges
**Proved:** An inlet outside its range is refused, unless it has 0 parts. A flame is within the range
of every possible product, and an exit temperature is accepted just if it is too. A flame is called
too hot only if the equilibrium at the end of the named product's range still holds less energy than
the feed, and too cold is the reverse. If two ranges are said not to overlap, they don't.

### Atoms, energy and equilibrium
**Checked on every run:** A flame or an exhaust isn't given unless it passes these checks. It's proved
that none gets past them, for its row's feed and the burner's pressure. src/laws.stet states them
apart from the solver, but both use the same interpolated properties.
- Each element is conserved to one part in a billion, and no amount is negative.
- The energy balances to 0.01 J for each mole of atoms, which is about 0.001 K. For a furnace's
  exhaust, that counts the Heat in kJ/mol.
- The mixture meets the textbook conditions for the lowest free energy, including whether soot is
  stable, to one part in ten million. A gas's fraction may also be off by 1e-100.

**Only tested:** The search finds an answer, and the textbook conditions do make it the lowest. A row
with no flame gets the right kind of reason, such as out of range, or no room for its atoms.

### Soot limits
**Proved:** If one row's flame has soot and another's doesn't, a limit is found between them. Each
limit is within the air ratios that you asked for, and none is given twice. It's pinned between a sooty
flame and a clean one, a millionth of an air ratio apart, unless unknown flames lie between them. With
`--exit-temp`, all of this goes for the exhausts.

**Only tested:** A limit that no two rows show is still found next to a row that's out of range.

### A furnace
**Proved:** Each exhaust is at the exit temperature, and lists the same products as a flame would. The
Flame beside it, or the reason for having none, is the same as without `--exit-temp`. Percents are
given only if the fuel's heating value is above 0. Heat, Flue and Unburnt then add up, within 0.0001,
to the feed's enthalpy less that of what it burns to, as a percent of that value. That proof covers
heating values of at least 1 kJ, and energies up to 100 GJ, per mole of fuel.

**Only tested:** Each of the three percents is right on its own, and they're given whenever they can
be. The heating value and what the feed burns to are also only tested.

### Dry figures
**Proved:** The names for `--dry` are accepted just if each is a gas in the table, isn't steam and is
given once. Steam is every gas with the atoms of H2O, and nothing else. Just the names that are
possible products are kept, in their order. A mixture has dry figures just if at least a millionth of
its gas isn't steam. Each is then the named gas's share of that dry gas, from 0 to 100%.

**Only tested:** The list is split into its names, a row's dry figures come from its own mixture, and
asking for them changes nothing else.

### Options and output
**Only tested:** Each option reaches the right place, and a repeated one is refused. No column or note
names a gas that can't form. The exit codes and all of the printing are only tested too, including the
wet percents and the notes on soot.

The tests use flames that can be worked out by hand, well-known flame temperatures, a separate
solver's results, and made-up gases that are hard to balance. For generated command lines,
src/audit.tests also checks the printed rows' atoms, energy and equilibrium, a furnace's percents and
books, and the dry figures, with none of the program's code. Run `stet prove` for the proofs, and
`stet test --scripts` for the tests.
