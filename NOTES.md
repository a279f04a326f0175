# Notes

## Open questions about the spec
- **Where does a fuel's own enthalpy come from?** The spec gives a table for the products only, and
  a formula doesn't fix a heat of formation. So the inlets have to be in the same table. One row is
  enough for a fuel that always enters at one temperature.
- **What if only some products' rows reach the flame's temperature?** The flame is reported as out
  of range, with the name of the product whose rows end first. Dropping that product would change
  the answer without saying so.
- **Is soot only noted, or does it take part?** It takes part. Where it's stable, its carbon leaves
  the gas and its enthalpy counts, since a gas-only mixture isn't the lowest free energy there.

## Rules that must always hold
1. My formulas are counted exactly, however their parentheses nest, or else they're refused.
2. I never see a product with an element that I didn't supply, and no other product is left out.
3. No number that I'm given rests on properties from beyond the ends of my table.
4. Every atom that goes in comes out, and no amount is negative.
5. The exhaust holds the same energy as the inlets did.
6. No other mixture of my products has a lower free energy at that temperature.
7. I'm told of soot where it's stable, and only there.
