// Decides whether any mixture of the products can hold all of the atoms that are supplied. A rich
// flame's can't, for instance, if the table has only CO2, H2O, O2 and N2.
//
// This is the simplex method on exact integers, so that no pivot depends on a tolerance. It packs
// the atoms into products, and minimizes the share of each element that's left over.
import big { Integer }

// The supply was rounded to floats, so a mixture that fits exactly on paper may miss by this share.
const rounding = 1e-13

// The columns are the products, each element's leftover, and then the supply. There's a row for
// each element, and a last one for what each column would gain. Every cell is over `denominator`.
type Tableau { rows: List<List<Integer>>, basis: List<Size>, denominator: Integer }

// Returns the index of an element that doesn't all fit, if there is one. Each product is a list of
// atom counts, in the order of `supply`.
pub fn leftover_element(supply: [F64], products: [List<Int>]) -> Size? {
  require supply.size > 0

  amounts = to_integers(supply)
  var tableau = Tableau(amounts, products)
  while tableau.entering_column() is some(column) {
    tableau.pivot(tableau.leaving_row(column), column)
  }

  for row, column in tableau.basis {
    element = Size.of(column - products.size) else continue
    share = tableau.amount(row).divide_to_float(tableau.denominator.mul(amounts[element]))
      else panic("a leftover is at most its supply")
    if share > rounding { return element }
  }

  none
}

// Multiplies positive, finite floats by one power of two, which makes them all whole.
fn to_integers(supply: [F64]) -> List<Integer> {
  lowest = supply.map(amount => amount.frexp().1).min() else panic("there's an element")
  supply.map(amount => {
    (fraction, exponent) = amount.frexp()
    mantissa = Integer.from_float(fraction.ldexp(53)) else panic("the supply is finite")
    mantissa.shl(exponent - lowest)
  })
}

// Starts with every atom left over.
fn Tableau.new(amounts: [Integer], products: [List<Int>]) -> Tableau {
  widest =
    amounts.map(amount => amount.magnitude.bit_length()).max() else panic("there's an element")
  var rows = List<List<Integer>>()
  var gains = List.filled(products.size + amounts.size + 1, Integer.from_int(0))
  for element, amount in amounts {
    counts = products.map(atoms => Integer.from_int(atoms[element]))
    leftovers =
      List.filled_by(amounts.size, i => Integer.from_int(if i == element { 1 } else { 0 }))
    rows.push(counts + leftovers + [amount])

    // The scarcer an element is, the more that each of its atoms is worth.
    scarcity = widest - amount.magnitude.bit_length()
    for column, count in counts { gains[column] = gains[column].add(count.shl(scarcity)) }
  }

  rows.push(gains)
  basis = List.filled_by(amounts.size, element => Size(products.size + element))
  Tableau { rows, basis, denominator: Integer.from_int(1) }
}

fn Tableau.amount(self, row: Size) -> read Integer { @rows[row][@rows[row].size - 1] }

// Taking the first column that gains, and the first of the rows that tie, rules out cycling.
fn Tableau.entering_column(self) -> Size? {
  gains = @rows[@basis.size]
  gains[..gains.size - 1].find_where(gain => gain.sign() > 0)
}

// Returns the row that runs out first as the column grows.
fn Tableau.leaving_row(self, column: Size) -> Size {
  var best: Size? = none
  for row in 0..@basis.size {
    if @rows[row][column].sign() <= 0 { continue }
    if best is some(other) {
      order = @amount(row).mul(@rows[other][column]).compare(@amount(other).mul(@rows[row][column]))
      if order > 0 or (order == 0 and @basis[row] > @basis[other]) { continue }
    }

    best = row
  }

  best else panic("the supply limits every column")
}

// Bareiss's form of elimination, in which every division is exact.
fn Tableau.pivot(edit self, pivot_row: Size, column: Size) {
  source = copy @rows[pivot_row]
  for index, edit row in @rows {
    if index == pivot_row { continue }
    factor = copy row[column]
    for at, edit cell in row {
      division = cell.mul(source[column]).sub(factor.mul(source[at])).div_rem_floor(@denominator)
        else panic("a pivot is positive")
      cell = division.quotient
    }
  }

  @denominator = source[column]
  @basis[pivot_row] = column
}
