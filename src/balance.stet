// Finds how much of each of several sums to take so that all their terms cancel.
//
// Every argument about sizes comes down to this. If things that are known not to be negative cancel
// against the opposite of a claim, then the claim is true.

import big { Integer, Nat }
import ./product { Product }
import ./sum { Sum }

// A linear form in the weights, as the nonzero factor of each one by its position.
type Row = Map<Int, Integer>

// A row that has to come to zero. The weight at `solved` has a positive factor here, and is in no
// other row.
data Equation { row: Row, solved: Int }

// Returns a weight for each sum, such that none is negative, the weighted sums add up to zero, and
// some position in `wanted` has a weight above zero. Returns none if there are no such weights.
//
// This is the simplex method in exact arithmetic. Any multiple of an answer is another, so it looks
// for a direction in which the total of the wanted weights grows without end. Always choosing the
// lowest position (Bland's rule) keeps it from going round in circles.
internal fn weights(sums: [Sum], wanted: [Int]) -> List<Integer>? {
  var goal: Row = Map.of(wanted, at => (at, Integer.from_int(1)))
  var equations = List<Equation>()
  for row in take rows(sums) {
    var rest = row
    for equation in equations { eliminate(edit rest, equation) }

    // Solving for the weight of a short sum disturbs the fewest other rows.
    solved = rest.keys().min_by(at => sums[at].terms.size) else continue
    add_equation(edit equations, edit goal, rest, solved)
  }

  loop {
    raised =
      try goal.filter_map((at, factor) => if factor.negative { none } else { some(at) }).min()
    blocking = List.filled_by(equations.size, at => at).filter(at => blocks(equations[at], raised))
    first = blocking.min_by(at => equations[at].solved)
      else return weights_when_raised(equations, raised, sums.size)

    row = equations.swap_remove(first).row
    add_equation(edit equations, edit goal, row, raised)
  }
}

// Returns a row for each product, which says that its terms cancel.
fn rows(sums: [Sum]) -> List<Row> {
  var by_product = Map<Product, Row>()
  for at, sum in sums {
    for product, count in sum.terms { by_product.get_or_insert(product, Map()).put(at, count) }
  }

  by_product.values()
}

// Whether raising a weight from zero would push the equation's own weight below zero.
fn blocks(equation: Equation, raised: Int) -> Bool {
  equation.row.get(raised) is some(factor) and not factor.negative
}

fn add_equation(edit equations: List<Equation>, edit goal: Row, take row: Row, solved: Int) {
  var equation = Equation { row, solved }
  if equation.row[solved].negative {
    for _, edit factor in equation.row { factor = factor.neg() }
  }

  for edit other in equations { eliminate(edit other.row, equation) }
  eliminate(edit goal, equation)
  equations.push(equation)
}

// Removes an equation's own weight from a row. The row is only ever scaled by a positive number.
fn eliminate(edit row: Row, equation: Equation) {
  multiple = copy (row.get(equation.solved) else return)
  scale = equation.row[equation.solved]
  is_scaled = scale.to_int() != 1
  if is_scaled {
    for _, edit factor in row { factor = factor.mul(scale) }
  }

  for at, factor in equation.row {
    edit own = row.get_or_insert(at, Integer.from_int(0))
    own = own.sub(factor.mul(multiple))
    if own.is_zero() { _ = row.swap_remove(at) }
  }

  if is_scaled { reduce(edit row) }
}

// Divides a row by its greatest common divisor, so that the numbers stay small.
fn reduce(edit row: Row) {
  var divisor = Nat.zero()
  for _, factor in row {
    divisor = divisor.gcd(factor.magnitude)
    if divisor.to_u64() == 1 { return }
  }

  common = divisor.to_integer()
  for _, edit factor in row { factor = quotient(factor, common) }
}

// Returns the smallest whole weights that meet the equations when `raised` is the only free weight
// above zero.
fn weights_when_raised(equations: [Equation], raised: Int, count: Size) -> List<Integer> {
  var found: Row = Map.of_pairs([(raised, Integer.from_int(1))])
  for equation in equations {
    factor = equation.row.get(raised) else continue
    weight = factor.neg().mul(found[raised])
    for _, edit other in found { other = other.mul(equation.row[equation.solved]) }
    found[equation.solved] = weight
    reduce(edit found)
  }

  List.filled_by(count, at => found.get(at) else Integer.from_int(0))
}

internal fn quotient(n: Integer, divisor: Integer) -> Integer {
  (n.div_rem_floor(divisor) else panic("the divisor isn't zero")).quotient
}
