// Finds how much of each of several sums to take so that all their terms cancel.
//
// Every argument about sizes comes down to this. If things that are known not to be negative cancel
// against the opposite of a claim, then the claim is true.

import big { Integer, Nat }
import ./division { whole_quotient }
import ./product { Product }
import ./sum { Sum }

// The sums as a table, with a column for each sum and a line for each product. Each line says that
// a product's terms cancel.
type Table { columns: List<Cells>, lines: List<Cells>, term_counts: List<Size> }

// The nonzero numbers in a column or a line, each with its position.
type Cells = List<(Int, Integer)>

// A mix of the table's lines, as the nonzero amount of each one by its position. There may be
// thousands of columns, so a row's factor in one is only worked out when it's needed.
type Row = Map<Int, Integer>

// Every wanted column has a 1 in this line, which needn't cancel.
const wanted_line = 0

// A row keeps its head start under this key, which is no line's.
const head_start = -1

// For this many steps, low positions are raised first. Callers put their plainest sums there, so a
// small problem gets a plain answer. After that it goes by the gain, which takes far fewer steps.
const plain_steps = 30

// A row that has to come to zero. The weight at `solved` has a positive factor here, and is in no
// other row.
data Equation { row: Row, solved: Int }

// Returns a weight for each sum, such that none is negative, the weighted sums add up to zero, and
// some position in `wanted` has a weight above zero. Returns none if there are no such weights.
//
// This is the simplex method in exact arithmetic. Any multiple of an answer is another, so it looks
// for a direction in which the total of the wanted weights grows without end. From all zeros, every
// step would be of no length and it would wander, so the first weights get a head start, which
// doesn't change the directions. After a step of no length it raises the weight with the lowest
// position (Bland's rule), which keeps it from going round in circles.
internal fn weights(sums: [Sum], wanted: [Int]) -> List<Integer>? {
  grid = Table(sums, wanted)
  if grid.lines[wanted_line].is_empty() { return none }

  var equations = grid.first_equations(), goal = only(wanted_line)
  for equation in equations { grid.eliminate(edit goal, equation) }

  var steps = 0, is_stalled = false
  loop {
    gains = grid.factors(goal).entry_list().filter(gain => not gain.value.negative)
    raised = try if is_stalled or steps < plain_steps {
      gains.map(gain => gain.key).min()
    } else {
      greatest(gains)
    }

    first = grid.first_to_run_out(equations, raised) else {
      found = grid.weights_when_raised(equations, raised)
      return List.filled_by(sums.size, at => found.get(at) else Integer.from_int(0))
    }

    equation = Equation { row: equations.swap_remove(first).row, solved: raised }
    grid.eliminate(edit goal, equation)
    is_stalled = not equation.row.has(head_start)
    grid.add_equation(edit equations, equation)
    steps += 1
  }
}

// Like `weights`, but for a gain that isn't a whole number, such as a logarithm. It returns the
// weights that are above zero, by their positions.
//
// `is_gain` is asked whether the gain of some weights is above zero, and some may be negative. That
// gain has to be linear in them. Where it can't tell, the sum that was being tried is left out.
internal fn gainful(sums: [Sum], is_gain: fn(Map<Int, Integer>) -> Bool?) -> Map<Int, Integer>? {
  grid = Table(sums, List.filled_by(sums.size, at => at))
  var equations = grid.first_equations(), free = grid.lines[wanted_line].map(((at, _)) => at)
  free.retain(at => not equations.any(equation => equation.solved == at))

  // It always raises the lowest position that gains, which is Bland's rule.
  var tried = 0
  while free.get(tried) is some(raised) {
    found = grid.weights_when_raised(equations, raised)
    gains = is_gain(found) else {
      _ = free.remove(tried)
      continue
    }

    if gains {
      spent = equations.swap_remove(grid.first_to_run_out(equations, raised) else return found)
      grid.add_equation(edit equations, Equation { row: spent.row, solved: raised })
      free[tried] = spent.solved
      free.sort()
      tried = 0
    } else {
      tried += 1
    }
  }

  none
}

// Returns the position that has the greatest gain.
fn greatest(gains: [MapEntry<Int, Integer>]) -> Int? {
  var best = try gains.first()
  for gain in gains {
    if gain.value.compare(best.value) > 0 { best = gain }
  }

  best.key
}

fn only(line: Int) -> Row { Map.of_pairs([(line, Integer.from_int(1))]) }

// Leaves out the sums that can't be used, because nothing could cancel one of their terms.
fn Table.new(sums: [Sum], wanted: [Int]) -> Table {
  var positions = Map<Product, Int>(), columns = List<Cells>()
  for sum in sums {
    var column = Cells()
    for product, count in sum.terms {
      next = positions.size + 1
      column.push((positions.get_or_insert(product, next), count))
    }

    columns.push(column)
  }

  is_usable = usable(columns, positions.size + 1)
  term_counts: List<Size> = columns.map(column => column.size)
  for at in wanted { columns[at].push((wanted_line, Integer.from_int(1))) }

  var lines = List.filled(positions.size + 1, Cells())
  for at, column in columns {
    if not is_usable[at] { continue }

    for (line, count) in column { lines[line].push((at, count)) }
  }

  Table { columns, lines, term_counts }
}

// Returns whether each column is left, once those with a term that nothing opposes are taken out.
fn usable(columns: [Cells], line_count: Size) -> List<Bool> {
  // Each line has two sides, next to each other, with its positive and its negative terms.
  var sides = List.filled(2 * line_count, List<Int>())
  for at, column in columns {
    for (line, count) in column { sides[side_of(line, count)].push(at) }
  }

  var is_usable = List.filled(columns.size, true), left = sides.map(side => side.size)
  var emptied = List.filled_by(sides.size, side => side).filter(side => left[side] == 0)
  while emptied.pop() is some(side) {
    for at in sides[side ^ 1] {
      if not replace(edit is_usable[at], false) { continue }

      for (line, count) in columns[at] {
        own = side_of(line, count)
        left[own] -= 1
        if left[own] == 0 { emptied.push(own) }
      }
    }
  }

  is_usable
}

fn side_of(line: Int, count: Integer) -> Int {
  2 * line + if count.negative { 1 } else { 0 }
}

fn Table.factor(self, row: Row, at: Int) -> Integer {
  var total = Integer.from_int(0)
  for (line, count) in @columns[at] {
    if row.get(line) is some(amount) { total = total.add(amount.mul(count)) }
  }

  total
}

// Returns a row's nonzero factors, by their columns.
fn Table.factors(self, row: Row) -> Map<Int, Integer> {
  var factors = Map<Int, Integer>()
  for line, amount in row {
    if line == head_start { continue }

    for (at, count) in @lines[line] {
      edit factor = factors.get_or_insert(at, Integer.from_int(0))
      factor = factor.add(amount.mul(count))
    }
  }

  factors.retain((_, factor) => not factor.is_zero())
  factors
}

// Solves each line for one weight, and gives that a head start.
fn Table.first_equations(self) -> List<Equation> {
  // Solving for the weight of a short sum disturbs the fewest other rows, and one term none.
  var equations = List<Equation>(), rest = List<Int>()
  for line in 1..@lines.size {
    if @lines[line].first_where(((at, _)) => @term_counts[at] == 1) is some((at, _)) {
      equations.push(@solved_for(only(line), at))
    } else if not @lines[line].is_empty() {
      rest.push(line)
    }
  }

  for line in rest {
    var row = only(line)
    for equation in equations { @eliminate(edit row, equation) }

    at = @factors(row).keys().min_by(each => @term_counts[each]) else continue
    @add_equation(edit equations, @solved_for(row, at))
  }

  for at, edit equation in equations { equation.row[head_start] = Integer.from_int(at + 1) }
  equations
}

fn Table.solved_for(self, take row: Row, solved: Int) -> Equation {
  var equation = Equation { row, solved }
  if @factor(equation.row, solved).negative {
    for _, edit amount in equation.row { amount = amount.neg() }
  }

  equation
}

// Returns the equation whose own weight is the first to fall to zero as another is raised.
fn Table.first_to_run_out(self, equations: [Equation], raised: Int) -> Int? {
  var first: (Int, Integer, Integer)? = none
  for at, equation in equations {
    rate = @factor(equation.row, raised)
    if rate.sign() <= 0 { continue }

    room = equation.row.get(head_start) else Integer.from_int(0)
    if first is some((first_at, first_room, first_rate)) {
      order = room.mul(first_rate).compare(first_room.mul(rate))
      if order > 0 or (order == 0 and equation.solved > equations[first_at].solved) { continue }
    }

    first = (at, room, rate)
  }

  (try first).0
}

fn Table.add_equation(self, edit equations: List<Equation>, take equation: Equation) {
  for edit other in equations { @eliminate(edit other.row, equation) }
  equations.push(equation)
}

// Removes an equation's own weight from a row. The row is only ever scaled by a positive number.
fn Table.eliminate(self, edit row: Row, equation: Equation) {
  multiple = @factor(row, equation.solved)
  if multiple.is_zero() { return }

  scale = @factor(equation.row, equation.solved)
  is_scaled = scale.to_int() != 1
  if is_scaled {
    for _, edit amount in row { amount = amount.mul(scale) }
  }

  for line, amount in equation.row {
    edit own = row.get_or_insert(line, Integer.from_int(0))
    own = own.sub(amount.mul(multiple))
    if own.is_zero() { _ = row.swap_remove(line) }
  }

  if is_scaled { reduce(edit row) }
}

// Divides a row by its greatest common divisor, so that the numbers stay small.
fn reduce(edit row: Row) {
  var divisor = Nat.zero()
  for _, factor in row {
    divisor = divisor.gcd(factor.magnitude)
    if divisor.to_u64() == 1 { return }
  }

  common = divisor.to_integer()
  for _, edit factor in row { factor = whole_quotient(factor, common) }
}

// Returns the smallest whole weights that meet the equations when `raised` is the only free weight
// above zero. It leaves out those that are zero.
fn Table.weights_when_raised(self, equations: [Equation], raised: Int) -> Map<Int, Integer> {
  moved = equations.filter(equation => not @factor(equation.row, raised).is_zero())
  scales = moved.map(equation => @factor(equation.row, equation.solved))
  var common = Integer.from_int(1)
  for scale in scales {
    common = common.mul(whole_quotient(scale, scale.magnitude.gcd(common.magnitude).to_integer()))
  }

  var found: Row = Map.of_pairs([(raised, common)])
  for at, equation in moved {
    found[equation.solved] =
      @factor(equation.row, raised).neg().mul(whole_quotient(common, scales[at]))
  }

  reduce(edit found)
  found
}
