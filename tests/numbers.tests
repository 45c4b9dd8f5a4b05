// Tries the answers on real figures, fractions among them, which are worked out without the
// package.

import big { Integer }
import rough { Expr, Facts, Signs }

data Fraction { top: Integer, bottom: Integer }

fn whole(n: Int) -> Fraction {
  Fraction { top: Integer.from_int(n), bottom: Integer.from_int(1) }
}

fn Fraction.times(self, other: Fraction) -> Fraction {
  Fraction { top: @top.mul(other.top), bottom: @bottom.mul(other.bottom) }
}

fn Fraction.plus(self, other: Fraction) -> Fraction {
  Fraction {
    top: @top.mul(other.bottom).add(other.top.mul(@bottom)),
    bottom: @bottom.mul(other.bottom),
  }
}

fn Fraction.minus(self, other: Fraction) -> Fraction { @plus(other.times(whole(-1))) }

fn allows(signs: Signs, value: Fraction) -> Bool {
  match value.top.sign() {
    -1 => signs.may_be_negative
    0 => signs.may_be_zero
    else => signs.may_be_positive
  }
}

// A figure is a number of halves, times a power of a scale that's far larger than any count here.
const scale = Integer.from_int(10).pow(60)

type Halves = Int where -4 <= it <= 4
type Order = Int where -1 <= it <= 1
data Figure { halves: Halves, order: Order, declared: Signs }

fn Figure.sign(self) -> Signs { [Signs.negative, :zero, :positive][@halves.sign() + 1] }

fn Figure.value(self) -> Fraction {
  Fraction { top: scale.pow(@order + 1).mul_int(@halves), bottom: scale.mul_int(2) }
}

// Works out a formula with no parentheses, such as a side of a comparison, on the figures' sizes.
fn size_of(side: Str, figures: [Figure]) -> Fraction {
  var total = whole(0)
  for term in side.split('+') {
    var product = whole(1)
    for word in term.split('*') {
      factor = if word.trim().to_int() is some(n) {
        whole(n)
      } else {
        figures[word.trim()[0] - 'a'].value()
      }

      product = product.times(Fraction { ..factor, top: factor.top.abs() })
    }

    total = total.plus(product)
  }

  total
}

fn exceeds(large: Fraction, small: Fraction, times: Integer) -> Bool {
  large.minus(small.times(Fraction { ..whole(1), top: times })).top.sign() > 0
}

const sides: List<Text> = [
  "a", "b", "c", "d", "a", "b", "c", "d", "1", "2*a", "a*b", "c*d", "a*c", "b*b", "a + b", "c + d",
  "b + 3*c", "a*d + 1",
]

// Declares the figures' signs, and how some sides truly compare, so nothing may be refused.
fn true_facts(figures: [Figure], pairs: [(u8, u8)]) -> Facts {
  var facts = Facts.new()
  for at, figure in figures {
    _ = facts.declare(
      sides[at],
      if allows(figure.declared, figure.value()) { figure.declared } else { figure.sign() },
    )
  }

  for (first, second) in pairs {
    declare_truth(edit facts, sides[first % sides.size], sides[second % sides.size], figures)
  }

  facts
}

fn declare_truth(edit facts: Facts, first: Str, second: Str, figures: [Figure]) {
  is_reversed = exceeds(size_of(second, figures), size_of(first, figures), Integer.from_int(1))
  (left, right) = if is_reversed { (second, first) } else { (first, second) }
  (large, small) = (size_of(left, figures), size_of(right, figures))
  if exceeds(large, small, scale.shr(20)) {
    facts.negligible(rough.parse(right), beside: rough.parse(left))
  } else if exceeds(large, small, Integer.from_int(1)) {
    facts.larger(rough.parse(left), than: rough.parse(right))
  } else {
    facts.same_size(rough.parse(left), rough.parse(right))
  }
}

type Quantity = Int where 0 <= it <= 3
type Small = Int where -3 <= it <= 3

// Steps for a calculator with a stack.
type Key =
  | quantity(Quantity)
  | difference(Quantity, Quantity)
  | number(Small)
  | again
  | plus
  | minus
  | times

// Builds an expression, and works out its figure alongside.
fn calculate(keys: [Key], figures: [Figure]) -> (Expr, Fraction) {
  var stack = List<(Expr, Fraction)>()
  for key in keys {
    match key {
      :quantity(at) => stack.push((rough.parse(sides[at]), figures[at].value()))
      :difference(x, y) => stack.push(
        (rough.parse("{sides[x]} - {sides[y]}"), figures[x].value().minus(figures[y].value()))
      )
      :number(n) => stack.push((rough.number(n), whole(n)))
      :again => if stack.last() is some(top) { stack.push(top) }
      :plus | :minus | :times => if stack.size >= 2 {
        (y, y_value) = stack.remove(stack.size - 1)
        (x, x_value) = stack.remove(stack.size - 1)
        stack.push(match key {
          :plus => (x.plus(y), x_value.plus(y_value))
          :minus => (x.minus(y), x_value.minus(y_value))
          else => (x.times(y), x_value.times(y_value))
        })
      }
    }
  }

  var sum = rough.number(0), value = whole(0)
  for (part, part_value) in stack {
    sum = sum.plus(part)
    value = value.plus(part_value)
  }

  (sum, value)
}

test "true facts are accepted, and the true sign is never ruled out" (
  figures: [Figure; 4],
  pairs: [(u8, u8); 6],
  keys: [Key; 7],
) {
  facts = true_facts(figures, pairs)
  for count in 1..=keys.size {
    (expression, value) = calculate(keys[..count], figures)
    found = facts.assess(expression)
    expect allows(found.signs, value)
    expect found.margin.compare(scale.shr(20)) <= 0
  }
}

test "what's set aside is truly dwarfed by what's kept, and nothing is lost" (
  figures: [Figure; 4],
  pairs: [(u8, u8); 6],
  keys: [Key; 5],
) {
  (expression, _) = calculate(keys, figures)
  found = true_facts(figures, pairs).assess(expression)
  var rest = expression.minus(found.kept)
  for aside in found.set_aside {
    size = size_of_terms(aside.term, figures)
    expect size.top.is_zero()
      or exceeds(size_of_terms(found.kept, figures), size, Integer.from_int(1_000_000))
    rest = rest.minus(aside.term)
  }

  expect rest.is_zero()
}

test "answering the questions truly leads to the true sign" (
  figures: [Figure; 4],
  pairs: [(u8, u8); 3],
  keys: [Key; 7],
) {
  var facts = true_facts(figures, pairs)
  (expression, value) = calculate(keys, figures)

  // Each round settles one of the four quantities' signs, or else the sizes.
  for _ in 0..6 {
    found = facts.assess(expression)
    expect allows(found.signs, value)
    expect found.questions.is_empty() == found.signs.is_definite()
    for question in found.questions {
      match question {
        :sign(name) => facts.narrow(name, figures[name[0] - 'a'].sign())
        :sizes(pair) => declare_truth(edit facts, "{pair.first}", "{pair.second}", figures)
      }
    }
  }

  expect facts.assess(expression).signs.is_definite()
}

fn size_of_terms(expression: Expr, figures: [Figure]) -> Fraction {
  size_of("{expression}".trim_prefix("-").replace("-", "+"), figures)
}
