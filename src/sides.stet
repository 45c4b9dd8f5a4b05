// Reads an expression as a side of a comparison, in which each name stands for its size.

import ./comparison { is_size }
import ./expr { Divisors, Expr }
import ./fraction { Fraction }
import ./grounds { side_is_a_size }
import ./premises { Premises }
import ./refusal { Refusal }
import ./sum { Sum }
import ./verdict
import ./world { World }

// A minus on all of it doesn't change its size.
internal fn of(premises: Premises, expression: Expr) -> Fraction fails Refusal {
  claim if succeeds {
    is_size(result.top.sum)
      and is_size(result.bottom.sum)
      and every world: World { result.value(world.sizes()) == expression.size(world) }
  }

  side = without_minus(expression.fraction)
  if is_mixed(side.top.sum) or is_mixed(side.bottom.sum) { fail :not_a_size("{expression}") }

  check_divisors(premises, expression.divisors)
  if not is_size(side.top.sum) or not is_size(side.bottom.sum) { fail :not_a_size("{expression}") }

  prove every world: World {
    side.top.value(world.sizes()) >= 0 and side.bottom.value(world.sizes()) >= 0
  } by {
    side_is_a_size(side.top.sum, world)
    side_is_a_size(side.bottom.sum, world)
  }

  side
}

fn check_divisors(premises: Premises, divisors: Divisors) fails Refusal {
  if divisors.is_empty() { return }
  if divisors.first_where(divisor => is_mixed(divisor.top.sum)) is some(mixed) {
    fail :not_a_size("{mixed}")
  }

  // A quantity's size may have the same signs as its square.
  var sizes = copy premises
  for name, signs in premises.quantities.declared {
    sizes.quantities.declared[name] = signs.squared()
  }

  var doubtful = List<Text>()
  for divisor in divisors {
    signs = verdict.of(sizes, divisor.top).signs
    if signs is :zero { fail :divides_by_zero(without_minus(divisor).side_text()) }
    if signs.may_be_zero { doubtful.push(without_minus(divisor).side_text()) }
  }

  if doubtful.first() is some(divisor) { fail :may_divide_by_zero(divisor) }
}

// It also drops the shapes, so that a comparison is the same however its sides were multiplied out.
fn without_minus(fraction: Fraction) -> Fraction {
  top = fraction.top.sum
  Fraction.of(if is_size(top) { top } else { top.negated() }, fraction.bottom.sum)
}

// Whether a sum both adds and subtracts.
fn is_mixed(sum: Sum) -> Bool {
  sum.terms.any((_, count) => count.negative) and sum.terms.any((_, count) => not count.negative)
}
