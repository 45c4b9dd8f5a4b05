// One top over one bottom, and the arithmetic on them.

import ./division
import ./polynomial { Polynomial }
import ./product { Product }
import ./sum { Sum }
import ./value { Value, adding_across, dividing_across }
import ./world { World }

// The bottom may be zero, and a factor that's canceled may have been. `Expr` keeps track of that.
internal data Fraction { top: Polynomial, bottom: Polynomial = Polynomial.one() }

internal spec fn Fraction.value(self, world: World) -> Value {
  Value { top: @top.value(world), bottom: @bottom.value(world) }
}

internal fn Fraction.of(take top: Sum, take bottom: Sum = Sum.of(Product.one())) -> Fraction {
  Fraction { top: Polynomial { sum: top }, bottom: Polynomial { sum: bottom } }
}

// Cancels the numbers and names that divide every term of both, and a minus on all of the bottom.
internal fn Fraction.reduced(take self) -> Fraction {
  claim every world: World { result.value(world).can_replace((old self).value(world)) }
  claim every world: World, exact: Value {
    if (old self).value(world).can_replace(exact) { result.value(world).can_replace(exact) }
  }

  claim if (old self).top.is_zero() { result.top.is_zero() }

  if @bottom.sum.is_one() or @bottom.is_zero() { return self }
  if @top.is_zero() { return Fraction { top: @top } }

  term = division.common_term(@bottom.sum, @top.sum)
  var common = Sum.of(term.key, term.value)
  if @bottom.sum.terms.all((_, count) => count.negative) { common = common.negated() }
  if common.is_one() { return self }

  @without(common) else panic("each term has the factor")
}

// Cancels a factor, unless the top or the bottom lacks it.
fn Fraction.without(self, factor: Sum) -> Fraction? {
  claim if result is some(rest) {
    every world: World { rest.value(world).can_replace(@value(world)) }
  }

  bottom = try @bottom.over(factor)
  Fraction { top: try @top.over(factor), bottom }
}

// Returns one bottom over another, without the divisors that they share.
fn unshared(first: Polynomial, second: Polynomial) -> Fraction {
  claim every world: World {
    result.value(world).can_replace(Value { top: first.value(world), bottom: second.value(world) })
  }

  // A short sum comes first, since it may be a factor of a longer one.
  sums = (second.sums() + first.sums()).sorted_by(sum => sum.terms.size)
  var rest = Fraction { top: copy first, bottom: copy second }.reduced()

  // A power lists its base many times, and once that fails to cancel it always will.
  var failed = List<Sum>()
  for sum in sums {
    if failed.has(sum) { continue }
    if rest.without(sum) is some(less) { rest = less } else { failed.push(sum) }
  }

  rest
}

internal fn Fraction.plus(take self, other: Fraction) -> Fraction {
  claim every world: World {
    result.value(world).can_replace((old self).value(world).plus(other.value(world)))
  }

  sum = if @bottom.has_terms_of(other.bottom) {
    Fraction { top: @top.plus(other.top), bottom: @bottom }
  } else {
    @plus_across(other)
  }

  sum.reduced()
}

fn Fraction.plus_across(self, other: Fraction) -> Fraction {
  claim every world: World {
    result.value(world).can_replace(@value(world).plus(other.value(world)))
  }

  rest = unshared(@bottom, other.bottom)
  sum = Fraction {
    top: @top.times(rest.bottom).plus(other.top.times(rest.top)),
    bottom: @bottom.times(rest.bottom),
  }

  prove every world: World {
    sum.value(world).can_replace(@value(world).plus(other.value(world)))
  } by {
    adding_across(
      sum.value(world),
      @value(world),
      other.value(world),
      rest.value(world),
      world.one(),
    )
  }

  sum
}

internal fn Fraction.minus(take self, other: Fraction) -> Fraction {
  claim every world: World {
    result.value(world).can_replace((old self).value(world).plus(other.value(world).negated()))
  }

  claim if (old self).has_terms_of(other) { result.top.is_zero() }

  if not @bottom.has_terms_of(other.bottom) { return @plus(other.negated()) }

  Fraction { top: @top.minus(other.top), bottom: @bottom }.reduced()
}

internal fn Fraction.times(self, other: Fraction) -> Fraction {
  claim every world: World {
    result.value(world).can_replace(@value(world).times(other.value(world)))
  }

  Fraction { top: @top.times(other.top), bottom: @bottom.times(other.bottom) }.reduced()
}

internal fn Fraction.over(self, other: Fraction) -> Fraction {
  claim every world: World {
    if other.value(world).exists() {
      result.value(world).can_replace(@value(world).times(other.value(world).inverted()))
    }
  }

  rest = unshared(@bottom, other.bottom)
  quotient = Fraction { top: @top.times(rest.bottom), bottom: other.top.times(rest.top) }
  prove every world: World {
    if other.value(world).exists() {
      quotient.value(world).can_replace(@value(world).times(other.value(world).inverted()))
    }
  } by {
    dividing_across(
      quotient.value(world),
      @value(world),
      other.value(world),
      rest.value(world),
      world.one(),
    )
  }

  quotient.reduced()
}

internal fn Fraction.negated(self) -> Fraction {
  claim every world: World { result.value(world) == @value(world).negated() }

  Fraction { top: @top.negated(), bottom: @bottom }
}

internal fn Fraction.divides_by_quantity(self) -> Bool {
  @bottom.sum.terms.any((product, _) => not product.names.is_empty())
}

// Whether two fractions are written alike, however they were multiplied out.
internal fn Fraction.has_terms_of(self, other: Fraction) -> Bool {
  @top.has_terms_of(other.top) and @bottom.has_terms_of(other.bottom)
}

// Whether they also remember the same factors, so that as much can be found out about each.
internal fn Fraction.is_built_like(self, other: Fraction) -> Bool {
  @has_terms_of(other) and @top.shape == other.top.shape and @bottom.shape == other.bottom.shape
}

pub Fraction is Shown {
  fn text(self) -> Text { @written("{@top.sum}", "{@bottom.sum}") }
}

// Writes it as a side of a comparison, with bars in any sum.
internal fn Fraction.side_text(self) -> Text {
  @written(@top.sum.side_text(), @bottom.sum.side_text())
}

// Puts the top's text over the bottom's, with parentheses where reading it back needs them.
fn Fraction.written(self, top: Str, bottom: Str) -> Text {
  if @bottom.sum.is_one() { return top }

  above = if @top.sum.terms.size > 1 { "({top})" } else { "{top}" }
  if @bottom.sum.terms.size > 1 or bottom.has('*') {
    "{above}/({bottom})"
  } else {
    "{above}/{bottom}"
  }
}
