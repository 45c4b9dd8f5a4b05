// The expressions that a user builds.

import big { Integer }
import ./fraction { Fraction }
import ./product { Product }
import ./raising { Raised }
import ./refusal { Refusal }
import ./steps { Steps }
import ./sum { Sum }
import ./value { Value }
import ./world { World }

internal const max_exponent = 999

// Quantities and numbers that are added, multiplied or divided. It's multiplied out and put over
// one bottom as it's built, and like terms cancel then. No term is ever dropped for being small.
pub type Expr {
  internal readonly fraction: Fraction,

  // All that was divided by, even if it has canceled since. One that's inside another comes first.
  internal readonly divisors: Divisors = [],

  // There are none unless it's a ratio.
  internal readonly steps: Steps = [],
}
  claim every world: World {
    has_zero(@divisors, world) or @fraction.value(world).exists()
  }

  claim not @divisors.is_empty() or @steps.is_empty()

internal type Divisors = List<Frozen<Fraction>>

internal spec fn has_zero(divisors: [Frozen<Fraction>], world: World) -> Bool {
  any divisor in divisors { divisor.top.value(world) == 0 }
}

internal spec fn Expr.divides_by_zero(self, world: World) -> Bool { has_zero(@divisors, world) }

internal spec fn Expr.value(self, world: World) -> Value { @fraction.value(world) }

// What the expression stands for as a side of a comparison. Each name stands for its quantity's
// size, and a minus on all of it is ignored.
internal spec fn Expr.size(self, world: World) -> Value { @value(world.sizes()).abs() }

internal fn of(take sum: Sum) -> Expr {
  claim result.divisors.is_empty()
  claim every world: World { result.value(world) == world.whole(old sum.value(world)) }

  Expr { fraction: Fraction.of(sum) }
}

// Returns a fraction as it would be read from its top and bottom.
internal fn of_fraction(fraction: Fraction) -> Expr {
  claim every world: World { result.value(world).can_replace(fraction.value(world)) }

  if fraction.bottom.sum.is_one() { return Expr { fraction } }

  Expr { fraction: Fraction { top: fraction.top } }.divided_by(Expr {
    fraction: Fraction { top: fraction.bottom },
  })
}

internal fn quantity(name: Str) -> Expr {
  claim result.divisors.is_empty()
  claim every world: World {
    result.value(world) == world.whole(world.numerator(name) * world.scale(1))
  }

  of(Sum.of(Product.of(name)))
}

pub fn number(n: Integer) -> Expr {
  claim result.divisors.is_empty()
  claim every world: World { result.value(world) == world.whole(n.value() * world.one()) }

  of(Sum.of(Product.one(), n))
}

// Whether every term has canceled. It may still divide by zero, as `1/x - 1/x` does if x is zero.
pub fn Expr.is_zero(self) -> Bool { @fraction.top.is_zero() }

// Whether it was written with a division, a decimal or a negative power.
internal fn Expr.is_ratio(self) -> Bool { not @divisors.is_empty() }

pub fn Expr.plus(take self, other: Expr) -> Expr {
  claim every world: World {
    result.value(world).can_replace((old self).value(world).plus(other.value(world)))
      and result.divides_by_zero(world)
        == ((old self).divides_by_zero(world) or other.divides_by_zero(world))
  }

  if not @is_ratio() and not other.is_ratio() {
    return Expr { fraction: @fraction.plus(other.fraction) }
  }

  Expr {
    divisors: joined(@divisors, other.divisors),
    steps: steps.with_addend(@steps, @fraction, other.steps, other.fraction),
    fraction: @fraction.plus(other.fraction),
  }
}

pub fn Expr.minus(take self, other: Expr) -> Expr {
  claim every world: World {
    result.value(world).can_replace((old self).value(world).plus(other.value(world).negated()))
      and result.divides_by_zero(world)
        == ((old self).divides_by_zero(world) or other.divides_by_zero(world))
  }

  claim if (old self).fraction.has_terms_of(other.fraction) { result.is_zero() }

  if not @is_ratio() and not other.is_ratio() {
    return Expr { fraction: @fraction.minus(other.fraction) }
  }

  opposite = other.negated()
  Expr {
    divisors: joined(@divisors, other.divisors),
    steps: steps.with_addend(@steps, @fraction, opposite.steps, opposite.fraction),
    fraction: @fraction.minus(other.fraction),
  }
}

pub fn Expr.times(self, other: Expr) -> Expr {
  claim every world: World {
    result.value(world).can_replace(@value(world).times(other.value(world)))
      and result.divides_by_zero(world) == (@divides_by_zero(world) or other.divides_by_zero(world))
  }

  if not @is_ratio() and not other.is_ratio() {
    return Expr { fraction: @fraction.times(other.fraction) }
  }

  Expr {
    divisors: joined(copy @divisors, other.divisors),
    steps: steps.combined(copy @steps, other.steps, :product(copy @fraction, copy other.fraction)),
    fraction: @fraction.times(other.fraction),
  }
}

// The divisor may be anything. Whether it's zero is checked when the result is assessed or
// compared.
pub fn Expr.divided_by(self, divisor: Expr) -> Expr {
  claim every world: World {
    if divisor.value(world).exists() {
      result.value(world).can_replace(@value(world).times(divisor.value(world).inverted()))
    }
  }

  claim every world: World {
    result.divides_by_zero(world)
      == (@divides_by_zero(world)
        or divisor.divides_by_zero(world)
        or divisor.value(world).top == 0)
  }

  Expr {
    divisors: joined(joined(copy @divisors, divisor.divisors), [Frozen.of(copy divisor.fraction)]),
    steps: steps.combined(
      copy @steps,
      divisor.steps,
      :quotient(copy @fraction, copy divisor.fraction),
    ),
    fraction: @fraction.over(divisor.fraction),
  }
}

pub fn Expr.negated(self) -> Expr {
  claim every world: World {
    result.value(world) == @value(world).negated()
      and result.divides_by_zero(world) == @divides_by_zero(world)
  }

  if not @is_ratio() { return Expr { fraction: @fraction.negated() } }

  Expr {
    divisors: @divisors,
    steps: steps.combined(@steps, [], :negation(@fraction)),
    fraction: @fraction.negated(),
  }
}

// Multiplies that many of an expression together, or of its reciprocal if the exponent is negative.
// A power of 0 is 1, even if the base is zero. An exponent runs from -999 to 999.
pub fn Expr.power(self, exponent: Int) -> Expr fails Refusal {
  claim fails == (exponent < -999 or exponent > 999)
  claim if succeeds {
    every world: World {
      if @value(world).exists() {
        result.value(world).can_replace(@value(world).power(exponent))
      }
    }
  }

  claim if succeeds {
    every world: World {
      result.divides_by_zero(world)
        == (@divides_by_zero(world) or (exponent < 0 and @value(world).top == 0))
    }
  }

  // However large the exponent is, the lower powers aren't held.
  claim if succeeds { result.steps.size <= @steps.size + 2 }

  if not (-max_exponent <= exponent <= max_exponent) { fail :exponent_out_of_range }

  if exponent > 0 { return @repeated(exponent) }
  if exponent < 0 { return @reciprocal().repeated(-exponent) }

  one = number(Integer.from_int(1))
  if not @is_ratio() { return one }

  // What the base divides by still counts. The last step has to come to 1, since a sum builds on
  // it.
  Expr {
    divisors: @divisors,
    steps: steps.combined(@steps, [], :sum([one.fraction])),
    fraction: one.fraction,
  }
}

fn Expr.reciprocal(self) -> Expr {
  claim every world: World {
    (not @value(world).exists() or result.value(world).can_replace(@value(world).inverted()))
      and result.divides_by_zero(world) == (@divides_by_zero(world) or @value(world).top == 0)
  }

  number(Integer.from_int(1)).divided_by(self)
}

fn Expr.repeated(self, count: Int) -> Expr {
  require count > 0
  claim every world: World { result.divides_by_zero(world) == @divides_by_zero(world) }
  claim every world: World, base: Value {
    if @value(world).can_replace(base) { result.value(world).can_replace(base.power(count)) }
  }

  if count == 1 { return self }

  raised = Raised(@fraction, count)
  if not @is_ratio() { return Expr { fraction: raised.outcome } }

  Expr {
    divisors: @divisors,
    fraction: raised.outcome,
    steps: steps.combined(@steps, [], :power(raised)),
  }
}

fn joined(take divisors: Divisors, others: Divisors) -> Divisors {
  claim every world: World {
    has_zero(result, world) == (has_zero(old divisors, world) or has_zero(others, world))
  }

  claim result.is_empty() == (old divisors.is_empty() and others.is_empty())

  count = divisors.size
  for other in others {
    if not divisors[..count].any(own => own.has_terms_of(other)) { divisors.push(other) }
  }

  divisors
}

// The terms that are left after canceling, in a form that `parse` reads back.
pub Expr is Shown {
  fn text(self) -> Text { "{@fraction}" }
}
