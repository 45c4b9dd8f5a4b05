// Claims are made about every way of giving the quantities fractions as values. None of this is
// compiled.
//
// The prover has only whole numbers, of any size. So the fractions are put over a common
// denominator, and every term is multiplied by one power of that, which is high enough to clear it
// from any product. A value of v in a claim then stands for the fraction v / `world.one()`, which
// has the same sign.

internal spec data World { numerators: SpecMap<Text, Int>, denominator: Int, drops_signs: Bool }
  where denominator > 0

// No list is longer than this, so no product has more factors.
internal const most_factors = 1 << 56

internal spec fn World.numerator(self, name: Text) -> Int {
  value = @numerators.get(name) else 0
  if @drops_signs and value < 0 { -value } else { value }
}

// What's left of the common multiplier, once it has cleared the denominators of some factors.
internal spec fn World.scale(self, factors: Int) -> Int {
  claim result > 0

  leftover(@denominator, factors)
}

// The value that stands for 1.
internal spec fn World.one(self) -> Int { @scale(0) }

// The same world, with each name standing for its quantity's size.
internal spec fn World.sizes(self) -> World { World { ..self, drops_signs: true } }

// What a ratio comes to. Its top and bottom have the same multiplier, so this is the true fraction.
internal spec data Value { top: Int, bottom: Int }

// The value of something with no bottom.
internal spec fn World.whole(self, top: Int) -> Value { Value { top, bottom: @one() } }

internal spec fn Value.exists(self) -> Bool { @bottom != 0 }

// Whether it's the same number as another, wherever that exists.
internal spec fn Value.can_replace(self, other: Value) -> Bool {
  not other.exists() or (@exists() and @top * other.bottom == other.top * @bottom)
}

internal spec fn Value.plus(self, other: Value) -> Value {
  Value { top: @top * other.bottom + other.top * @bottom, bottom: @bottom * other.bottom }
}

internal spec fn Value.times(self, other: Value) -> Value {
  Value { top: @top * other.top, bottom: @bottom * other.bottom }
}

internal spec fn Value.negated(self) -> Value { Value { top: -@top, bottom: @bottom } }

internal spec fn Value.inverted(self) -> Value { Value { top: @bottom, bottom: @top } }

internal spec fn Value.abs(self) -> Value { Value { top: @top.abs(), bottom: @bottom.abs() } }

// What it becomes when it and another, which it's compared with, are multiplied by both bottoms.
internal spec fn Value.against(self, other: Value) -> Int { @top * other.bottom }

// Returns a number that's above, at or below 0 as one size is above, at or below another.
internal spec fn Value.lead_over(self, other: Value) -> Int {
  @against(other) - other.against(self)
}

// A whole number with the same sign.
internal spec fn Value.signed(self) -> Int { @top * @bottom }

spec fn leftover(denominator: Int, factors: Int) -> Int {
  opaque

  claim if denominator > 0 { result > 0 }

  denominator.power(most_factors - factors)
}

internal proof fn scales_multiply(world: World, some_factors: Int, others: Int) {
  require some_factors >= 0, others >= 0, some_factors + others <= most_factors

  claim world.scale(some_factors) * world.scale(others)
    == world.scale(some_factors + others) * world.one()

  power_of_sum(world.denominator, most_factors - some_factors, most_factors - others)
  power_of_sum(world.denominator, most_factors - some_factors - others, most_factors)
}

// Each factor uses up one of the multiplier's denominators.
internal proof fn scale_clears(world: World, factors: Int) {
  require 0 <= factors <= most_factors

  claim world.scale(factors) * world.denominator.power(factors) == world.one()

  power_of_sum(world.denominator, most_factors - factors, factors)
}
