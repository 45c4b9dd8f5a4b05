// Claims are made about every way of giving the quantities fractions as values. None of this is
// compiled.
//
// The prover has only whole numbers, of any size. So the fractions are put over a common
// denominator, and every term is multiplied by one power of that, which is high enough to clear it
// from any product. A value of v in a claim then stands for the fraction v / `world.one()`, which
// has the same sign.

import ./value { Value }

internal spec data World { numerators: SpecMap<Text, Int>, denominator: Int, drops_signs: Bool }
  where denominator > 0

// No list is longer than this, so no product has more factors.
internal const most_factors = 1 << 56

internal spec fn World.numerator(self, name: Text) -> Int {
  value = @numerators.get(name) else 0
  if @drops_signs and value < 0 { -value } else { value }
}

// What's left of the common multiplier, once it has cleared the denominators of some factors.
internal spec fn World.scale(self, factors: Int) -> Int {
  claim result > 0

  leftover(@denominator, factors)
}

// The value that stands for 1.
internal spec fn World.one(self) -> Int { @scale(0) }

// The same world, with each name standing for its quantity's size.
internal spec fn World.sizes(self) -> World { World { ..self, drops_signs: true } }

// The value of something with no bottom.
internal spec fn World.whole(self, top: Int) -> Value { Value { top, bottom: @one() } }

spec fn leftover(denominator: Int, factors: Int) -> Int {
  opaque

  claim if denominator > 0 { result > 0 }

  denominator.power(most_factors - factors)
}

internal proof fn scales_multiply(world: World, some_factors: Int, others: Int) {
  require some_factors >= 0, others >= 0, some_factors + others <= most_factors

  claim world.scale(some_factors) * world.scale(others)
    == world.scale(some_factors + others) * world.one()

  power_of_sum(world.denominator, most_factors - some_factors, most_factors - others)
  power_of_sum(world.denominator, most_factors - some_factors - others, most_factors)
}

// Each factor uses up one of the multiplier's denominators.
internal proof fn scale_clears(world: World, factors: Int) {
  require 0 <= factors <= most_factors

  claim world.scale(factors) * world.denominator.power(factors) == world.one()

  power_of_sum(world.denominator, most_factors - factors, factors)
}
