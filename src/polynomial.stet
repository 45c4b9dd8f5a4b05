// A sum of terms that remembers the sums it was multiplied out from.

import ./division
import ./product { Product }
import ./shape { Shape }
import ./sum { Sum, equal_sums_agree }
import ./world { World }

internal data Polynomial { sum: Sum, shape: Shape = :sum([]) }

internal spec fn Polynomial.value(self, world: World) -> Int { @sum.value(world) }

internal fn Polynomial.one() -> Polynomial {
  claim every world: World { result.value(world) == world.one() }

  Polynomial { sum: Sum.of(Product.one()) }
}

internal fn Polynomial.is_zero(self) -> Bool { @sum.is_zero() }

internal fn Polynomial.has_terms_of(self, other: Polynomial) -> Bool {
  claim if result {
    every world: World { @value(world) == other.value(world) }
  }

  prove every world: World {
    if @sum == other.sum { @value(world) == other.value(world) }
  } by {
    equal_sums_agree(@sum, other.sum, world)
  }

  @sum == other.sum
}

// Returns the sums that it's known to be a product of, with no number or name common to one's
// terms.
internal fn Polynomial.sums(self) -> List<Sum> { @shape.factors(@sum).sums }

// Returns those sums and the names in front of them, with repeats.
internal fn Polynomial.factors(self) -> List<Sum> {
  factored = @shape.factors(@sum)
  factored.product.names.map(name => Sum.of(Product.of(name))) + factored.sums
}

internal fn Polynomial.plus(take self, other: Polynomial) -> Polynomial {
  claim every world: World {
    result.value(world) == (old self).value(world) + other.value(world)
  }

  Polynomial { shape: @shape.plus(other.shape), sum: @sum.plus(other.sum) }
}

internal fn Polynomial.minus(take self, other: Polynomial) -> Polynomial {
  claim every world: World {
    result.value(world) == (old self).value(world) - other.value(world)
  }

  claim if (old self).sum == other.sum { result.is_zero() }

  Polynomial { shape: @shape.plus(other.shape.negated()), sum: @sum.minus(other.sum) }
}

internal fn Polynomial.times(self, other: Polynomial) -> Polynomial {
  claim every world: World {
    result.value(world) * world.one() == @value(world) * other.value(world)
  }

  Polynomial {
    shape: shape.of_product(@sum, @shape, other.sum, other.shape),
    sum: @sum.times(other.sum),
  }
}

internal fn Polynomial.negated(self) -> Polynomial {
  claim every world: World { result.value(world) == -@value(world) }

  Polynomial { shape: @shape.negated(), sum: @sum.negated() }
}

// Returns what's left when a factor is divided out, or none if it isn't a factor.
internal fn Polynomial.over(self, factor: Sum) -> Polynomial? {
  claim if result is some(rest) {
    every world: World {
      rest.value(world) * factor.value(world) == @value(world) * world.one()
    }
  }

  Polynomial { sum: try division.exactly(@sum, factor), shape: @shape.over(factor) }
}
