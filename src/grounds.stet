// What an answer takes to be true, and what can be read straight off that.

import big { Integer }
import ./comparison { Comparison, is_size }
import ./premises { Premises }
import ./product { Product, multiplied }
import ./signs { Signs }
import ./sum { Sum, Term, total }
import ./world { World }

// All the declared signs and comparisons, but of those that say something is negligible, only the
// ones at the positions in `relied_on`, and only by a factor of `margin`.
internal data Grounds { premises: read Premises, relied_on: List<Size>, margin: Integer }
  where margin.sign() > 0

internal spec fn Grounds.allow(self, world: World) -> Bool {
  @premises.quantities.allow(world) and every at, comparison in @premises.comparisons {
    if comparison.relation is not :dwarfs or @relied_on.has(at) {
      comparison.holds(world, @margin.value())
    }
  }
}

// Returns the comparison at a position, unless it mustn't be relied on.
internal fn Grounds.comparison(self, at: Size) -> read Comparison? {
  claim if result is some(comparison) {
    at < @premises.comparisons.size
      and identical(comparison, @premises.comparisons[at])
      and every world: World {
        if @allow(world) { comparison.holds(world, @margin.value()) }
      }
  }

  comparison = try @premises.comparisons.get(at)
  if comparison.relation is not :dwarfs or @relied_on.has(at) { comparison } else { none }
}

// Returns what's known of a product's size.
internal fn Grounds.size_signs(self, product: Product) -> Signs {
  claim every world: World {
    if @allow(world) { result.allows(product.value(world.sizes())) }
  }

  prove every world: World { product.value(world.sizes()) == product.value(world).abs() } by {
    sizes_multiply(product.names, world)
  }

  if @premises.quantities.product_signs(product) is :zero { return :zero }

  for name in product.names {
    if not @is_nonzero(name) { return :nonnegative }
  }

  // No factor is zero, so the product isn't.
  prove every world: World {
    if @allow(world) { product.value(world) != 0 }
  }

  :positive
}

// A quantity isn't zero if it's declared not to be, or is a factor of something that's larger than
// something else.
fn Grounds.is_nonzero(self, name: Text) -> Bool {
  claim if result {
    every world: World {
      if @allow(world) { world.numerator(name) != 0 }
    }
  }

  if not @premises.quantities.signs(name).may_be_zero { return true }

  for at in 0..@premises.comparisons.size {
    comparison = @comparison(at) else continue
    if comparison.is_strict()
        and comparison.large.only_term() is some(term)
        and term.key.names.has(name) {
      prove every world: World {
        if @allow(world) { world.numerator(name) != 0 }
      } by {
        side_is_a_size(comparison.small, world)
        zero_needs_a_zero_factor(term.key.names, world.sizes())
      }

      return true
    }
  }

  false
}

// The size of a product is the product of the sizes.
internal proof fn sizes_multiply(names: [Text], world: World) {
  claim multiplied(names, world.sizes()) == multiplied(names, world).abs()
}

proof fn zero_needs_a_zero_factor(names: [Text], world: World) {
  claim (multiplied(names, world) == 0) == any name in names { world.numerator(name) == 0 }
}

// A side of a comparison isn't negative, and is at least as large as each of its terms.
internal proof fn side_is_a_size(side: Sum, world: World) {
  require is_size(side)

  claim side.value(world.sizes()) >= 0
  claim every product, count in side.terms {
    0 <= count.value() * product.value(world.sizes()) <= side.value(world.sizes())
  }

  prove every term in side.terms.entry_list() {
    term.value.value() * term.key.value(world.sizes()) >= 0
  } by {
    sizes_multiply(term.key.names, world)
  }
}
