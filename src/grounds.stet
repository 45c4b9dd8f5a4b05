// What an answer takes to be true, and what can be read straight off that.

import big { Integer }
import ./comparison { Comparison, is_size }
import ./premises { Premises }
import ./product { Product, multiplied }
import ./quantities { Quantities }
import ./signs { Signs }
import ./sum { Sum }
import ./world { World }

// All the declared signs and comparisons, but of those that say something is negligible, only the
// ones at the positions in `relied_on`, and only by a factor of `margin`.
internal data Grounds { premises: read Premises, relied_on: List<Size>, margin: Integer }
  where margin.sign() > 0

internal spec fn Grounds.allow(self, world: World) -> Bool {
  @premises.quantities.allow(world) and every at, comparison in @premises.comparisons {
    if comparison.relation is not :dwarfs or @relied_on.has(at) {
      comparison.holds(world, @margin.value())
    }
  }
}

// Returns the comparison at a position, unless it mustn't be relied on.
internal fn Grounds.comparison(self, at: Size) -> read Comparison? {
  claim if result is some(comparison) {
    at < @premises.comparisons.size
      and identical(comparison, @premises.comparisons[at])
      and every world: World {
        if @allow(world) { comparison.holds(world, @margin.value()) }
      }
  }

  comparison = try @premises.comparisons.get(at)
  if comparison.relation is not :dwarfs or @relied_on.has(at) { comparison } else { none }
}

// Returns what's known of a product's size.
internal fn Grounds.size_signs(self, product: Product) -> Signs {
  claim every world: World {
    if @allow(world) { result.allows(product.value(world.sizes())) }
  }

  prove every world: World { product.value(world.sizes()) == product.value(world).abs() } by {
    sizes_multiply(product.names, world)
  }

  signs = @premises.quantities.product_signs(product)
  if signs is :zero { return :zero }
  if not signs.may_be_zero { return :positive }

  if @nonzero(Product.one()).covers(product) { :positive } else { :nonnegative }
}

// Quantities that aren't zero, each with the positions of the comparisons that show it.
internal type Nonzero { internal readonly shown_by: Map<Text, Set<Size>> = Map() }

internal spec fn Nonzero.holds(self, world: World) -> Bool {
  every name, _ in @shown_by { world.numerator(name) != 0 }
}

internal fn Nonzero.covers(self, product: Product) -> Bool {
  claim if result {
    every world: World {
      if @holds(world) { product.value(world.sizes()) > 0 }
    }
  }

  prove every world: World {
    (product.value(world.sizes()) > 0) == every name in product.names { world.numerator(name) != 0 }
  } by {
    sizes_multiply(product.names, world)
    zero_needs_a_zero_factor(product.names, world)
  }

  product.names.all(name => @shown_by.has(name))
}

// Returns the positions of the comparisons which show that a covered product isn't zero.
internal fn Nonzero.behind(self, product: Product) -> Set<Size> {
  Set.of(product.names.flat_map(name => @shown_by[name].keys()))
}

// Returns one of the quantities that's declared to be zero, in which case they can't all be
// nonzero.
internal fn Nonzero.declared_zero(self, quantities: Quantities) -> Text? {
  claim if result is not none {
    every world: World { not (quantities.allow(world) and @holds(world)) }
  }

  for name, _ in @shown_by {
    if quantities.signs(name) is :zero { return name }
  }

  none
}

fn Nonzero.add(edit self, product: Product, shown_by: Set<Size>) {
  claim every world: World {
    if (old self).holds(world) and product.value(world.sizes()) != 0 { @holds(world) }
  }

  prove every world: World {
    if product.value(world.sizes()) != 0 {
      every name in product.names { world.numerator(name) != 0 }
    }
  } by {
    zero_needs_a_zero_factor(product.names, world.sizes())
  }

  for name in product.names {
    if not @shown_by.has(name) { @shown_by[name] = shown_by }
  }
}

// Returns the quantities that can't be zero, supposing that a product isn't. Besides those that are
// declared not to be, they're the factors of a term that's larger than something, or is the same
// size as something that isn't zero.
//
// The check and the search both go by this. Of the ways to show it for a quantity it records the
// first, so citing.stet looks for a better one to list. circles.stet has its own version, for
// claims that aren't accepted yet.
internal fn Grounds.nonzero(self, supposed: Product) -> Nonzero {
  claim every world: World {
    if @allow(world) and supposed.value(world.sizes()) != 0 { result.holds(world) }
  }

  var nonzero = Nonzero {}
  for name, signs in @premises.quantities.declared {
    if not signs.may_be_zero { nonzero.shown_by[name] = Set() }
  }

  nonzero.add(supposed, Set())
  loop {
    count = nonzero.shown_by.size
    for at in 0..@premises.comparisons.size { @rule_out_zero(edit nonzero, at) }
    if nonzero.shown_by.size == count { return nonzero }
  }
}

// Adds the factors of a comparison's large side, if it shows that they aren't zero.
fn Grounds.rule_out_zero(self, edit nonzero: Nonzero, at: Size) {
  claim every world: World {
    if @allow(world) and (old nonzero).holds(world) { nonzero.holds(world) }
  }

  comparison = @comparison(at) else return
  large = comparison.large.only_term() else return
  if nonzero.covers(large.key) { return }

  var shown_by = Set.of([at])
  if not comparison.is_strict() {
    small =
      comparison.small.terms.keys().first_where(product => nonzero.covers(product)) else return
    shown_by.add_all(nonzero.behind(small))
  }

  prove every world: World {
    if @allow(world) and nonzero.holds(world) { large.key.value(world.sizes()) != 0 }
  } by {
    side_is_a_size(comparison.small, world)
  }

  nonzero.add(large.key, shown_by)
}

// The size of a product is the product of the sizes.
internal proof fn sizes_multiply(names: [Text], world: World) {
  claim multiplied(names, world.sizes()) == multiplied(names, world).abs()
}

proof fn zero_needs_a_zero_factor(names: [Text], world: World) {
  claim (multiplied(names, world) == 0) == any name in names { world.numerator(name) == 0 }
}

// A side of a comparison isn't negative, and is at least as large as each of its terms.
internal proof fn side_is_a_size(side: Sum, world: World) {
  require is_size(side)

  claim side.value(world.sizes()) >= 0
  claim every product, count in side.terms {
    0 <= count.value() * product.value(world.sizes()) <= side.value(world.sizes())
  }

  prove every term in side.terms.entry_list() {
    term.value.value() * term.key.value(world.sizes()) >= 0
  } by {
    sizes_multiply(term.key.names, world)
  }
}
