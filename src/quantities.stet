// The declared quantities, and the signs that follow from theirs alone.

import big { Integer }
import ./product { Product, multiplied }
import ./signs { Signs }
import ./sum { Sum, total }
import ./world { World }

internal data Quantities { declared: Map<Text, Signs> = Map() }

internal spec fn Quantities.allow(self, world: World) -> Bool {
  every name, signs in @declared { signs.allows(world.numerator(name)) }
}

internal fn Quantities.signs(self, name: Str) -> Signs {
  claim every world: World {
    if @allow(world) { result.allows(world.numerator(name)) }
  }

  @declared.get(name) else :unknown
}

// A name that comes twice in a row is a square, which is never negative.
internal fn Quantities.product_signs(self, product: Product) -> Signs {
  claim every world: World {
    if @allow(world) { result.allows(product.value(world)) }
  }

  names = product.names
  var signs = Signs.positive, done = 0
  while done < names.size {
    invariant every world: World {
      if @allow(world) { signs.allows(multiplied(names[..done], world)) }
    }

    if names.get(done + 1) == names[done] {
      signs = signs.times(@signs(names[done]).squared())
      done += 2
    } else {
      signs = signs.times(@signs(names[done]))
      done += 1
    }
  }

  signs
}

internal fn Quantities.term_signs(self, product: Product, count: Integer) -> Signs {
  claim every world: World {
    if @allow(world) { result.allows(count.value() * product.value(world)) }
  }

  @product_signs(product).times(signs_of_number(count))
}

// The signs that a sum may have if its terms can be of any size.
internal fn Quantities.sum_signs(self, sum: Sum) -> Signs {
  claim every world: World {
    if @allow(world) { result.allows(sum.value(world)) }
  }

  claim if sum.is_zero() { result is :zero }

  var signs = Signs.zero
  terms = sum.terms.entry_list()
  for done, term in terms {
    invariant every world: World {
      if @allow(world) { signs.allows(total(terms[..done], world)) }
    }

    signs = signs.plus(@term_signs(term.key, term.value))
  }

  signs
}

// Returns the quantities that leave a product's direction open, once each. Those that are squared
// don't.
internal fn Quantities.two_way_factors(self, product: Product) -> List<Text> {
  if not @product_signs(product).is_two_way() { return [] }

  Set.of(product.names)
    .keys()
    .filter(
      name => @signs(name).is_two_way() and product.names.count(other => other == name) % 2 == 1
    )
}

// Groups a sum's terms by the unknown signs that bear on them. Returns each group as a sum of
// sizes, which is what it comes to if those signs are all positive.
internal fn Quantities.pushes(self, sum: Sum) -> List<Sum> {
  var groups = List<Sum>()
  for _, terms in sum.terms.entry_list().group_by(term => @two_way_factors(term.key)) {
    var group = Sum.zero()
    for term in terms {
      flips = term.key.names.count(name => @signs(name) is :negative | :nonpositive)
      group.add_term(term.key, if flips % 2 == 0 { term.value } else { term.value.neg() })
    }

    groups.push(group)
  }

  groups
}

internal fn Quantities.side_may_be_zero(self, side: Sum) -> Bool {
  side.terms.all((product, _) => @product_signs(product).may_be_zero)
}

internal fn signs_of_number(n: Integer) -> Signs {
  claim result.allows(n.value())

  if n.is_zero() { :zero } else if n.negative { :negative } else { :positive }
}
