// A product of named quantities, with no number in front.

import ./world { World, scale_clears, scales_multiply }

// The names are sorted, so that `==` finds like terms, and a square has its name twice. The product
// of no names is 1.
internal type Product { internal readonly names: List<Text> }

pub Product is Equal

internal spec fn Product.value(self, world: World) -> Int {
  multiplied(@names, world) * world.scale(@names.size)
}

// The product of the names' numerators.
internal spec fn multiplied(names: [Text], world: World) -> Int {
  last = names.last() else return 1
  multiplied(names[..names.size - 1], world) * world.numerator(last)
}

internal fn Product.one() -> Product {
  claim every world: World { result.value(world) == world.one() }

  Product { names: [] }
}

internal fn Product.of(name: Str) -> Product {
  claim every world: World {
    result.value(world) == world.numerator(name) * world.scale(1)
  }

  Product { names: [name] }
}

internal fn Product.times(self, other: Product) -> Product {
  claim every world: World {
    result.value(world) * world.one() == @value(world) * other.value(world)
  }

  var names = copy @names
  for done, name in other.names {
    invariant every world: World {
      multiplied(names, world) == multiplied(@names, world) * multiplied(other.names[..done], world)
    }

    at = names.partition_point(earlier => earlier <= name)
    prove every world: World {
      multiplied(names[..at] + [name] + names[at..], world)
        == multiplied(names, world) * world.numerator(name)
    } by {
      inserting_multiplies(names, at, name, world)
    }

    names.insert(at, name)
  }

  prove every world: World {
    world.scale(@names.size) * world.scale(other.names.size)
      == world.scale(names.size) * world.one()
  } by {
    scales_multiply(world, @names.size, other.names.size)
  }

  Product { names }
}

internal fn Product.power(name: Str, degree: Size) -> Product {
  Product { names: List.filled(degree, "{name}") }
}

// How many times a name is a factor.
internal fn Product.degree(self, name: Str) -> Size {
  @names.partition_point(own => own <= name) - @names.partition_point(own => own < name)
}

// Returns what's left when a factor is divided out, or none if it isn't a factor.
internal fn Product.without(self, factor: Product) -> Product? {
  var names = copy @names
  for name in factor.names { _ = names.remove(try names.find(name)) }
  Product { names }
}

// Returns the product of those of its factors that are wanted.
internal fn Product.only(self, is_wanted: fn(Text) -> Bool) -> Product {
  Product { names: @names.filter(is_wanted) }
}

// Returns both products with the factors that they share divided out.
internal fn Product.without_common(self, other: Product) -> (Product, Product) {
  var own = List<Text>(), others = copy other.names
  for name in @names {
    if others.find(name) is some(at) { _ = others.remove(at) } else { own.push(name) }
  }

  (Product { names: own }, Product { names: others })
}

// A product's value over `world.one()` is the product of its factors' fractions.
pub proof fn value_is_the_fraction(product: Product, world: World) {
  claim product.value(world) * world.denominator.power(product.names.size)
    == multiplied(product.names, world) * world.one()

  scale_clears(world, product.names.size)
}

proof fn inserting_multiplies(names: [Text], at: Int, name: Text, world: World) {
  require 0 <= at <= names.size

  claim multiplied(names[..at] + [name] + names[at..], world)
    == multiplied(names, world) * world.numerator(name)
}
