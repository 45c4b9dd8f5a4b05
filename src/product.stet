// A product of named quantities, with no number in front.

import ./world { World }

// The names are sorted, so that `==` finds like terms, and a square has its name twice. The product
// of no names is 1.
internal type Product { internal readonly names: List<Text> }

pub Product is Equal

internal spec fn Product.value(self, world: World) -> Int { multiplied(@names, world) }

internal spec fn multiplied(names: [Text], world: World) -> Int {
  last = names.last() else return 1
  multiplied(names[..names.size - 1], world) * world.value(last)
}

internal fn Product.one() -> Product {
  claim every world: World { result.value(world) == 1 }

  Product { names: [] }
}

internal fn Product.of(name: Str) -> Product {
  claim every world: World { result.value(world) == world.value(name) }

  Product { names: [name] }
}

internal fn Product.times(self, other: Product) -> Product {
  claim every world: World { result.value(world) == @value(world) * other.value(world) }

  var names = copy @names
  for done, name in other.names {
    invariant every world: World {
      multiplied(names, world) == @value(world) * multiplied(other.names[..done], world)
    }

    at = names.partition_point(earlier => earlier <= name)
    prove every world: World {
      multiplied(names[..at] + [name] + names[at..], world)
        == multiplied(names, world) * world.value(name)
    } by {
      inserting_multiplies(names, at, name, world)
    }

    names.insert(at, name)
  }

  Product { names }
}

// Returns what's left when a factor is divided out, or none if it isn't a factor.
internal fn Product.without(self, factor: Product) -> Product? {
  var names = copy @names
  for name in factor.names { _ = names.remove(try names.find(name)) }
  Product { names }
}

// Returns both products with the factors that they share divided out.
internal fn Product.without_common(self, other: Product) -> (Product, Product) {
  var own = List<Text>(), others = copy other.names
  for name in @names {
    if others.find(name) is some(at) { _ = others.remove(at) } else { own.push(name) }
  }

  (Product { names: own }, Product { names: others })
}

proof fn inserting_multiplies(names: [Text], at: Int, name: Text, world: World) {
  require 0 <= at <= names.size

  claim multiplied(names[..at] + [name] + names[at..], world)
    == multiplied(names, world) * world.value(name)
}
