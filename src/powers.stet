// A product with an exponent on each name. Checking a chain may take exponents that are far too
// large to write out as a Product.

import big { Integer }
import ./product { Product, multiplied }
import ./world { World }

data Power { name: Text, exponent: Integer } where not exponent.negative

// The names are sorted and distinct, so that `==` finds equal products.
internal type Powers { powers: List<Power> = [] }

internal spec fn Powers.value(self, world: World) -> Int { raised(@powers, world) }

spec fn raised(powers: [Power], world: World) -> Int {
  last = powers.last() else return 1
  raised(powers[..powers.size - 1], world) * world.value(last.name).power(last.exponent.value())
}

internal fn Powers.one() -> Powers {
  claim every world: World { result.value(world) == 1 }

  Powers {}
}

internal fn Powers.multiply(edit self, product: Product, exponent: Integer) {
  require not exponent.negative
  claim every world: World {
    @value(world) == (old self).value(world) * product.value(world).power(exponent.value())
  }

  prove Int(1).power(exponent.value()) == 1 by { one_stays_one(exponent.value()) }
  for done, name in product.names {
    invariant every world: World {
      @value(world)
        == (old self).value(world)
          * multiplied(product.names[..done], world).power(exponent.value())
    }

    prove every world: World {
      multiplied(product.names[..done + 1], world).power(exponent.value())
        == multiplied(product.names[..done], world).power(exponent.value())
          * world.value(name).power(exponent.value())
    } by {
      power_of_product(
        multiplied(product.names[..done], world),
        world.value(name),
        exponent.value(),
      )
    }

    @multiply_name(name, exponent)
  }
}

fn Powers.multiply_name(edit self, name: Text, exponent: Integer) {
  require not exponent.negative
  claim every world: World {
    @value(world) == (old self).value(world) * world.value(name).power(exponent.value())
  }

  at = @powers.partition_point(power => power.name < name)
  var power = Power { name, exponent }
  if at < @powers.size and @powers[at].name == name {
    earlier = @powers.remove(at)
    power = Power { name, exponent: exponent.add(earlier.exponent) }
    prove every world: World {
      @value(world) * world.value(name).power(power.exponent.value())
        == (old self).value(world) * world.value(name).power(exponent.value())
    } by {
      inserting_multiplies(@powers, at, earlier, world)
      power_of_sum(world.value(name), exponent.value(), earlier.exponent.value())
    }
  }

  prove every world: World {
    raised(@powers[..at] + [power] + @powers[at..], world)
      == @value(world) * world.value(name).power(power.exponent.value())
  } by {
    inserting_multiplies(@powers, at, power, world)
  }

  @powers.insert(at, power)
}

proof fn one_stays_one(n: Int) { claim Int(1).power(n) == 1 }

proof fn inserting_multiplies(powers: [Power], at: Int, power: Power, world: World) {
  require 0 <= at <= powers.size

  claim raised(powers[..at] + [power] + powers[at..], world)
    == raised(powers, world) * world.value(power.name).power(power.exponent.value())
}
