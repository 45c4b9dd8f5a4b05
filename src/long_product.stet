// A product with an exponent on each name. Checking a compound may take exponents that are far too
// large to write out as a Product.

import big { Integer }
import ./product { Product, multiplied }
import ./world { World, most_factors }

data Power { name: Text, exponent: Integer } where not exponent.negative

// The names are sorted and distinct, so that `==` finds equal products. `products` counts those
// that were multiplied, since in a claim each one's value has its own multiplier.
internal type LongProduct { powers: List<Power> = [], products: Integer = Integer.from_int(0) }
  claim degree(@powers) <= most_factors * @products.value()

internal spec fn LongProduct.value(self, world: World) -> Int {
  raised(@powers, world)
    * world.denominator.power(most_factors * @products.value() - degree(@powers))
}

spec fn raised(powers: [Power], world: World) -> Int {
  last = powers.last() else return 1
  raised(powers[..powers.size - 1], world) * world.numerator(last.name).power(last.exponent.value())
}

spec fn degree(powers: [Power]) -> Int { powers.sum(power => power.exponent.value()) }

internal fn LongProduct.one() -> LongProduct {
  claim every world: World { result.value(world) == 1 }

  LongProduct {}
}

internal fn LongProduct.multiply(edit self, product: Product, exponent: Integer) {
  require not exponent.negative
  claim every world: World {
    @value(world) == (old self).value(world) * product.value(world).power(exponent.value())
  }

  spec unused = most_factors * @products.value() - degree(@powers)
  multiply_names(edit @powers, product.names, exponent)
  @products = @products.add(exponent)

  prove every world: World {
    @value(world) == (old self).value(world) * product.value(world).power(exponent.value())
  } by {
    scale_raised(world, unused, product.names.size, exponent.value())
    power_of_product(
      multiplied(product.names, world),
      world.scale(product.names.size),
      exponent.value(),
    )
  }
}

fn multiply_names(edit powers: List<Power>, names: [Text], exponent: Integer) {
  require not exponent.negative
  claim degree(powers) == degree(old powers) + names.size * exponent.value()
  claim every world: World {
    raised(powers, world)
      == raised(old powers, world) * multiplied(names, world).power(exponent.value())
  }

  prove Int(1).power(exponent.value()) == 1 by { one_stays_one(exponent.value()) }
  for done, name in names {
    prove every world: World {
      multiplied(names[..done + 1], world).power(exponent.value())
        == multiplied(names[..done], world).power(exponent.value())
          * world.numerator(name).power(exponent.value())
    } by {
      power_of_product(multiplied(names[..done], world), world.numerator(name), exponent.value())
    }

    multiply_name(edit powers, name, exponent)
  }
}

fn multiply_name(edit powers: List<Power>, name: Text, exponent: Integer) {
  require not exponent.negative
  claim degree(powers) == degree(old powers) + exponent.value()
  claim every world: World {
    raised(powers, world)
      == raised(old powers, world) * world.numerator(name).power(exponent.value())
  }

  at = powers.partition_point(power => power.name < name)
  var power = Power { name, exponent }
  if at < powers.size and powers[at].name == name {
    earlier = powers.remove(at)
    power = Power { name, exponent: exponent.add(earlier.exponent) }
    prove every world: World {
      raised(powers, world) * world.numerator(name).power(power.exponent.value())
        == raised(old powers, world) * world.numerator(name).power(exponent.value())
    } by {
      inserting_multiplies(powers, at, earlier, world)
      power_of_sum(world.numerator(name), exponent.value(), earlier.exponent.value())
    }
  }

  prove every world: World {
    raised(powers[..at] + [power] + powers[at..], world)
      == raised(powers, world) * world.numerator(name).power(power.exponent.value())
  } by {
    inserting_multiplies(powers, at, power, world)
  }

  powers.insert(at, power)
}

proof fn scale_raised(world: World, unused: Int, factors: Int, n: Int) {
  require unused >= 0, 0 <= factors <= most_factors, n >= 0

  claim world.denominator.power(unused + (most_factors - factors) * n)
    == world.denominator.power(unused) * world.scale(factors).power(n)

  power_of_sum(world.denominator, unused, (most_factors - factors) * n)
  power_of_power(world.denominator, most_factors - factors, n)
}

internal proof fn one_stays_one(n: Int) { claim Int(1).power(n) == 1 }

proof fn inserting_multiplies(powers: [Power], at: Int, power: Power, world: World) {
  require 0 <= at <= powers.size

  claim raised(powers[..at] + [power] + powers[at..], world)
    == raised(powers, world) * world.numerator(power.name).power(power.exponent.value())
}
