// Raises a fraction to a power for `^`, and keeps only the last product.

import ./fraction { Fraction }
import ./value { Value, multiplying_alike, sign_of_product }
import ./world { World }

// The outcome's sign follows from the base's, without multiplying it out again.
internal type Raised {
  internal readonly base: Fraction,
  internal readonly count: Int,
  internal readonly outcome: Fraction,
}
  claim every world: World {
    goes_as_power(@outcome.value(world), @base.value(world), @count)
  }

pub Raised is Equal

internal spec fn goes_as_power(outcome: Value, base: Value, count: Int) -> Bool {
  sign = base.signed().sign()
  not base.exists()
    or (outcome.exists()
      and outcome.signed().sign() == if count % 2 == 0 { sign.abs() } else { sign })
}

// It multiplies from left to right, as a formula does, so that just as much is known of the result.
internal fn Raised.new(base: Fraction, count: Int) -> Raised {
  require count > 0
  claim every world: World, exact: Value {
    if base.value(world).can_replace(exact) {
      result.outcome.value(world).can_replace(exact.power(count))
    }
  }

  var product = copy base
  for done in 1..count {
    invariant every world: World { goes_as_power(product.value(world), base.value(world), done) }
    invariant every world: World, exact: Value {
      if base.value(world).can_replace(exact) {
        product.value(world).can_replace(exact.power(done))
      }
    }

    next = product.times(base)
    prove every world: World {
      if base.value(world).exists() {
        goes_as_power(next.value(world), base.value(world), done + 1)
      }
    } by {
      sign_of_product(next.value(world), product.value(world), base.value(world))
    }

    prove every world: World, exact: Value {
      if base.value(world).can_replace(exact) {
        next.value(world).can_replace(exact.power(done + 1))
      }
    } by {
      multiplying_alike(
        next.value(world),
        product.value(world),
        base.value(world),
        exact.power(done),
        exact,
      )
    }

    product = next
  }

  Raised { base, count, outcome: product }
}
