// A fraction that has a value, together with what's known of its sign.

import ./fraction { Fraction }
import ./premises { Premises }
import ./raising { Raised }
import ./refusal { Refusal }
import ./value { no_difference, sign_of_product, sign_of_sum }
import ./verdict { Reliance, Verdict }
import ./world { World }

internal data Entry { fraction: Fraction, verdict: Verdict }

internal spec fn Entry.holds(self, premises: Premises, world: World) -> Bool {
  opaque

  @fraction.value(world).exists()
    and @verdict.allows(premises, world, @fraction.value(world).signed())
}

internal spec fn all_hold(entries: [Entry], premises: Premises, world: World) -> Bool {
  every entry in entries { entry.holds(premises, world) }
}

internal fn Entry.plus(take self, other: Entry) -> Entry {
  claim every premises: Premises, world: World {
    if (old self).holds(premises, world) and other.holds(premises, world) {
      result.holds(premises, world)
    }
  }

  spec before = self
  sum = Entry { verdict: @verdict.plus(other.verdict), fraction: @fraction.plus(other.fraction) }
  prove every premises: Premises, world: World {
    if before.holds(premises, world) and other.holds(premises, world) { sum.holds(premises, world) }
  } by {
    sign_of_sum(
      sum.fraction.value(world),
      before.fraction.value(world),
      other.fraction.value(world),
    )
  }

  sum
}

internal fn Entry.negated(self) -> Entry {
  claim every premises: Premises, world: World {
    if @holds(premises, world) { result.holds(premises, world) }
  }

  Entry {
    fraction: @fraction.negated(),
    verdict: Verdict { ..@verdict, signs: @verdict.signs.negated() },
  }
}

internal fn Entry.times(self, other: Entry) -> Entry {
  claim every premises: Premises, world: World {
    if @holds(premises, world) and other.holds(premises, world) { result.holds(premises, world) }
  }

  product = Entry {
    fraction: @fraction.times(other.fraction),
    verdict: @verdict.times(other.verdict),
  }

  prove every premises: Premises, world: World {
    if @holds(premises, world) and other.holds(premises, world) { product.holds(premises, world) }
  } by {
    spec (a, b) = (@fraction.value(world), other.fraction.value(world))
    sign_of_product(product.fraction.value(world), a, b)
    prove product.verdict.allows(premises, world, a.signed() * b.signed())
  }

  product
}

// The entry has to be that of the power's base.
internal fn Entry.raised(self, power: Raised) -> Entry {
  claim every premises: Premises, world: World {
    if @holds(premises, world) and @fraction.value(world) == power.base.value(world) {
      result.holds(premises, world)
    }
  }

  signs = if power.count % 2 == 0 { @verdict.signs.times(@verdict.signs) } else { @verdict.signs }
  Entry { fraction: power.outcome, verdict: Verdict { ..@verdict, signs } }
}

internal fn Entry.over(self, other: Entry) -> Entry {
  claim every premises: Premises, world: World {
    if @holds(premises, world)
        and other.holds(premises, world)
        and other.fraction.top.value(world) != 0 {
      result.holds(premises, world)
    }
  }

  quotient = Entry {
    fraction: @fraction.over(other.fraction),
    verdict: @verdict.times(other.verdict),
  }

  prove every premises: Premises, world: World {
    if @holds(premises, world)
        and other.holds(premises, world)
        and other.fraction.top.value(world) != 0 {
      quotient.holds(premises, world)
    }
  } by {
    spec (a, b) = (@fraction.value(world), other.fraction.value(world))
    sign_of_product(quotient.fraction.value(world), a, b.inverted())
    prove b.inverted().signed() == b.signed()
    prove quotient.verdict.allows(premises, world, a.signed() * b.signed())
  }

  quotient
}

// Adds what was found by working out the same thing another way.
internal fn Entry.with_second(take self, other: Entry, given: Reliance) -> Entry fails Refusal {
  claim if succeeds {
    every premises: Premises, world: World {
      if (old self).holds(premises, world) and other.holds(premises, world) {
        result.holds(premises, world)
      }
    }
  }

  difference = (copy @fraction).minus(other.fraction)
  if not difference.top.is_zero() { panic("a sum came to two different things") }

  prove every premises: Premises, world: World {
    if @holds(premises, world) and other.holds(premises, world) {
      other.verdict.allows(premises, world, @fraction.value(world).signed())
    }
  } by {
    no_difference(difference.value(world), @fraction.value(world), other.fraction.value(world))
  }

  Entry { verdict: @verdict.with_second(other.verdict, given), fraction: @fraction }
}

internal fn total(parts: [Entry]) -> Entry {
  claim every premises: Premises, world: World {
    if all_hold(parts, premises, world) { result.holds(premises, world) }
  }

  var sum = copy parts[0]
  for at in 1..parts.size { sum = sum.plus(parts[at]) }

  sum
}
