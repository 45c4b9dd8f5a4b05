// The signs that something may have, with the negligibility that it takes to say so.

import big { Integer }
import ./comparison { Comparison }
import ./grounds { Grounds, side_is_a_size }
import ./inquiry
import ./polynomial { Polynomial }
import ./premises { Premises }
import ./refusal { Refusal }
import ./signs { Signs }
import ./world { World }

// The positions of some declarations of negligibility, and a ratio that's enough for each.
internal data Reliance { positions: List<Size> = [], margin: Integer = Integer.from_int(1) }
  where margin.sign() > 0

// Whether values meet these negligibilities, and all the facts that aren't of negligibility.
internal spec fn Reliance.is_met(self, premises: Premises, world: World) -> Bool {
  opaque

  Grounds { premises, relied_on: @positions, margin: @margin }.allow(world)
}

internal fn Reliance.joined(take self, other: Reliance) -> Reliance {
  claim if (old self).positions.is_empty() and other.positions.is_empty() {
    result.positions.is_empty()
  }

  claim every premises: Premises, world: World {
    if result.is_met(premises, world) {
      (old self).is_met(premises, world) and other.is_met(premises, world)
    }
  }

  spec before = self
  both = Reliance {
    positions: @positions + other.positions.filter(at => not @positions.has(at)),
    margin: if other.margin.compare(@margin) > 0 { other.margin } else { @margin },
  }

  prove every premises: Premises, world: World {
    if both.is_met(premises, world) {
      before.is_met(premises, world) and other.is_met(premises, world)
    }
  } by {
    // Each of the two asks for no more than both do.
    less_is_met(before, both, premises, world)
    less_is_met(other, both, premises, world)
  }

  both
}

proof fn less_is_met(less: Reliance, more: Reliance, premises: Premises, world: World) {
  require more.is_met(premises, world), less.margin.value() <= more.margin.value()
  require every at in less.positions { more.positions.has(at) }

  claim less.is_met(premises, world)

  prove every comparison in premises.comparisons {
    if comparison.holds(world, more.margin.value()) { comparison.holds(world, less.margin.value()) }
  } by {
    side_is_a_size(comparison.small, world)
  }
}

internal fn Reliance.count_beyond(self, given: Reliance) -> Size {
  @positions.count(at => not given.positions.has(at))
}

// Returns the negligibilities in the order that they were declared.
internal fn Reliance.listed(self, premises: Premises) -> List<Comparison> {
  claim every relied in result {
    relied.relation is :dwarfs and premises.comparisons.has(relied)
  }

  claim if @positions.is_empty() { result.is_empty() }

  premises.positions()
    .filter(at => @positions.has(at) and premises.comparisons[at].relation is :dwarfs)
    .map(at => premises.comparisons[at])
}

internal data Verdict { signs: Signs, reliance: Reliance = Reliance {} }

internal spec fn Verdict.allows(self, premises: Premises, world: World, value: Int) -> Bool {
  not @reliance.is_met(premises, world) or @signs.allows(value)
}

internal fn of(premises: Premises, polynomial: Polynomial) -> Verdict fails Refusal {
  claim if succeeds {
    every world: World { result.allows(premises, world, polynomial.value(world)) }
  }

  claim if polynomial.is_zero() {
    succeeds and result.signs is :zero and result.reliance.positions.is_empty()
  }

  evidence = inquiry.gather(premises, polynomial)
  grounds = evidence.grounds(premises)
  Verdict {
    signs: evidence.signs(grounds, polynomial.sum) else fail :contradictory,
    reliance: Reliance { positions: grounds.relied_on, margin: grounds.margin },
  }
}

// For a bottom, once the divisors are known not to be zero.
internal fn of_nonzero(premises: Premises, polynomial: Polynomial) -> Verdict fails Refusal {
  claim if succeeds {
    every world: World {
      if polynomial.value(world) != 0 { result.allows(premises, world, polynomial.value(world)) }
    }
  }

  found = of(premises, polynomial)
  Verdict { ..found, signs: found.signs.intersection(:nonzero) else fail :contradictory }
}

// Goes by the sign of a multiple. Returns none if the multiplier may be zero.
internal fn by_way_of(
  premises: Premises,
  polynomial: Polynomial,
  multiplier: Polynomial,
) -> Verdict? fails Refusal {
  claim if succeeds and result is some(found) {
    every world: World { found.allows(premises, world, polynomial.value(world)) }
  }

  of_multiplier = of(premises, multiplier)
  if of_multiplier.signs.may_be_zero { return none }

  multiple = Polynomial { sum: polynomial.sum.times(multiplier.sum) }
  of_multiple = of(premises, multiple)
  resting_on(
    of_multiple.signs.times(of_multiplier.signs),
    of_multiple.reliance,
    of_multiplier.reliance,
  )
}

// Zero times anything is zero, whatever it takes to find the other sign.
internal fn Verdict.times(self, other: Verdict) -> Verdict {
  claim every premises: Premises, world: World, x: Int, y: Int {
    if @allows(premises, world, x) and other.allows(premises, world, y) {
      result.allows(premises, world, x * y)
    }
  }

  if @signs is :zero { return self }
  if other.signs is :zero { return other }

  resting_on(@signs.times(other.signs), @reliance, other.reliance)
}

internal fn Verdict.plus(self, other: Verdict) -> Verdict {
  claim every premises: Premises, world: World, x: Int, y: Int {
    if @allows(premises, world, x) and other.allows(premises, world, y) {
      result.allows(premises, world, x + y)
    }
  }

  resting_on(@signs.plus(other.signs), @reliance, other.reliance)
}

// Combines two verdicts on the same thing. If either says it all, it's the one that adds less to
// what's `given` anyway.
internal fn Verdict.with_second(self, other: Verdict, given: Reliance) -> Verdict fails Refusal {
  claim if succeeds {
    every premises: Premises, world: World, x: Int {
      if @allows(premises, world, x) and other.allows(premises, world, x) {
        result.allows(premises, world, x)
      }
    }
  }

  signs = @signs.intersection(other.signs) else fail :contradictory
  is_lighter = other.reliance.count_beyond(given) < @reliance.count_beyond(given)
  if signs == other.signs and (signs != @signs or is_lighter) { return other }
  if signs == @signs { return self }

  resting_on(signs, @reliance, other.reliance)
}

fn resting_on(signs: Signs, first: Reliance, second: Reliance) -> Verdict {
  if signs is :unknown {
    Verdict { signs }
  } else {
    Verdict { signs, reliance: (copy first).joined(second) }
  }
}
