// Checks a route, without trusting the search that found it.

import ./comparison { Comparison, is_size }
import ./grounds { Grounds, side_is_a_size }
import ./sum { Sum }
import ./world { World }

// Returns what the comparisons at some positions say of the first and the last side. Returns none
// if they don't meet end to end, or mustn't be relied on.
internal fn ends(grounds: Grounds, positions: [Size]) -> Comparison? {
  claim if result is some(found) {
    every world: World {
      if grounds.allow(world) { found.holds(world, grounds.margin.value()) }
    }
  }

  var found = copy try grounds.comparison(try positions.first())
  for at in positions[1..] {
    invariant every world: World {
      if grounds.allow(world) { found.holds(world, grounds.margin.value()) }
    }

    found = try joined(grounds, found, try grounds.comparison(at))
  }

  found
}

// Given that u/p is above v/q, and that v/q is above w/r, it returns that u/p is above w/r.
fn joined(grounds: Grounds, first: Comparison, second: Comparison) -> Comparison? {
  claim if result is some(both) {
    every world: World {
      spec margin = grounds.margin.value()
      if grounds.allow(world) and first.holds(world, margin) and second.holds(world, margin) {
        both.holds(world, margin)
      }
    }
  }

  (upper, lower) = (first.stated(), second.stated())
  (p, q, r) = (upper.large.bottom.sum, upper.small.bottom.sum, lower.small.bottom.sum)
  if not (is_above_zero(grounds, p) and is_above_zero(grounds, q) and is_above_zero(grounds, r)) {
    return none
  }

  if not is_size(upper.large.top.sum) or not is_size(lower.small.top.sum) { return none }

  // Each comparison is multiplied by the bottom that it lacks, and the two then meet.
  both = Comparison.of_ratios(upper.large, first.relation.stronger(second.relation), lower.small)
  is_joined = are_equal(both.large, q, first.large, r)
    and are_equal(first.small, r, second.large, p)
    and are_equal(second.small, p, both.small, q)
  if is_joined { both } else { none }
}

// Whether one sum times another is a third times a fourth.
fn are_equal(a: Sum, b: Sum, c: Sum, d: Sum) -> Bool {
  claim if result {
    every world: World {
      a.value(world) * b.value(world) == c.value(world) * d.value(world)
    }
  }

  a.times(b).minus(c.times(d)).is_zero()
}

fn is_above_zero(grounds: Grounds, side: Sum) -> Bool {
  claim if result {
    every world: World {
      if grounds.allow(world) { side.value(world.sizes()) > 0 }
    }
  }

  is_size(side) and side.terms.any((product, _) => grounds.size_signs(product) is :positive)
}
