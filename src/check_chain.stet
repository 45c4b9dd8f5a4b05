// Checks a chain, without trusting the search that found it.

import ./comparison { Comparison, Relation, is_size }
import ./grounds { Grounds, side_is_a_size }
import ./sum { Sum }
import ./world { World }

// Returns what the comparisons at some positions say of the first and the last side. Returns none
// if they don't meet end to end, or mustn't be relied on.
internal fn ends(grounds: Grounds, positions: [Size]) -> Comparison? {
  claim if result is some(found) {
    every world: World {
      if grounds.allow(world) { found.holds(world, grounds.margin.value()) }
    }
  }

  var found = copy try grounds.comparison(try positions.first())
  for at in positions[1..] {
    found = try joined(grounds, found, try grounds.comparison(at))
  }

  found
}

// Given that u/p is above v/q, and that v/q is above w/r, it returns that u/p is above w/r.
fn joined(grounds: Grounds, first: Comparison, second: Comparison) -> Comparison? {
  claim if result is some(both) {
    every world: World {
      spec margin = grounds.margin.value()
      if grounds.allow(world) and first.holds(world, margin) and second.holds(world, margin) {
        both.holds(world, margin)
      }
    }
  }

  (upper, lower) = (first.sides(), second.sides())
  (p, q, r) = (upper.large.bottom.sum, upper.small.bottom.sum, lower.small.bottom.sum)
  if not (is_above_zero(grounds, p) and is_above_zero(grounds, q) and is_above_zero(grounds, r)) {
    return none
  }

  if not is_size(upper.large.top.sum) or not is_size(lower.small.top.sum) { return none }

  // Each comparison is multiplied by the bottom that it lacks, and the two then meet.
  both = Comparison.of_ratios(upper.large, first.relation.stronger(second.relation), lower.small)
  is_joined = are_equal(both.large, q, first.large, r)
    and are_equal(first.small, r, second.large, p)
    and are_equal(second.small, p, both.small, q)
  if not is_joined { return none }

  prove every world: World {
    spec margin = grounds.margin.value()
    if grounds.allow(world) and first.holds(world, margin) and second.holds(world, margin) {
      both.holds(world, margin)
    }
  } by {
    spec (sizes, margin) = (world.sizes(), grounds.margin.value())
    side_is_a_size(second.small, world)
    scaling(first, r.value(sizes), world, margin)
    scaling(second, p.value(sizes), world, margin)
    scaling(both, q.value(sizes), world, margin)
    chaining(
      first.relation,
      second.relation,
      first.large.value(sizes) * r.value(sizes),
      first.small.value(sizes) * r.value(sizes),
      second.small.value(sizes) * p.value(sizes),
      margin,
    )
  }

  both
}

// Whether one sum times another is a third times a fourth.
fn are_equal(a: Sum, b: Sum, c: Sum, d: Sum) -> Bool {
  claim if result {
    every world: World {
      a.value(world) * b.value(world) == c.value(world) * d.value(world)
    }
  }

  a.times(b).minus(c.times(d)).is_zero()
}

fn is_above_zero(grounds: Grounds, side: Sum) -> Bool {
  claim if result {
    every world: World {
      if grounds.allow(world) { side.value(world.sizes()) > 0 }
    }
  }

  if not is_size(side) { return false }

  for product, count in side.terms {
    if grounds.size_signs(product) is not :positive { continue }

    prove every world: World {
      if grounds.allow(world) { side.value(world.sizes()) > 0 }
    } by {
      side_is_a_size(side, world)
      prove count.value() * product.value(world.sizes()) > 0
    }

    return true
  }

  false
}

proof fn scaling(comparison: Comparison, times: Int, world: World, margin: Int) {
  require times > 0

  spec (large, small) =
    (comparison.large.value(world.sizes()), comparison.small.value(world.sizes()))
  claim comparison.holds(world, margin)
    == comparison.relation.holds(large * times, small * times, margin)
}

proof fn chaining(first: Relation, second: Relation, a: Int, b: Int, c: Int, margin: Int) {
  require first.holds(a, b, margin), second.holds(b, c, margin), c >= 0, margin >= 1

  claim first.stronger(second).holds(a, c, margin)
}
