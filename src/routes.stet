// Follows comparisons end to end, where the small side of one prints as the large side of the next.
//
// Adding up comparisons does that by itself, unless a side divides by a quantity. A comparison is
// then multiplied by its bottoms, and no longer has anything in common with the next.

import ./comparison { Comparison, Relation }
import ./fraction { Fraction }
import ./premises { Premises }

// The comparisons at some positions, in order, and what they say of the first and the last side.
internal data Route { positions: List<Size>, ends: Comparison }

// `exits` has the position of each comparison in which it's the large side, and the small side.
data Side { fraction: Fraction, exits: List<(Size, Text)> = [] }

// The sides, by how they print.
internal type Routes { premises: read Premises, sides: Map<Text, Side> = Map() }

// Uses only the comparisons at the positions in `usable`. There are no routes unless one has a side
// that divides by a quantity.
internal fn Routes.new(premises: Premises, usable: [Size]) -> Routes {
  var routes = Routes { premises }
  if not usable.any(at => premises.comparisons[at].divides_by_quantity()) { return routes }

  for at in usable {
    stated = premises.comparisons[at].stated()
    small = "{stated.small}"
    _ = routes.sides.get_or_insert(small, Side { fraction: stated.small })
    routes.sides.get_or_insert("{stated.large}", Side { fraction: stated.large })
      .exits
      .push((at, small))
  }

  routes
}

// Returns the strongest route from one side down to another, if there is one.
internal fn Routes.between(self, large: Fraction, small: Fraction) -> Route? {
  start = "{large}"
  if not @sides.has(start) { return none }

  @route(try @walk(start).get("{small}"))
}

// The comparisons that lead down to a side, and how the first side compares with it.
data Way { positions: List<Size> = [], relation: Relation = :same_size }

// Returns the strongest way down to each side that can be reached. It's the shortest of those.
fn Routes.walk(self, start: Text) -> Map<Text, Way> {
  var ways = Map<Text, Way>(), waiting = Deque<(Text, Way)>()
  waiting.push_back((start, Way {}))
  while waiting.pop_front() is some((side, way)) {
    for (at, next) in @sides[side].exits {
      relation = way.relation.stronger(@premises.comparisons[at].relation)
      if ways.get(next)?.relation is some(known) and known.stronger(relation) == known { continue }

      longer = Way { positions: way.positions + [at], relation }
      ways[next] = longer
      waiting.push_back((next, longer))
    }
  }

  ways
}

fn Routes.route(self, way: Way) -> Route {
  Way { positions, relation } = way
  first = @premises.comparisons[positions[0]].stated()
  last = @premises.comparisons[positions[positions.size - 1]].stated()
  Route { positions, ends: Comparison.of_ratios(first.large, relation, last.small) }
}
