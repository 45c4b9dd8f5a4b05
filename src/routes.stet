// Follows comparisons end to end, where the small side of one prints as the large side of the next.
//
// Adding up comparisons does that by itself, unless a side divides by a quantity. A comparison is
// then multiplied by its bottoms, and no longer has anything in common with the next.

import ./comparison { Comparison, Relation }
import ./division
import ./fraction { Fraction }
import ./premises { Premises }
import ./sum { Sum }

// The comparisons at some positions, in order, and what they say of the first and the last side.
internal data Route { positions: List<Size>, ends: Comparison }

// `exits` has the position of each comparison in which it's the large side, and the small side.
data Side { is_ratio: Bool, names: Set<Text>, exits: List<(Size, Text)> = [] }

// Here a side isn't a ratio if it only divides by a number.
fn Side.new(fraction: Fraction) -> Side {
  Side {
    is_ratio: fraction.divides_by_quantity(),
    names: Set.of(fraction.top.sum.names() + fraction.bottom.sum.names()),
  }
}

// The sides, by how they print.
internal type Routes { premises: read Premises, sides: Map<Text, Side> = Map() }

// Uses only the comparisons at the positions in `usable`. There are no routes unless one has a side
// that divides by a quantity.
internal fn Routes.new(premises: Premises, usable: [Size]) -> Routes {
  var routes = Routes { premises }
  if not usable.any(at => premises.comparisons[at].divides_by_quantity()) { return routes }

  for at in usable {
    stated = premises.comparisons[at].stated()
    small = "{stated.small}"
    _ = routes.sides.get_or_insert(small, Side(stated.small))
    routes.sides.get_or_insert("{stated.large}", Side(stated.large)).exits.push((at, small))
  }

  routes
}

// Returns the strongest route from one side down to another, if there is one.
internal fn Routes.between(self, large: Fraction, small: Fraction) -> Route? {
  start = "{large}"
  if not @sides.has(start) { return none }

  @route(try @walk(start, is_bridge: false).get("{small}"))
}

// Returns the routes that run only through ratios, between two sides that aren't ratios. With
// these, adding up comparisons can cross any ratio.
internal fn Routes.bridges(self) -> List<Route> {
  var bridges = List<Route>()
  for start, side in @sides {
    if side.is_ratio { continue }

    for end, way in @walk(start, is_bridge: true) {
      if way.positions.size > 1 and end != start and not @sides[end].is_ratio {
        bridges.push(@route(way))
      }
    }
  }

  bridges
}

// Returns the routes that begin or end at a ratio, and whose ends have all of a sum's quantities.
internal fn Routes.about(self, sum: Sum) -> List<Route> {
  var routes = List<Route>()
  if @sides.is_empty() { return routes }

  names = Set.of(sum.names()).keys()
  for start, first in @sides {
    rest = names.filter(name => not first.names.has(name))
    ends = @sides.filter_map((end, last) => {
      is_wanted = (first.is_ratio or last.is_ratio) and rest.all(name => last.names.has(name))
      if is_wanted and end != start { some(end) } else { none }
    })

    if ends.is_empty() { continue }

    ways = @walk(start, is_bridge: false)
    for end in ends { routes.push(@route(ways.get(end) else continue)) }
  }

  routes
}

// Returns what a top has to be multiplied by to be the difference of a route's ends, once they're
// multiplied by their bottoms. That's what cancels when one end is taken from the other.
internal fn Routes.canceled_from(self, top: Sum) -> List<Sum> {
  if @sides.is_empty() or top.is_zero() { return [] }

  // The top may have a number in it that the ends don't.
  plain = division.without_number(top)
  @about(top).filter_map(route => {
    quotient = try division.exactly((copy route.ends.large).minus(route.ends.small), plain)
    if quotient.names().is_empty() { none } else { some(quotient) }
  })
}

// The comparisons that lead down to a side, and how the first side compares with it.
data Way { positions: List<Size> = [], relation: Relation = :same_size }

// Returns the strongest way down to each side that can be reached. It's the shortest of those.
// A bridge goes no further than the first side that isn't a ratio.
fn Routes.walk(self, start: Text, is_bridge: Bool) -> Map<Text, Way> {
  var ways = Map<Text, Way>(), waiting = Deque<(Text, Way)>()
  waiting.push_back((start, Way {}))
  while waiting.pop_front() is some((side, way)) {
    for (at, next) in @sides[side].exits {
      relation = way.relation.stronger(@premises.comparisons[at].relation)
      if ways.get(next)?.relation is some(known) and known.stronger(relation) == known { continue }

      longer = Way { positions: way.positions + [at], relation }
      ways[next] = longer
      if not is_bridge or @sides[next].is_ratio { waiting.push_back((next, longer)) }
    }
  }

  ways
}

fn Routes.route(self, way: Way) -> Route {
  Way { positions, relation } = way
  first = @premises.comparisons[positions[0]].stated()
  last = @premises.comparisons[positions[positions.size - 1]].stated()
  Route { positions, ends: Comparison.of_ratios(first.large, relation, last.small) }
}
