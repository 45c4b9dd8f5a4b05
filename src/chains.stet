// Follows comparisons end to end, where the small side of one prints as the large side of the next.
//
// Adding up comparisons does that by itself, unless a side divides by a quantity. A comparison is
// then multiplied by its bottoms, and no longer has anything in common with the next.

import ./comparison { Comparison, Relation }
import ./division
import ./fraction { Fraction }
import ./premises { Premises }
import ./product { Product }
import ./sum { Sum }

// The comparisons at some positions, in order, and what they say of the first and the last side.
internal data Chain { positions: List<Size>, ends: Comparison }

// A side that a chain may run through. `exits` has the position of each comparison in which it's
// the large side, and the small side.
data Node { is_ratio: Bool, names: Set<Text>, exits: List<(Size, Text)> = [] }

// Here a side isn't a ratio if it only divides by a number.
fn Node.new(fraction: Fraction) -> Node {
  Node {
    is_ratio: fraction.divides_by_quantity(),
    names: Set.of(fraction.top.sum.names() + fraction.bottom.sum.names()),
  }
}

// The sides, by how they print.
internal type Chains { premises: read Premises, nodes: Map<Text, Node> = Map() }

// Uses only the comparisons at the positions in `usable`. There are no chains unless one has a side
// that divides by a quantity.
internal fn Chains.new(premises: Premises, usable: [Size]) -> Chains {
  var chains = Chains { premises }
  if not usable.any(at => premises.comparisons[at].divides_by_quantity()) { return chains }

  for at in usable {
    sides = premises.comparisons[at].sides()
    small = "{sides.small}"
    _ = chains.nodes.get_or_insert(small, Node(sides.small))
    chains.nodes.get_or_insert("{sides.large}", Node(sides.large)).exits.push((at, small))
  }

  chains
}

// Returns the strongest chain from one side down to another, if there is one.
internal fn Chains.between(self, large: Fraction, small: Fraction) -> Chain? {
  start = "{large}"
  if not @nodes.has(start) { return none }

  @chain(try @walk(start, is_bridge: false).get("{small}"))
}

// Returns the chains that run only through ratios, between two sides that aren't ratios. With
// these, adding up comparisons can cross any ratio.
internal fn Chains.bridges(self) -> List<Chain> {
  var bridges = List<Chain>()
  for start, node in @nodes {
    if node.is_ratio { continue }

    for end, way in @walk(start, is_bridge: true) {
      if way.positions.size > 1 and end != start and not @nodes[end].is_ratio {
        bridges.push(@chain(way))
      }
    }
  }

  bridges
}

// Returns the chains that begin or end at a ratio, and whose ends have all of a sum's quantities.
internal fn Chains.about(self, sum: Sum) -> List<Chain> {
  var chains = List<Chain>()
  if @nodes.is_empty() { return chains }

  names = Set.of(sum.names()).keys()
  for start, first in @nodes {
    rest = names.filter(name => not first.names.has(name))
    ends = @nodes.filter_map((end, last) => {
      is_wanted = (first.is_ratio or last.is_ratio) and rest.all(name => last.names.has(name))
      if is_wanted and end != start { some(end) } else { none }
    })

    if ends.is_empty() { continue }

    ways = @walk(start, is_bridge: false)
    for end in ends { chains.push(@chain(ways.get(end) else continue)) }
  }

  chains
}

// Returns what a top has to be multiplied by to be the difference of a chain's ends, once they're
// multiplied by their bottoms. That's what cancels when one end is taken from the other.
internal fn Chains.canceled_from(self, top: Sum) -> List<Sum> {
  if @nodes.is_empty() or top.is_zero() { return [] }

  // The top may have a number in it that the ends don't.
  bare = division.by_term(top, Product.one(), division.common_number(top))
  @about(top).filter_map(chain => {
    quotient = try division.exactly(chain.ends.difference(), bare)
    if quotient.names().is_empty() { none } else { some(quotient) }
  })
}

// The comparisons that lead down to a side, and how the first side compares with it.
data Way { positions: List<Size> = [], relation: Relation = :same_size }

// Returns the strongest way down to each side that can be reached. It's the shortest of those.
// A bridge goes no further than the first side that isn't a ratio.
fn Chains.walk(self, start: Text, is_bridge: Bool) -> Map<Text, Way> {
  var ways = Map<Text, Way>(), waiting = Deque<(Text, Way)>()
  waiting.push_back((start, Way {}))
  while waiting.pop_front() is some((side, way)) {
    for (at, next) in @nodes[side].exits {
      relation = way.relation.stronger(@premises.comparisons[at].relation)
      if ways.get(next)?.relation is some(known) and known.stronger(relation) == known { continue }

      longer = Way { positions: way.positions + [at], relation }
      ways[next] = longer
      if not is_bridge or @nodes[next].is_ratio { waiting.push_back((next, longer)) }
    }
  }

  ways
}

fn Chains.chain(self, way: Way) -> Chain {
  Way { positions, relation } = way
  first = @premises.comparisons[positions[0]].sides()
  last = @premises.comparisons[positions[positions.size - 1]].sides()
  Chain { positions, ends: Comparison.of_ratios(first.large, relation, last.small) }
}
