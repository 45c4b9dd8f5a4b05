// Multiplies comparisons together with their numbers, where plain chains leave the numbers out.
//
// It looks for a circle, in which all the quantities divide out and what's left is false. Only the
// quantities' exponents have to cancel, so the numbers just decide which way the solver goes.

import big { Integer }
import ./balance
import ./chains { Step, log_ratio }
import ./comparison { Relation }
import ./premises { Premises }
import ./ratio { Ratio }
import ./sum { Sum, Term }

// A comparison of a large side that's one term with one term from its small side.
data Edge { step: Step, large: Term, relation: Relation, small: Term }

// Returns the positions of comparisons that multiply into a circle, if any do.
internal fn circle(premises: Premises) -> List<Size>? {
  usable = premises.positions()
    .filter(at => premises.nonzero_large_side(premises.comparisons[at]) is not none)
  edges = edges_of(premises, usable)
  exponents = try exponents_of_circle(edges)
  exponents.keys().sorted().map(at => edges[at].step.comparison)
}

fn edges_of(premises: Premises, usable: [Size]) -> List<Edge> {
  var edges = List<Edge>()
  for at in usable {
    comparison = premises.comparisons[at]
    large = comparison.large.only_term() else continue
    for small in comparison.small.terms.entry_list() {
      step = Step { comparison: at, small: small.key }
      edges.push(Edge { step, large, relation: comparison.relation, small })
    }
  }

  edges
}

// Returns the exponent of each edge in a circle, by its position. No large side may be zero.
fn exponents_of_circle(edges: [Edge]) -> Map<Int, Integer>? {
  ratios = edges.map(edge => log_ratio(edge.large.key, edge.small.key))
  balance.gainful(ratios, exponents => is_false(edges, exponents))
}

// Whether the product of some edges is false, given that their quantities divide out. Negligibility
// outweighs any numbers, and being strictly larger only settles a tie.
fn is_false(edges: [Edge], exponents: Map<Int, Integer>) -> Bool? {
  var dwarfing = Integer.from_int(0), strict = Integer.from_int(0), shortfall = Ratio.one()
  for at, exponent in exponents {
    edge = edges[at]
    if edge.relation is :dwarfs { dwarfing = dwarfing.add(exponent) }
    if edge.relation is :larger { strict = strict.add(exponent) }
    shortfall.multiply(edge.small.value, exponent)
    shortfall.multiply(edge.large.value, exponent.neg())
  }

  if not dwarfing.is_zero() { return dwarfing.sign() > 0 }

  order = try shortfall.against_one()
  order > 0 or (order == 0 and strict.sign() > 0)
}
