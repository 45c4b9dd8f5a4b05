// Gathers the reasons that may help to show that a goal isn't negative.
//
// A comparison that isn't plain is used whole, as a multiple, and so is a chain. Compounds then
// link the products that have to be large to those that have to be small.

import big { Integer }
import ./argument { Reason }
import ./chains { Chain, Chains }
import ./comparison { Comparison }
import ./compounds { Compounds }
import ./premises { Premises }
import ./product { Product }
import ./sum { Sum, once }
import ./survey { Survey }

// Its methods have to be given a survey of the same comparisons.
internal type Gatherer { internal compounds: Compounds, chains: Chains, bridges: List<Chain> }

internal fn Gatherer.new(premises: Premises, usable: [Size]) -> Gatherer {
  chains = Chains(premises, usable.filter(at => has_nonzero_bottoms(premises, at)))
  Gatherer { compounds: Compounds(premises, usable), bridges: chains.bridges(), chains }
}

// Whether the declared signs show that, so that a chain needn't cite anything else.
fn has_nonzero_bottoms(premises: Premises, at: Size) -> Bool {
  ratios = premises.comparisons[at].ratios else return true
  not premises.quantities.side_may_be_zero(ratios.large.bottom.sum)
    and not premises.quantities.side_may_be_zero(ratios.small.bottom.sum)
}

// Returns the comparisons and the chains that are to be used whole, each times a product.
internal fn Gatherer.multiples(self, survey: Survey, goal: Sum) -> List<Reason> {
  // Nothing needs multiplying here, and adding up follows any chain by itself.
  if survey.is_all_linear(goal) { return as_they_stand(survey.not_plain) }

  of_comparisons = multiples_of_comparisons(survey, goal)
  if survey.is_all_plain(goal) {
    of_comparisons
  } else {
    of_comparisons + @multiples_of_chains(goal)
  }
}

fn as_they_stand(positions: [Size]) -> List<Reason> {
  positions.map(at => :multiple(at, Product.one()))
}

fn multiples_of_comparisons(survey: Survey, goal: Sum) -> List<Reason> {
  var reasons = List<Reason>()
  for at in survey.not_plain {
    for by in multipliers(survey.premises.comparisons[at], goal) { reasons.push(:multiple(at, by)) }
  }

  reasons
}

// A bridge is multiplied as a comparison is. Any other chain is used only as it stands, and only if
// the goal has all of its terms.
fn Gatherer.multiples_of_chains(self, goal: Sum) -> List<Reason> {
  var reasons = List<Reason>()
  for bridge in @bridges {
    for by in multipliers(bridge.ends, goal) { reasons.push(:chain(bridge, by)) }
  }

  for chain in @chains.about(goal) {
    if chain.positions.size > 1
        and chain.ends.difference().terms.all((product, _) => goal.terms.has(product)) {
      reasons.push(:chain(chain, Product.one()))
    }
  }

  reasons
}

// Returns 1, and each product that makes a term of a comparison match one of the goal's.
fn multipliers(comparison: Comparison, goal: Sum) -> Set<Product> {
  var found = Set.of([Product.one()])
  for own in comparison.large.terms.keys() + comparison.small.terms.keys() {
    for product, _ in goal.terms {
      if product.without(own) is some(by) { found.add(by) }
    }
  }

  found
}

// Returns all the reasons that bear on a goal, given its multiples.
internal fn Gatherer.reasons(
  edit self,
  survey: Survey,
  goal: Sum,
  multiples: [Reason],
  factor: Integer,
) -> List<Reason> {
  (heavy, light) = heavy_and_light(survey.premises, goal, multiples, factor)

  // The comparisons themselves may be far fewer than the links that they make.
  if survey.is_all_linear(goal) and heavy.size * light.size > survey.linear.size {
    stated = as_they_stand(survey.linear)
    (all_heavy, all_light) = heavy_and_light(survey.premises, goal, stated, factor)
    return sizes(survey.premises, all_heavy.union(all_light)) + stated
  }

  var reasons = sizes(survey.premises, heavy.union(light))
  for large in heavy {
    for small in light {
      if large != small and @compounds.find(large, small) is some(compound) {
        reasons.push(:link(once(large), once(small), compound))
      }
    }
  }

  reasons + multiples
}

// The goal's positive terms have to outweigh its negative ones. A comparison puts its small side
// with the first group, as long as its large side is outweighed with the second.
fn heavy_and_light(
  premises: Premises,
  goal: Sum,
  multiples: [Reason],
  factor: Integer,
) -> (Set<Product>, Set<Product>) {
  var heavy = Set<Product>(), light = Set<Product>()
  for sum in [goal] + multiples.map(reason => reason.gap(premises, factor).negated()) {
    for product, count in sum.terms {
      if count.negative { light.add(product) } else { heavy.add(product) }
    }
  }

  (heavy, light)
}

// Returns what's known of each product by itself.
internal fn sizes(premises: Premises, products: Set<Product>) -> List<Reason> {
  var reasons = List<Reason>()
  for product in products {
    reasons.push(:size(product))
    if premises.quantities.product_signs(product) is :zero { reasons.push(:zero(product)) }
  }

  reasons
}

// Returns a factor that's larger than any ratio which adding up the goal and its multiples can
// force.
internal fn ample_factor(premises: Premises, goal: Sum, multiples: [Reason]) -> Integer {
  one = Integer.from_int(1)
  var factor = total_count(goal).add(one)
  for reason in multiples {
    // The sides are counted apart, since a term that's on both doesn't cancel at a larger factor.
    for at in reason.comparisons() {
      comparison = premises.comparisons[at]
      factor = factor.mul(total_count(comparison.large).add(total_count(comparison.small)).add(one))
    }
  }

  factor
}

fn total_count(sum: Sum) -> Integer {
  var total = Integer.from_int(0)
  for _, count in sum.terms { total = total.add(count.abs()) }
  total
}
