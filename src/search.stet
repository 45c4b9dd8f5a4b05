// Looks for an argument that a sum of sizes isn't negative.
//
// It gathers the reasons that bear on the sum, and asks for a mix of them that adds up to it.

import big { Integer }
import ./argument { Argument, Reason }
import ./balance
import ./bounds
import ./chains { Chain, Chains }
import ./comparison { Comparison }
import ./compounds { Compounds }
import ./counterexample { Need }
import ./grounds { Grounds, Nonzero }
import ./mixing
import ./premises { Premises }
import ./product { Product }
import ./replacing
import ./sum { Sum, Term, once }
import ./survey { Survey }
import ./tangle

// If the multiples of comparisons have fewer terms than this in all, the solver is quicker than a
// search for a counterexample that fails.
const many_terms = 200

internal type Search {
  internal readonly premises: read Premises,
  internal readonly survey: Survey,
  compounds: Compounds,
  chains: Chains,
  bridges: List<Chain>,
}

// Uses only the comparisons at the positions in `usable`.
internal fn Search.new(premises: Premises, usable: [Size]) -> Search {
  claim identical(result.premises, premises)

  chains = Chains(premises, usable.filter(at => has_nonzero_bottoms(premises, at)))
  Search {
    premises,
    survey: Survey(premises, usable),
    compounds: Compounds(premises, usable),
    bridges: chains.bridges(),
    chains,
  }
}

// Whether the declared signs show that, so that a chain needn't cite anything else.
fn has_nonzero_bottoms(premises: Premises, at: Size) -> Bool {
  ratios = premises.comparisons[at].ratios else return true
  not premises.quantities.side_may_be_zero(ratios.large.bottom.sum)
    and not premises.quantities.side_may_be_zero(ratios.small.bottom.sum)
}

// Returns an argument that the goal isn't negative, and if possible that it isn't zero either.
internal fn Search.argue(edit self, goal: Sum) -> Argument? {
  added = @add_up(goal)
  if added?.is_strict == true or @survey.is_all_linear(goal) or @survey.is_all_plain(goal) {
    return added
  }

  // With more negative terms it could show a goal whose opposite isn't refused as a circle.
  if goal.terms.size > 2 and goal.terms.count((_, count) => count.negative) > 1 { return added }

  multiplied = @multiply_up(goal) else return added
  if multiplied.is_strict { multiplied } else { added else multiplied }
}

// Argues by adding up comparisons and plain compounds. With `is_strict`, only a strict argument
// will do.
internal fn Search.add_up(edit self, goal: Sum, is_strict: Bool = false) -> Argument? {
  factor = @ample_factor(goal)
  multiples = @multiples(goal)
  is_hard = not @survey.is_all_linear(goal) and @term_count(multiples) >= many_terms
  is_refuted = is_hard and @has_counterexample(goal, factor, is_strict)

  // A compound that takes a root leans on more than this factor, so a counterexample may not count.
  // That takes a negligibility and a product among the comparisons.
  if is_refuted and (not @survey.has_products() or not @survey.is_near_negligibility(goal)) {
    return none
  }

  reasons = @reasons(goal, multiples, factor)
  if is_refuted and not reasons.any(reason => reason.takes_root()) { return none }

  argument = try mixing.mix(@survey, goal, reasons, factor)
  if is_strict and not argument.is_strict { none } else { argument }
}

fn Search.term_count(self, reasons: [Reason]) -> Int {
  reasons
    .flat_map(reason => reason.comparisons())
    .sum(
      at => @premises.comparisons[at].large.terms.size + @premises.comparisons[at].small.terms.size
    )
}

// Whether it finds sizes that meet the comparisons at a factor, and make the goal negative. Against
// a strict argument zero will do, but the comparisons then have to be met strictly.
fn Search.has_counterexample(self, goal: Sum, factor: Integer, is_strict: Bool) -> Bool {
  claims = @survey.usable.map(at => @premises.comparisons[at])
  names = goal.names() + claims.flat_map(stated => stated.names())
  if names.any(name => @premises.quantities.signs(name) is :zero) { return false }

  needs = claims.map(stated => {
    Need { sum: stated.gap(Product.one(), factor), is_strict: is_strict and stated.is_strict() }
  })

  // The goal comes last, so it's only pursued while the comparisons are met.
  counterexample.is_found(needs + [Need { sum: goal.negated(), is_strict: not is_strict }])
}

// Argues by multiplying comparisons together with their numbers. Each negative term of the goal has
// to be outweighed by an equal share of one positive term, or else be zero.
internal fn Search.multiply_up(self, goal: Sum) -> Argument? {
  var heavy = added_terms(goal)
  light = added_terms(goal.negated())
  if heavy.is_empty() {
    heavy.push(MapEntry { key: Product.one(), value: Integer.from_int(0) })
  }

  grounds = @survey.grounds()
  var reasons = @sizes(Set.of(goal.terms.keys()))
  for term in light {
    small: Term = MapEntry { key: term.key, value: term.value.mul_int(light.size) }
    for large in heavy {
      compound = bounds.compound(grounds, large, small) else continue
      reasons.push(:link(large, small, compound))
      if compound.is_strict { break }
    }
  }

  mixing.mix(@survey, goal, reasons, Integer.from_int(1))
}

fn added_terms(sum: Sum) -> List<Term> {
  sum.terms.entry_list().filter(term => not term.value.negative)
}

// Returns sums of sizes that count as zero when terms are canceled, and that bear on the goal.
internal fn Search.exact_zeros(edit self, goal: Sum) -> List<Sum> {
  one = Integer.from_int(1)
  var zeros = List<Sum>()
  for reason in @reasons(goal, @multiples(goal), one) {
    is_exact = match reason {
      :size(_) => false
      :zero(_) => true
      :multiple(at, _) => not @premises.comparisons[at].is_strict()
      :chain(chain, _) => not chain.ends.is_strict()
      :link(large, small, compound) =>
        not compound.is_strict and @compounds.find(small.key, large.key) is not none
    }

    if is_exact { zeros.push(reason.gap(@premises, one)) }
  }

  // The reasons miss nothing about sums of quantities, or about plain products.
  if @survey.is_all_linear(goal) or @survey.is_all_plain(goal) { return zeros }

  zeros + @equal_terms(goal) + replacing.zeros(@premises, goal)
}

// Returns the differences of opposed terms that multiplying with numbers shows to be equal.
fn Search.equal_terms(self, goal: Sum) -> List<Sum> {
  if @survey.not_plain.all(at => @premises.comparisons[at].is_strict()) { return [] }

  grounds = @survey.grounds()
  var zeros = List<Sum>()
  for down in added_terms(goal.negated()) {
    for up in added_terms(goal) {
      if bounds.compound(grounds, up, down) is some(compound)
          and not compound.is_strict
          and bounds.compound(grounds, down, up) is not none {
        zeros.push(Sum.of(up.key, up.value).minus(Sum.of(down.key, down.value)))
      }
    }
  }

  zeros
}

// Returns a factor that's larger than any ratio which adding up the goal and the comparisons can
// force. Whatever follows that way when negligible things are small enough follows at this factor.
internal fn Search.ample_factor(self, goal: Sum) -> Integer {
  one = Integer.from_int(1)
  var factor = total_count(goal).add(one)
  for reason in @multiples(goal) {
    // The sides are counted apart, since a term that's on both doesn't cancel at a larger factor.
    for at in reason.comparisons() {
      comparison = @premises.comparisons[at]
      factor = factor.mul(total_count(comparison.large).add(total_count(comparison.small)).add(one))
    }
  }

  factor
}

fn total_count(sum: Sum) -> Integer {
  var total = Integer.from_int(0)
  for _, count in sum.terms { total = total.add(count.abs()) }
  total
}

// Returns each comparison that isn't plain, both as it stands and, if that could help,
// multiplied to match a term of the goal. So is each bridge, and any other chain is as it stands.
fn Search.multiples(self, goal: Sum) -> List<Reason> {
  if @survey.is_all_linear(goal) {
    return @survey.not_plain.map(at => :multiple(at, Product.one()))
  }

  var reasons = List<Reason>()
  for at in @survey.not_plain {
    for by in multipliers(@premises.comparisons[at], goal) { reasons.push(:multiple(at, by)) }
  }

  if @survey.is_all_plain(goal) { return reasons }

  for bridge in @bridges {
    for by in multipliers(bridge.ends, goal) { reasons.push(:chain(bridge, by)) }
  }

  for chain in @chains.about(goal) {
    gap = (copy chain.ends.large).minus(chain.ends.small)
    if chain.positions.size > 1 and gap.terms.all((product, _) => goal.terms.has(product)) {
      reasons.push(:chain(chain, Product.one()))
    }
  }

  reasons
}

fn multipliers(comparison: Comparison, goal: Sum) -> Set<Product> {
  var found = Set.of([Product.one()])
  for own in comparison.large.terms.keys() + comparison.small.terms.keys() {
    for product, _ in goal.terms {
      if product.without(own) is some(by) { found.add(by) }
    }
  }

  found
}

// Returns the reasons that bear on a goal.
fn Search.reasons(edit self, goal: Sum, multiples: [Reason], factor: Integer) -> List<Reason> {
  (heavy, light) = @heavy_and_light(goal, multiples, factor)

  // The comparisons themselves may be far fewer than the links that they make.
  if @survey.is_all_linear(goal) and heavy.size * light.size > @survey.linear.size {
    stated: List<Reason> = @survey.linear.map(at => :multiple(at, Product.one()))
    (all_heavy, all_light) = @heavy_and_light(goal, stated, factor)
    return @sizes(all_heavy.union(all_light)) + stated
  }

  var reasons = @sizes(heavy.union(light))
  for large in heavy {
    for small in light {
      if large != small and @compounds.find(large, small) is some(compound) {
        reasons.push(:link(once(large), once(small), compound))
      }
    }
  }

  reasons + multiples
}

// The goal's positive terms have to outweigh its negative ones. A comparison puts its small side
// with the first group, as long as its large side is outweighed with the second.
fn Search.heavy_and_light(
  self,
  goal: Sum,
  multiples: [Reason],
  factor: Integer,
) -> (Set<Product>, Set<Product>) {
  var heavy = Set<Product>(), light = Set<Product>()
  for sum in [goal] + multiples.map(reason => reason.gap(@premises, factor).negated()) {
    for product, count in sum.terms {
      if count.negative { light.add(product) } else { heavy.add(product) }
    }
  }

  (heavy, light)
}

// Returns what's known of each product by itself.
fn Search.sizes(self, products: Set<Product>) -> List<Reason> {
  var reasons = List<Reason>()
  for product in products {
    reasons.push(:size(product))
    if @premises.quantities.product_signs(product) is :zero { reasons.push(:zero(product)) }
  }

  reasons
}
