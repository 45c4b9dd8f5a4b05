// Looks for an argument that a sum of sizes isn't negative.
//
// It gathers the reasons that bear on the sum, and asks for a mix of them that adds up to it.

import big { Integer }
import ./argument { Argument, Reason }
import ./bounds
import ./counterexample { Need }
import ./gathering { Gatherer }
import ./mixing
import ./premises { Premises }
import ./product { Product }
import ./sum { Sum, Term }
import ./survey { Survey }

// If the multiples of comparisons have fewer terms than this in all, the solver is quicker than a
// search for a counterexample that fails.
const many_terms = 200

internal type Search {
  internal readonly premises: read Premises,
  internal readonly survey: Survey,
  internal gatherer: Gatherer,
}

// Uses only the comparisons at the positions in `usable`.
internal fn Search.new(premises: Premises, usable: [Size]) -> Search {
  claim identical(result.premises, premises)

  Search { premises, survey: Survey(premises, usable), gatherer: Gatherer(premises, usable) }
}

// Returns an argument that the goal isn't negative, and if possible that it isn't zero either.
internal fn Search.argue(edit self, goal: Sum) -> Argument? {
  added = @add_up(goal)
  if added?.is_strict == true or @survey.is_all_linear(goal) or @survey.is_all_plain(goal) {
    return added
  }

  // With more negative terms it could show a goal whose opposite isn't refused as a circle.
  if goal.terms.size > 2 and goal.terms.count((_, count) => count.negative) > 1 { return added }

  multiplied = @multiply_up(goal) else return added
  if multiplied.is_strict { multiplied } else { added else multiplied }
}

// Argues by adding up comparisons and plain compounds. With `is_strict`, only a strict argument
// will do.
internal fn Search.add_up(edit self, goal: Sum, is_strict: Bool = false) -> Argument? {
  multiples = @gatherer.multiples(@survey, goal)
  factor = gathering.ample_factor(@premises, goal, multiples)
  is_hard = not @survey.is_all_linear(goal) and @term_count(multiples) >= many_terms
  is_refuted = is_hard and @has_counterexample(goal, factor, is_strict)

  // A compound that takes a root leans on more than this factor, so a counterexample may not count.
  // That takes a negligibility and a product among the comparisons.
  if is_refuted and (not @survey.has_products() or not @survey.is_near_negligibility(goal)) {
    return none
  }

  reasons = @gatherer.reasons(@survey, goal, multiples, factor)
  if is_refuted and not reasons.any(reason => reason.takes_root()) { return none }

  argument = try mixing.mix(@survey, goal, reasons, factor)
  if is_strict and not argument.is_strict { none } else { argument }
}

fn Search.term_count(self, reasons: [Reason]) -> Int {
  reasons
    .flat_map(reason => reason.comparisons())
    .sum(
      at => @premises.comparisons[at].large.terms.size + @premises.comparisons[at].small.terms.size
    )
}

// Whether it finds sizes that meet the comparisons at a factor, and make the goal negative. Against
// a strict argument zero will do, but the comparisons then have to be met strictly.
fn Search.has_counterexample(self, goal: Sum, factor: Integer, is_strict: Bool) -> Bool {
  claims = @survey.usable.map(at => @premises.comparisons[at])
  names = goal.names() + claims.flat_map(stated => stated.names())
  if names.any(name => @premises.quantities.signs(name) is :zero) { return false }

  needs = claims.map(stated => {
    Need { sum: stated.gap(Product.one(), factor), is_strict: is_strict and stated.is_strict() }
  })

  // The goal comes last, so it's only pursued while the comparisons are met.
  counterexample.is_found(needs + [Need { sum: goal.negated(), is_strict: not is_strict }])
}

// Argues by multiplying comparisons together with their numbers. Each negative term of the goal has
// to be outweighed by an equal share of one positive term, or else be zero.
internal fn Search.multiply_up(self, goal: Sum) -> Argument? {
  var heavy = goal.added_terms()
  light = goal.negated().added_terms()
  if heavy.is_empty() {
    heavy.push(MapEntry { key: Product.one(), value: Integer.from_int(0) })
  }

  grounds = @survey.grounds()
  var reasons = gathering.sizes(@premises, Set.of(goal.terms.keys()))
  for term in light {
    small: Term = MapEntry { key: term.key, value: term.value.mul_int(light.size) }
    for large in heavy {
      compound = bounds.compound(grounds, large, small) else continue
      reasons.push(:link(large, small, compound))
      if compound.is_strict { break }
    }
  }

  mixing.mix(@survey, goal, reasons, Integer.from_int(1))
}

// Returns a factor at which whatever follows by adding up, when negligible things are small enough,
// follows for this goal.
internal fn Search.ample_factor(self, goal: Sum) -> Integer {
  gathering.ample_factor(@premises, goal, @gatherer.multiples(@survey, goal))
}
