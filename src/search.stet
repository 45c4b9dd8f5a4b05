// Looks for an argument that a sum of sizes isn't negative.
//
// That sum is the goal. The survey says what kind of argument it needs, the gatherer lists the
// reasons that bear on it, and mixing weighs those so that they add up to it.

import big { Integer }
import ./argument { Argument, Reason }
import ./bounds
import ./counterexample
import ./gathering { Gatherer }
import ./mixing
import ./premises { Premises }
import ./product { Product }
import ./sum { Sum, Term }
import ./survey { Survey }

internal type Search {
  internal readonly premises: read Premises,
  internal readonly survey: Survey,
  internal gatherer: Gatherer,
}

// Uses only the comparisons at the positions in `usable`.
internal fn Search.new(premises: Premises, usable: [Size]) -> Search {
  claim identical(result.premises, premises)

  Search { premises, survey: Survey(premises, usable), gatherer: Gatherer(premises, usable) }
}

// Returns an argument that the goal isn't negative, and if possible that it isn't zero either.
internal fn Search.argue(edit self, goal: Sum) -> Argument? {
  added = @add_up(goal)
  if added?.is_strict == true or @survey.is_all_linear(goal) or @survey.is_all_plain(goal) {
    return added
  }

  // With more negative terms it could show a goal whose opposite isn't refused as a circle.
  if goal.terms.size > 2 and goal.terms.count((_, count) => count.negative) > 1 { return added }

  multiplied = @multiply_up(goal) else return added
  if multiplied.is_strict { multiplied } else { added else multiplied }
}

// Argues by adding up comparisons and plain compounds. With `is_strict`, only a strict argument
// will do.
internal fn Search.add_up(edit self, goal: Sum, is_strict: Bool = false) -> Argument? {
  multiples = @gatherer.multiples(@survey, goal)
  factor = gathering.ample_factor(@premises, goal, multiples)
  reasons = try @reasons_worth_mixing(goal, multiples, factor, is_strict)
  argument = try mixing.mix(@survey, goal, reasons, factor)
  if is_strict and not argument.is_strict { none } else { argument }
}

// Returns the reasons that bear on a goal, or none if a counterexample shows that no mix of them
// will do.
fn Search.reasons_worth_mixing(
  edit self,
  goal: Sum,
  multiples: [Reason],
  factor: Integer,
  is_strict: Bool,
) -> List<Reason>? {
  is_refuted = counterexample.is_worth_seeking(@survey, goal, multiples)
    and counterexample.refutes(@survey, goal, factor, is_strict)
  if not is_refuted { return @gatherer.reasons(@survey, goal, multiples, factor) }

  // Only a compound that takes a root can get round it, since that leans on more than this factor.
  // It takes a product among the comparisons, and a negligibility that bears on the goal.
  if not @survey.has_products() or not @survey.is_near_negligibility(goal) { return none }

  reasons = @gatherer.reasons(@survey, goal, multiples, factor)
  if reasons.any(reason => reason.takes_root()) { reasons } else { none }
}

// Argues by multiplying comparisons together with their numbers. Each negative term of the goal has
// to be outweighed by an equal share of one positive term, or else be zero.
internal fn Search.multiply_up(self, goal: Sum) -> Argument? {
  var heavy = goal.added_terms()
  light = goal.negated().added_terms()
  if heavy.is_empty() {
    heavy.push(MapEntry { key: Product.one(), value: Integer.from_int(0) })
  }

  grounds = @survey.grounds()
  var reasons = gathering.sizes(@premises, Set.of(goal.terms.keys()))
  for term in light {
    small: Term = MapEntry { key: term.key, value: term.value.mul_int(light.size) }
    for large in heavy {
      compound = bounds.compound(grounds, large, small) else continue
      reasons.push(:link(large, small, compound))
      if compound.is_strict { break }
    }
  }

  mixing.mix(@survey, goal, reasons, Integer.from_int(1))
}

// Returns a factor that stands for "any multiple" in adding up a goal. Whatever follows that way
// when negligible things are small enough follows at this factor.
internal fn Search.ample_factor(self, goal: Sum) -> Integer {
  gathering.ample_factor(@premises, goal, @gatherer.multiples(@survey, goal))
}
