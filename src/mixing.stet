// Weighs some reasons so that they add up to a goal.
//
// The solver has to account for all of each term. So a large term that outweighs either of two
// others isn't taken to outweigh both.

import big { Integer }
import ./argument { Argument, Reason }
import ./balance
import ./sum { Sum }
import ./survey { Survey }

// Finds a mix of the reasons that adds up to the goal, with a strict one in it if possible.
internal fn mix(survey: Survey, goal: Sum, reasons: [Reason], factor: Integer) -> Argument? {
  sums = reasons.map(reason => reason.gap(survey.premises, factor)) + [goal.negated()]
  strict = List.filled_by(reasons.size, at => at).filter(at => is_strict(survey, reasons[at]))

  var weights = try balance.weights(sums, [reasons.size])
  if strict.all(at => weights[at].is_zero()) and balance.weights(sums, strict) is some(more) {
    for at, edit weight in weights { weight = weight.add(more[at]) }
  }

  var used = List<(Reason, Integer)>()
  for at, reason in reasons {
    if not weights[at].is_zero() { used.push((reason, weights[at])) }
  }

  Argument {
    reasons: used,
    goal_weight: weights[reasons.size],
    is_strict: strict.any(at => not weights[at].is_zero()),
    factor,
  }
}

// Whether a reason's gap is known to be above zero.
internal fn is_strict(survey: Survey, reason: Reason) -> Bool {
  reason.strict_unless_zero(survey.premises) is some(product) and survey.nonzero.covers(product)
}

// Returns the same argument at the smallest factor for which it works.
internal fn tightened(survey: Survey, goal: Sum, argument: Argument) -> Argument {
  // At another factor, other amounts of the products may be left over.
  var reasons = argument.reasons.map(((reason, _)) => reason), products = Set.of(goal.terms.keys())
  for reason in reasons {
    products.extend(reason.gap(survey.premises, argument.factor).terms.keys())
  }

  for product in products { reasons.push(:size(product)) }

  // The factor is usually small, so this works up from 1 before it bisects.
  var best = argument, too_small = Integer.from_int(0)
  while too_small.add_int(1).compare(best.factor) < 0 {
    (doubled, halfway) = (too_small.mul_int(2).add_int(1), too_small.add(best.factor).shr(1))
    factor = if doubled.compare(halfway) < 0 { doubled } else { halfway }
    if mix(survey, goal, reasons, factor) is some(tighter)
        and (tighter.is_strict or not argument.is_strict) {
      best = tighter
    } else {
      too_small = factor
    }
  }

  best
}
