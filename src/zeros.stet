// Finds the sums of sizes that count as zero when a goal's terms are canceled. They decide only
// which terms are set aside, and no sign is worked out from them.

import big { Integer }
import ./bounds
import ./gathering { Gatherer }
import ./replacing
import ./sum { Sum }
import ./survey { Survey }

internal fn bearing_on(survey: Survey, edit gatherer: Gatherer, goal: Sum) -> List<Sum> {
  one = Integer.from_int(1)
  var zeros = List<Sum>()
  for reason in gatherer.reasons(survey, goal, gatherer.multiples(survey, goal), one) {
    is_exact = match reason {
      :size(_) => false
      :zero(_) => true
      :multiple(at, _) => not survey.premises.comparisons[at].is_strict()
      :chain(chain, _) => not chain.ends.is_strict()
      :link(large, small, compound) =>
        not compound.is_strict and gatherer.compounds.find(small.key, large.key) is not none
    }

    if is_exact { zeros.push(reason.gap(survey.premises, one)) }
  }

  // The reasons miss nothing about sums of quantities, or about plain products.
  if survey.is_all_linear(goal) or survey.is_all_plain(goal) { return zeros }

  zeros + equal_terms(survey, goal) + replacing.zeros(survey.premises, goal)
}

// Returns the differences of opposed terms that multiplying with numbers shows to be equal.
fn equal_terms(survey: Survey, goal: Sum) -> List<Sum> {
  if survey.not_plain.all(at => survey.premises.comparisons[at].is_strict()) { return [] }

  grounds = survey.grounds()
  var zeros = List<Sum>()
  for down in goal.negated().added_terms() {
    for up in goal.added_terms() {
      if bounds.compound(grounds, up, down) is some(compound)
          and not compound.is_strict
          and bounds.compound(grounds, down, up) is not none {
        zeros.push(Sum.of(up.key, up.value).minus(Sum.of(down.key, down.value)))
      }
    }
  }

  zeros
}
