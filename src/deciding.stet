// Finds the dwarfed terms that decide a result all the same, because the large ones nearly cancel.

import ./check { Aim }
import ./division
import ./inquiry
import ./polynomial { Polynomial }
import ./search { Search }
import ./signs { Signs }
import ./sum { Sum, Term }

// Returns those of a sum's dwarfed terms that have to be kept, so that what's kept doesn't mislead.
// `signs` are those of the whole sum.
internal fn terms_to_keep(edit search: Search, sum: Sum, dwarfed: Sum, signs: Signs) -> Sum {
  claim identical(search.premises, old search.premises)

  // Without sums or numbers, terms that don't cancel exactly can be any distance apart.
  if search.survey.is_all_plain(sum) { return Sum.zero() }

  var aside = copy dwarfed
  loop {
    if outweighing(edit search, sum, aside) is some(term) {
      aside.add_term(term.key, term.value.neg())
    } else if rules_out(search, sum, aside, signs) {
      aside = unneeded_for_sign(search, sum, aside, signs)
    } else {
      break
    }
  }

  // Keeping one term may have made it needless to keep an earlier one.
  var has_changed = true
  while has_changed {
    has_changed = false
    for term in (copy dwarfed).minus(aside).ordered_terms() {
      more = (copy aside).plus(Sum.of(term.key, term.value))
      if outweighing(edit search, sum, more) is none and not rules_out(search, sum, more, signs) {
        aside = more
        has_changed = true
      }
    }
  }

  (copy dwarfed).minus(aside)
}

// Returns a term that's set aside, and is known to be larger in size than what the rest come to.
fn outweighing(edit search: Search, sum: Sum, aside: Sum) -> Term? {
  // A factor of all the kept terms doesn't bear on how they cancel, so its sign needn't be known.
  kept = (copy sum).minus(aside)
  common = division.common_product(kept)
  least = [Aim.not_negative, Aim.not_positive].map(aim => {
    aim.goal(search.premises.quantities, division.by_term(kept, common)).times(Sum.of(common))
  })

  for term in aside.ordered_terms() {
    size = Sum.of(term.key, term.value.abs())
    if least.all(way => is_above_zero(edit search, (copy size).plus(way))) { return term }
  }

  none
}

fn is_above_zero(edit search: Search, goal: Sum) -> Bool {
  if search.argue(goal)?.is_strict == true { return true }

  common = division.common_product(goal).only(name => search.survey.is_nonzero(name))
  not common.names.is_empty() and search.argue(division.by_term(goal, common))?.is_strict == true
}

// Whether the sign is definite, and assessing what's kept wouldn't allow it.
fn rules_out(search: Search, sum: Sum, aside: Sum, signs: Signs) -> Bool {
  signs.is_definite()
    and not aside.is_zero()
    and signs_without(search, sum, aside)?.intersection(signs) is none
}

// Returns as many of the terms as can be set aside with the sign still definite, but never all.
fn unneeded_for_sign(search: Search, sum: Sum, aside: Sum, signs: Signs) -> Sum {
  var unneeded = Sum.zero()
  for term in aside.ordered_terms() {
    more = (copy unneeded).plus(Sum.of(term.key, term.value))
    if more != aside and signs_without(search, sum, more) == signs { unneeded = more }
  }

  unneeded
}

// Returns the signs that `assess` gives for the rest of a sum, or none if it finds a contradiction.
fn signs_without(search: Search, sum: Sum, aside: Sum) -> Signs? {
  kept = (copy sum).minus(aside)
  evidence = inquiry.gather(search.premises, Polynomial { sum: kept }) catch _ { return none }
  evidence.signs(evidence.grounds(search.premises), kept)
}
