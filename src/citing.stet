// Says which comparisons an argument rests on, so that an answer or a refusal can list them.

import ./argument { Argument }
import ./mixing { is_strict }
import ./survey { Survey }

// Returns their positions.
internal fn behind(survey: Survey, argument: Argument) -> Set<Size> {
  var cited = Set<Size>()
  for (reason, _) in argument.reasons {
    cited.extend(reason.comparisons())
    if reason is :link(_, _, compound) and compound.numbers is some(numbers) {
      cited.add_all(numbers.nonzero_by)
    }
  }

  // A strict argument may also need a comparison to show that a quantity isn't zero.
  (strict, _) =
    argument.reasons.first_where(((reason, _)) => is_strict(survey, reason)) else return cited
  product = strict.strict_unless_zero(survey.premises) else panic("the reason is strict")
  for name in Set.of(product.names) {
    if survey.premises.quantities.signs(name).may_be_zero { cite_nonzero(survey, name, edit cited) }
  }

  cited
}

// Adds what shows that a quantity isn't zero. The survey has just the first way that it found to
// show that, but another may be cited already, or need no negligibility.
fn cite_nonzero(survey: Survey, name: Text, edit cited: Set<Size>) {
  premises = survey.premises
  showing = survey.usable.filter(at => {
    premises.nonzero_large_side(premises.comparisons[at]) is some(large)
      and large.key.names.has(name)
  })

  if showing.is_empty() {
    cited.add_all(survey.nonzero.shown_by[name])
  } else if not showing.any(at => cited.has(at)) {
    cited.add(
      showing.first_where(at => premises.comparisons[at].relation is not :dwarfs) else showing[0]
    )
  }
}
