// All that has been declared.

import ./comparison { Comparison }
import ./quantities { Quantities }
import ./sum { Term }

// Arguments read a comparison only as "large is at least small", so one of equal sizes is listed
// both ways round.
internal data Premises {
  quantities: Quantities = Quantities {},
  comparisons: List<Comparison> = [],
}

internal fn Premises.add(edit self, comparison: Comparison) {
  @comparisons.push(comparison)
  if comparison.relation is :same_size { @comparisons.push(comparison.turned_round()) }
}

// Returns the comparisons as they were added, with each one of equal sizes listed once.
internal fn Premises.once_each(self) -> List<Comparison> {
  var listed = List<Comparison>(), is_repeat = false
  for comparison in @comparisons {
    if not is_repeat { listed.push(comparison) }
    is_repeat = not is_repeat and comparison.relation is :same_size
  }

  listed
}

internal fn Premises.positions(self) -> List<Size> { List.filled_by(@comparisons.size, at => at) }

// Returns a comparison's large side, if that's a single term which can't be zero. Such comparisons
// can be multiplied together, and then have their common factors divided out.
internal fn Premises.nonzero_large_side(self, comparison: Comparison) -> Term? {
  term = try comparison.large.only_term()
  if comparison.is_strict() or not @quantities.product_signs(term.key).may_be_zero {
    term
  } else {
    none
  }
}
