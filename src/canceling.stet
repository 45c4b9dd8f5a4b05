// Finds the terms that cancel because their sizes are declared equal. They're unlike terms, so an
// expression still has them.

import big { Integer }
import ./balance
import ./product { Product }
import ./search { Search }
import ./sum { Sum }
import ./zeros

// What's left of a sum, once all that's known to cancel has.
internal type Leftover { groups: List<Group> }

// Two terms are known to be opposed only if the same unknown signs bear on both. `left` is a
// multiple of what's left of some such terms, as sizes.
data Group { left: Sum, zeros: List<Sum> }

internal fn of(edit search: Search, sum: Sum) -> Leftover {
  claim identical(search.premises, old search.premises)

  if not search.premises.comparisons.any(comparison => not comparison.is_strict()) {
    return Leftover { groups: [Group { left: sum, zeros: [] }] }
  }

  var groups = List<Group>()
  for pushes in search.premises.quantities.pushes(sum) {
    var group = Group {
      zeros: zeros.bearing_on(search.survey, edit search.gatherer, pushes),
      left: pushes,
    }

    _ = group.cancel([])
    groups.push(group)
  }

  Leftover { groups }
}

// Returns the terms of the original sum that haven't canceled completely.
internal fn Leftover.terms_of(self, sum: Sum) -> Sum {
  var left = Sum.zero()
  for product, count in sum.terms {
    if @groups.any(group => group.left.terms.has(product)) { left.add_term(product, count) }
  }

  left
}

// Replaces the large terms that come to a mix of some small ones. Returns whether there were any.
internal fn Leftover.cancel_down_to(edit self, small: [Product]) -> Bool {
  var has_changed = false
  for edit group in @groups {
    if group.cancel(small) {
      _ = group.cancel([])
      has_changed = true
    }
  }

  has_changed
}

// Takes out each share of the other terms that adds up to a mix of the zeros and the small
// products, and puts in those products instead. Returns whether there was any.
fn Group.cancel(edit self, small: [Product]) -> Bool {
  if @zeros.is_empty() { return false }

  stand_ins = either_way(small.map(product => Sum.of(product)))
  signed_zeros = either_way(@zeros)
  var has_changed = false
  loop {
    terms = @left.terms.entry_list().filter(term => not small.has(term.key))
    sums = terms.map(term => Sum.of(term.key, term.value)) + copy stand_ins
    shares = balance.weights((copy sums) + copy signed_zeros, List.filled_by(terms.size, at => at))
      else return has_changed

    // The term with the largest share is used up.
    var whole = Integer.from_int(0)
    for share in shares[..terms.size] {
      if share.compare(whole) > 0 { whole = share }
    }

    @left = @left.times_number(whole)
    for at, sum in sums { @left = (copy @left).minus(sum.times_number(shares[at])) }
    has_changed = true
  }
}

fn either_way(sums: [Sum]) -> List<Sum> { sums + sums.map(sum => sum.negated()) }
