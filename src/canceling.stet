// Finds the terms that cancel because their sizes are declared equal. They're unlike terms, so an
// expression still has them.

import big { Integer }
import ./balance
import ./product { Product }
import ./quantities { Quantities }
import ./search { Search }
import ./sum { Sum, Term }

// Returns a sum's terms, less those that are known to cancel completely.
internal fn uncanceled(edit search: Search, sum: Sum) -> Sum {
  claim identical(search.premises, old search.premises)

  if not search.premises.comparisons.any(comparison => not comparison.is_strict()) { return sum }

  // Two terms are known to be opposed only if the same unknown signs bear on both.
  quantities = search.premises.quantities
  var left = Sum.zero()
  for _, terms in sum.terms.entry_list().group_by(term => quantities.two_way_factors(term.key)) {
    var pushes = Sum.zero()
    for term in terms { pushes.add_term(term.key, push_of(term, quantities)) }

    rest = without_zeros(pushes, search.exact_zeros(pushes))
    for term in terms {
      if rest.terms.has(term.key) { left.add_term(term.key, term.value) }
    }
  }

  left
}

// Returns how many times its product's size a term is, if each unknown sign is positive.
internal fn push_of(term: Term, quantities: Quantities) -> Integer {
  flips = term.key.names.count(name => quantities.signs(name) is :negative | :nonpositive)
  if flips % 2 == 0 { term.value } else { term.value.neg() }
}

// Takes out each share of the terms that adds up to a mix of the zeros. Returns a multiple of
// what's left, so that the counts stay whole.
fn without_zeros(take sum: Sum, zeros: [Sum]) -> Sum {
  either_way = zeros + zeros.map(zero => zero.negated())
  var left = sum
  loop {
    terms = left.terms.entry_list()
    sums = terms.map(term => Sum.of(term.key, term.value)) + copy either_way
    shares = balance.weights(sums, List.filled_by(terms.size, at => at)) else return left

    // The term with the largest share is used up.
    var whole = Integer.from_int(0)
    for share in shares[..terms.size] {
      if share.compare(whole) > 0 { whole = share }
    }

    left = Sum.zero()
    for at, term in terms {
      left.add_term(term.key, term.value.mul(whole.sub(shares[at])))
    }
  }
}
