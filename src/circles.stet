// Refuses a comparison whose opposite already follows.

import ./argument { Argument }
import ./comparison { Comparison }
import ./premises { Premises }
import ./product { Product }
import ./quantities { Quantities }
import ./refusal { Refusal }
import ./search { Search }
import ./sum { Sum }

// Returns why a comparison can't be added to the premises, if it can't.
internal fn objection(premises: Premises, comparison: Comparison) -> Refusal? {
  // Equal sizes can be chained only once they're known not to be zero, so suppose that the
  // comparison is true, and see what that shows not to be.
  before = with_zeros_ruled_out(premises.quantities, premises.comparisons)
  after = with_zeros_ruled_out(before, premises.comparisons + [comparison])
  supposed = Premises { quantities: after, comparisons: premises.comparisons }
  var search = Search(supposed, supposed.positions())
  if objection_to(edit search, comparison) is some(refusal) { return refusal }

  // Earlier comparisons may form a circle that was possible only while equal sizes could be zero.
  is_affected = premises.comparisons.any(earlier => {
    not earlier.is_strict()
      and may_be_zero(before, earlier.large)
      and not may_be_zero(after, earlier.large)
  })

  if not is_affected { return none }

  for earlier in premises.comparisons {
    refusal = objection_to(edit search, earlier) else continue
    return if refusal is :circular(circle) { :circular([comparison] + circle) } else { refusal }
  }

  none
}

// What's larger than something isn't zero, and nor is what's the same size as something that isn't.
fn with_zeros_ruled_out(quantities: Quantities, comparisons: [Comparison]) -> Quantities {
  var narrowed = copy quantities, has_changed = true
  while has_changed {
    has_changed = false
    for comparison in comparisons {
      if comparison.is_strict() or not may_be_zero(narrowed, comparison.small) {
        if rule_out_zero(edit narrowed, comparison.large) { has_changed = true }
      }

      if not comparison.is_strict() and not may_be_zero(narrowed, comparison.large) {
        if rule_out_zero(edit narrowed, comparison.small) { has_changed = true }
      }
    }
  }

  narrowed
}

fn may_be_zero(quantities: Quantities, side: Sum) -> Bool {
  side.terms.all((product, _) => quantities.product_signs(product).may_be_zero)
}

// If a side is one term, marks its factors as not zero. Returns whether that's news.
fn rule_out_zero(edit quantities: Quantities, side: Sum) -> Bool {
  term = side.only_term() else return false
  var is_news = false
  for name in term.key.names {
    if quantities.signs(name).may_be_zero
        and quantities.signs(name).intersection(:nonzero) is some(signs) {
      quantities.declared[name] = signs
      is_news = true
    }
  }

  is_news
}

fn objection_to(edit search: Search, comparison: Comparison) -> Refusal? {
  premises = search.premises
  argument = try argue_against(edit search, comparison)
  for (reason, _) in argument.reasons {
    if reason is :zero(product) {
      name = product.names.first_where(each => premises.quantities.signs(each) is :zero)
      return :cannot_be_zero(name else panic("a product is zero only if a factor is"))
    }
  }

  :circular(
    [comparison] + search.cited(argument).keys().sorted().map(at => premises.comparisons[at])
  )
}

fn argue_against(edit search: Search, comparison: Comparison) -> Argument? {
  shortfall = comparison.small.minus(comparison.large)
  match comparison.relation {
    :larger => search.argue(shortfall)
    :same_size => argue_above_zero(edit search, shortfall)
      else argue_above_zero(edit search, shortfall.negated())
    :dwarfs => {
      // Nothing is negligible beside what some multiple of it would reach.
      factor = search.ample_factor(comparison.small.plus(comparison.large))
      search.argue(comparison.small.times_term(Product.one(), factor).minus(comparison.large))
    }
  }
}

fn argue_above_zero(edit search: Search, goal: Sum) -> Argument? {
  argument = try search.argue(goal)
  if argument.is_strict { argument } else { none }
}
