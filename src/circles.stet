// Refuses a comparison whose opposite already follows.

import ./argument { Argument }
import ./comparison { Comparison }
import ./premises { Premises }
import ./product { Product }
import ./refusal { Refusal }
import ./search { Search }
import ./sum { Sum }

// Returns why a comparison can't be added to the premises, if it can't.
internal fn objection(premises: Premises, comparison: Comparison) -> Refusal? {
  var search = Search(premises, premises.positions())
  argument = try argue_against(edit search, comparison)
  for (reason, _) in argument.reasons {
    if reason is :zero(product) {
      name = product.names.first_where(each => premises.quantities.signs(each) is :zero)
      return :cannot_be_zero(name else panic("a product is zero only if a factor is"))
    }
  }

  :circular(
    [comparison] + search.cited(argument).keys().sorted().map(at => premises.comparisons[at])
  )
}

fn argue_against(edit search: Search, comparison: Comparison) -> Argument? {
  shortfall = comparison.small.minus(comparison.large)
  match comparison.relation {
    :larger => search.argue(shortfall)
    :same_size => argue_above_zero(edit search, shortfall)
      else argue_above_zero(edit search, shortfall.negated())
    :dwarfs => {
      // Nothing is negligible beside what some multiple of it would reach.
      factor = search.ample_factor(comparison.small.plus(comparison.large))
      search.argue(comparison.small.times_term(Product.one(), factor).minus(comparison.large))
    }
  }
}

fn argue_above_zero(edit search: Search, goal: Sum) -> Argument? {
  argument = try search.argue(goal)
  if argument.is_strict { argument } else { none }
}
