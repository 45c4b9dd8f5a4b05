// Refuses claims if the opposite of one follows from them. There are three ways to find that, and
// they're tried in this order.
//
// 1. Adding up: the search argues against a claim from the others. It multiplies them to match that
//    claim, so a circle may show from only one of its claims. That needn't be the last one made, so
//    each is tried.
// 2. Multiplying: claims multiply together, numbers and all, into something false.
// 3. Closing a ring: a chain leads from a new claim's small side back to its large side. This finds
//    the circles through ratios that the others miss. No narrowing of a sign can close one.

import ./argument { Argument }
import ./bounds
import ./chains { Chains }
import ./citing
import ./comparison { Comparison }
import ./division
import ./premises { Premises }
import ./quantities { Quantities }
import ./refusal { Refusal }
import ./search { Search }
import ./sum { Sum }
import ./tangle

// Returns why a comparison can't be added to the premises, if it can't.
internal fn refusal_to_add(premises: Premises, comparison: Comparison) -> Refusal? {
  search_around(premises, comparison) else ring_closed_by(premises, comparison)
}

// Returns why the premises' quantities can't be replaced by narrower ones, if they can't. Whether
// a quantity is zero bears on the comparisons.
internal fn refusal_to_narrow(premises: Premises, narrowed: Quantities) -> Refusal? {
  before = with_zeros_ruled_out(premises.quantities, premises.comparisons)
  after = with_zeros_ruled_out(narrowed, premises.comparisons)
  suspects =
    tangle.joined_to(differing_names(before, after), tangle.tangled(after, premises.once_each()))
  add_up_or_multiply(after, suspects)
}

// Searches the claims that a new comparison may have put in a circle. Those are the tangled ones
// that it's joined to, or that are joined to a quantity which it shows not to be zero.
fn search_around(premises: Premises, comparison: Comparison) -> Refusal? {
  // Equal sizes can be multiplied only once they're known not to be zero, so suppose that the
  // comparison is true, and see what that shows not to be.
  claims = premises.once_each() + [comparison]
  before = with_zeros_ruled_out(premises.quantities, premises.comparisons)
  after = with_zeros_ruled_out(before, claims)
  tangled = tangle.tangled(after, claims)
  is_tangled = tangled.last() == comparison
  changed = differing_names(before, after) + if is_tangled { comparison.names() } else { [] }
  suspects = tangle.joined_to(changed, tangled)
  if is_tangled {
    others = suspects.filter(suspect => suspect != comparison)
    if argue_against_each([comparison], after, others) is some(refusal) { return refusal }

    // The search misses nothing about sums of quantities, or about plain products. So if there's a
    // circle among just one of those kinds, it has shown from this claim.
    if suspects.all(suspect => suspect.is_linear()) { return none }
    if comparison.is_plain(after) and others.all(other => other.is_plain(before)) { return none }
  }

  refusal = try add_up_or_multiply(after, suspects)
  if refusal is :circular(circle) { :circular(led_by(comparison, circle)) } else { refusal }
}

// Looks for a circle anywhere among the claims, by adding them up and then by multiplying them.
fn add_up_or_multiply(quantities: Quantities, claims: [Comparison]) -> Refusal? {
  if argue_against_each(claims, quantities, claims) is some(refusal) { return refusal }

  var premises = Premises { quantities }
  for comparison in claims { premises.add(comparison) }
  circle = (try bounds.circle(premises)).map(at => premises.comparisons[at])
  :circular(led_by(circle[0], circle))
}

// Finds a ring of comparisons that meet end to end, and aren't all of equal sizes. Their divisors
// were known not to be zero when they were declared.
fn ring_closed_by(premises: Premises, comparison: Comparison) -> Refusal? {
  chains = Chains(premises, premises.positions())
  var readings: List<Comparison> = [comparison]
  if not comparison.is_strict() { readings.push(comparison.turned_round()) }
  for reading in readings {
    back = chains.between(reading.sides().small, reading.sides().large) else continue
    if comparison.is_strict() or back.ends.is_strict() {
      return :circular(
        led_by(comparison, back.positions.sorted().map(at => premises.comparisons[at]))
      )
    }
  }

  none
}

// Argues against each of the suspects in turn, from the claims.
//
// The search never divides a comparison, so a factor on both sides of one could hide a circle. But
// that factor may also be what joins it to the next claim, so they're tried with and without.
fn argue_against_each(
  suspects: [Comparison],
  quantities: Quantities,
  claims: [Comparison],
) -> Refusal? {
  var stated = Premises { quantities }, divided = Premises { quantities }
  for comparison in claims {
    stated.add(comparison)
    divided.add(without_common_factor(comparison, quantities))
  }

  var search = Search(stated, stated.positions())
  for suspect in suspects {
    if argue_against(edit search, suspect) is some(argument) {
      return worded_refusal(suspect, argument, search, stated)
    }
  }

  divided_suspects = suspects.map(suspect => without_common_factor(suspect, quantities))
  if divided_suspects == suspects and divided.comparisons == stated.comparisons { return none }

  search = Search(divided, divided.positions())
  for at, suspect in divided_suspects {
    if argue_against(edit search, suspect) is some(argument) {
      return worded_refusal(suspects[at], argument, search, stated)
    }
  }

  none
}

// Returns an argument for the opposite of a claim, if there is one.
fn argue_against(edit search: Search, comparison: Comparison) -> Argument? {
  shortfall = comparison.turned_round().difference()
  match comparison.relation {
    :larger => search.add_up(shortfall)
    :same_size => search.add_up(shortfall, is_strict: true)
      else search.add_up(shortfall.negated(), is_strict: true)
    :dwarfs => {
      // Nothing is negligible beside what some multiple of it would reach.
      factor = search.ample_factor(comparison.small.plus(comparison.large))
      search.add_up(comparison.small.times_number(factor).minus(comparison.large))
    }
  }
}

// Divides both sides by what they have in common and can't be zero. If one side is larger than the
// other, nothing that they have in common is.
fn without_common_factor(comparison: Comparison, quantities: Quantities) -> Comparison {
  (large, small) = (comparison.large, comparison.small)
  common = division.common_product(large, small)
    .only(name => comparison.is_strict() or not quantities.signs(name).may_be_zero)
  if common.names.is_empty() { return comparison }

  Comparison(division.by_term(large, common), comparison.relation, division.by_term(small, common))
}

// Words the argument against a claim in terms of the premises as they were stated.
fn worded_refusal(
  comparison: Comparison,
  argument: Argument,
  search: Search,
  stated: Premises,
) -> Refusal {
  for (reason, _) in argument.reasons {
    if reason is :zero(product) {
      name = product.names.first_where(each => stated.quantities.signs(each) is :zero)
      return :cannot_be_zero(name else panic("a product is zero only if a factor is"))
    }
  }

  cited = citing.behind(search.survey, argument).keys().sorted().map(at => stated.comparisons[at])
  :circular(led_by(comparison, cited))
}

// Returns a circle with one claim first, and each other one once.
fn led_by(first: Comparison, circle: [Comparison]) -> List<Comparison> {
  var claims: List<Comparison> = [first]
  for comparison in circle {
    is_turned_round = not comparison.is_strict() and claims.has(comparison.turned_round())
    if not is_turned_round { claims.push_unique(comparison) }
  }

  claims
}

// What's larger than something isn't zero, and nor is what's the same size as something that isn't.
//
// `Grounds.nonzero` goes by the same rule, but it's part of the proved check, and says what each
// conclusion rests on. This one takes every claim as true, even one that isn't accepted yet, and
// returns narrower signs for the search to start from. A quantity that's declared zero stays so
// here, and nothing follows from it, so that the search can find the conflict and name it.
fn with_zeros_ruled_out(quantities: Quantities, comparisons: [Comparison]) -> Quantities {
  var narrowed = copy quantities, has_changed = true
  while has_changed {
    has_changed = false
    for comparison in comparisons {
      if comparison.is_strict() or not narrowed.side_may_be_zero(comparison.small) {
        if narrow_to_nonzero(edit narrowed, comparison.large) { has_changed = true }
      }

      if not comparison.is_strict() and not narrowed.side_may_be_zero(comparison.large) {
        if narrow_to_nonzero(edit narrowed, comparison.small) { has_changed = true }
      }
    }
  }

  narrowed
}

// If a side is one term, marks its factors as not zero. Returns whether that's news.
fn narrow_to_nonzero(edit quantities: Quantities, side: Sum) -> Bool {
  term = side.only_term() else return false
  var is_news = false
  for name in term.key.names {
    if quantities.signs(name).may_be_zero
        and quantities.signs(name).intersection(:nonzero) is some(signs) {
      quantities.declared[name] = signs
      is_news = true
    }
  }

  is_news
}

// Returns the quantities that have come to be zero, or not to be.
fn differing_names(before: Quantities, after: Quantities) -> List<Text> {
  after.declared.filter_map((name, signs) => {
    if signs.squared() != before.signs(name).squared() { some(name) } else { none }
  })
}
