// Sorts a sum's terms into those that matter and those that are dwarfed.
//
// It works on terms that have already been canceled, so only a term that's still there can dwarf
// another. No sign is ever worked out from the kept terms alone.

import ./check { sizes_of }
import ./comparison { Comparison }
import ./expr { Expr }
import ./search { Search }
import ./sum { Sum }

// A term that's negligible beside the largest terms of its expression.
pub data SetAside {
  term: Expr,

  // The declarations of negligibility that show it. There's at least one.
  because: List<Comparison>,
}

// Returns the terms that are kept, and those that are set aside. Returns none if each term is
// dwarfed by the others, which can only be true if they're all zero.
internal fn split(edit search: Search, sum: Sum) -> (Sum, List<SetAside>)? {
  var kept = Sum.zero(), set_aside = List<SetAside>()
  if not search.premises.comparisons.any(comparison => comparison.relation is :dwarfs) {
    return (sum, [])
  }

  sizes = sizes_of(sum)
  factor = search.ample_factor(sizes)
  large = large_term(edit search, sum)
  for term in sum.ordered_terms() {
    // The other terms dwarf this one if they outweigh an ample multiple of it. Often one of them
    // dwarfs most of the rest, and trying that first saves comparing every two terms.
    multiple = Sum.of(term.key, term.value.abs().mul(factor))
    var because = negligibility_behind(edit search, (copy large).minus(multiple))
    if because.is_empty() {
      because = negligibility_behind(edit search, (copy sizes).minus(multiple))
    }

    if because.is_empty() {
      kept.add_term(term.key, term.value)
    } else {
      set_aside.push(SetAside { term: expr.of(Sum.of(term.key, term.value)), because })
    }
  }

  if kept.is_zero() and not set_aside.is_empty() { return none }

  (kept, set_aside)
}

// Returns the size of a term's product. If one is known to be the largest, it's that one.
fn large_term(edit search: Search, sum: Sum) -> Sum {
  var large = Sum.zero()
  for product, _ in sum.terms {
    if search.argue(Sum.of(product).minus(large)) is not none { large = Sum.of(product) }
  }

  large
}

// Returns the declarations of negligibility in an argument for the goal, if there is one.
fn negligibility_behind(edit search: Search, goal: Sum) -> List<Comparison> {
  argument = search.argue(goal) else return []
  positions =
    Set.of(argument.reasons.flat_map(((reason, _)) => reason.comparisons())).keys().sorted()
  positions
    .map(at => search.premises.comparisons[at])
    .filter(comparison => comparison.relation is :dwarfs)
}
