// Sorts a sum's terms into those that matter and those that are dwarfed.
//
// Only a term that doesn't cancel can dwarf another, whether it would cancel with a like term or by
// equal sizes. No sign is ever worked out from the kept terms alone.

import ./canceling
import ./check { sizes_of }
import ./comparison { Comparison }
import ./deciding
import ./expr { Expr }
import ./fraction { Fraction }
import ./polynomial { Polynomial }
import ./product { Product }
import ./search { Search }
import ./signs { Signs }
import ./sum { Sum, total }
import ./value { Value }
import ./world { World }

// A term that's negligible beside the largest terms of its expression that don't cancel, and isn't
// known to decide the result.
pub data SetAside {
  term: Expr,

  // The declarations of negligibility that show it. There's at least one.
  because: List<Comparison>,
}

// The same for a term of a top or a bottom, by itself.
internal data Dwarfed { term: Sum, because: List<Comparison> }

internal spec fn total_set_aside(set_aside: [SetAside], world: World) -> Value {
  last = set_aside.last() else return world.whole(0)
  total_set_aside(set_aside[..set_aside.size - 1], world).plus(last.term.value(world))
}

internal spec fn total_dwarfed(terms: [Dwarfed], world: World) -> Int {
  terms.sum(small => small.term.value(world))
}

internal spec fn SetAside.is_explained_by(self, comparisons: [Comparison]) -> Bool {
  explains(@because, comparisons)
}

internal spec fn explains(because: [Comparison], comparisons: [Comparison]) -> Bool {
  not because.is_empty()
    and every reason in because { reason.relation is :dwarfs and comparisons.has(reason) }
}

// Puts each of a top's dwarfed terms over the whole bottom.
internal fn over(terms: [Dwarfed], bottom: Polynomial) -> List<SetAside> {
  claim result.size == terms.size
  claim every at in 0..terms.size { identical(result[at].because, terms[at].because) }
  claim every world: World {
    total_set_aside(result, world)
      .can_replace(Value { top: total_dwarfed(terms, world), bottom: bottom.value(world) })
  }

  var set_aside = List<SetAside>()
  for done, small in terms {
    invariant every world: World {
      total_set_aside(set_aside, world).can_replace(Value {
        top: total_dwarfed(terms[..done], world),
        bottom: bottom.value(world),
      })
    }

    term = expr.of_fraction(Fraction { top: Polynomial { sum: small.term }, bottom: copy bottom })
    prove every world: World {
      total_set_aside(set_aside, world).plus(term.value(world)).can_replace(Value {
        top: total_dwarfed(terms[..done], world) + small.term.value(world),
        bottom: bottom.value(world),
      })
    }

    set_aside.push(SetAside { term, because: small.because })
  }

  set_aside
}

// Returns the terms that are kept, and those that are set aside. Returns none if each term is
// dwarfed by the others, which can only be true if they're all zero. `signs` are the sum's.
internal fn split(edit search: Search, sum: Sum, signs: Signs) -> (Sum, List<Dwarfed>)? {
  claim if sum.is_zero() { result is not none }
  claim if result is some((kept, set_aside)) {
    (set_aside.is_empty() or not kept.is_zero())
      and (every aside in set_aside { explains(aside.because, old search.premises.comparisons) })
      and every world: World {
        kept.value(world) + total_dwarfed(set_aside, world) == sum.value(world)
      }
  }

  if not search.survey.is_near_negligibility(sum) { return (sum, []) }

  reasons = reasons_for_dwarfed(edit search, sum)
  var dwarfed = Sum.zero()
  for product, count in sum.terms {
    if reasons.has(product) { dwarfed.add_term(product, count) }
  }

  if dwarfed.is_zero() { return (sum, []) }
  if dwarfed == sum { return none }

  needed = deciding.terms_to_keep(edit search, sum, dwarfed, signs)
  var kept = Sum.zero(), set_aside = List<Dwarfed>()
  terms = sum.ordered_terms()
  for done, term in terms {
    invariant every world: World {
      kept.value(world) + total_dwarfed(set_aside, world) == total(terms[..done], world)
    }

    if reasons.get(term.key) is some(because) and not needed.terms.has(term.key) {
      set_aside.push(Dwarfed { term: Sum.of(term.key, term.value), because })
    } else {
      kept.add_term(term.key, term.value)
    }
  }

  if kept.is_zero() { panic("a term that isn't dwarfed is kept") }

  (kept, set_aside)
}

// Returns the product of each term that's dwarfed, with the negligibilities that show it.
fn reasons_for_dwarfed(edit search: Search, sum: Sum) -> Map<Product, List<Comparison>> {
  claim identical(search.premises, old search.premises)
  claim every _, because in result { explains(because, search.premises.comparisons) }

  var leftover = canceling.of(edit search, sum)
  var reasons = dwarfed_by(edit search, sum, leftover.terms_of(sum))

  // Large terms that come to no more than the dwarfed ones can't dwarf them after all. Each round
  // leaves smaller terms to do the dwarfing.
  for _ in 0..sum.terms.size {
    if reasons.is_empty() or not leftover.cancel_down_to(reasons.keys()) { break }

    reasons = dwarfed_by(edit search, sum, leftover.terms_of(sum))
  }

  reasons
}

fn dwarfed_by(edit search: Search, sum: Sum, uncanceled: Sum) -> Map<Product, List<Comparison>> {
  claim identical(search.premises, old search.premises)
  claim every _, because in result { explains(because, search.premises.comparisons) }

  factor = search.ample_factor(sizes_of(sum))
  sizes = sizes_of(uncanceled)
  large = large_term(edit search, uncanceled)
  var reasons = Map<Product, List<Comparison>>()
  for product, count in sum.terms {
    // The other terms dwarf this one if they outweigh an ample multiple of it. Often one of them
    // dwarfs most of the rest, and trying that first saves comparing every two terms.
    multiple = Sum.of(product, count.abs().mul(factor))
    var because = negligibility_behind(edit search, (copy large).minus(multiple))
    if because.is_empty() {
      because = negligibility_behind(edit search, (copy sizes).minus(multiple))
    }

    // Anything outweighs zero, so a negligibility in that argument would be there by chance.
    if not because.is_empty() and not has_to_be_zero(edit search, product) {
      reasons[product] = because
    }
  }

  reasons
}

fn has_to_be_zero(edit search: Search, product: Product) -> Bool {
  search.premises.quantities.product_signs(product).may_be_zero
    and search.argue(Sum.of(product).negated()) is not none
}

// Returns the size of a term's product. If one is known to be the largest, it's that one.
fn large_term(edit search: Search, sum: Sum) -> Sum {
  var large = Sum.zero()
  for product, _ in sum.terms {
    if search.argue(Sum.of(product).minus(large)) is not none { large = Sum.of(product) }
  }

  large
}

// Returns the declarations of negligibility in an argument for the goal, if there is one.
fn negligibility_behind(edit search: Search, goal: Sum) -> List<Comparison> {
  claim every reason in result {
    reason.relation is :dwarfs and search.premises.comparisons.has(reason)
  }

  argument = search.argue(goal) else return []
  argument.negligibilities(search.premises)
}
