// Says roughly what a ratio comes to.
//
// It isn't enough that a term is dwarfed by another. To leave it out has to change the top, or the
// bottom, by a negligible part of what's left, and what's left may nearly cancel.

import ./check { sizes_of }
import ./citing
import ./comparison { Comparison }
import ./dwarfed
import ./expr { Expr }
import ./fraction { Fraction }
import ./polynomial { Polynomial }
import ./quantities { Quantities }
import ./search { Search }
import ./sum { Sum }
import ./verdict { Reliance }

// A simpler expression, which is off by only a negligible part of itself.
pub data RoughForm {
  form: Expr,

  // The declarations of negligibility that show it. There's at least one.
  because: List<Comparison>,
}

// `kept_top` is the top without its dwarfed terms. Returns none if nothing can be dropped.
internal fn of(edit search: Search, fraction: Fraction, kept_top: Sum) -> RoughForm? {
  claim if result is some(rough) {
    dwarfed.explains(rough.because, old search.premises.comparisons)
  }

  (kept_bottom, _) =
    dwarfed.split(edit search, fraction.bottom.sum, :unknown) else (copy fraction.bottom.sum, [])
  var cited = Set<Size>()
  top = simplified(edit search, fraction.top, kept_top, edit cited)
  bottom = simplified(edit search, fraction.bottom, kept_bottom, edit cited)
  because = Reliance { positions: cited.keys() }.listed(search.premises)
  if because.is_empty() { return none }

  RoughForm { form: expr.of_fraction(Fraction { top, bottom }), because }
}

// Returns the kept terms if they can stand for the whole, and adds the comparisons that show it to
// `cited`. Otherwise it returns the whole.
fn simplified(
  edit search: Search,
  whole: Polynomial,
  kept: Sum,
  edit cited: Set<Size>,
) -> Polynomial {
  claim identical(search.premises, old search.premises)

  dropped = (copy whole.sum).minus(kept)
  if dropped.is_zero() { return whole }

  multiples = sizes_of(dropped).times_number(search.ample_factor(sizes_of(whole.sum)))
  for floor in floors(search.premises.quantities, kept) {
    cited.add_all(cited_for_dwarfing(edit search, floor, multiples) else continue)
    return Polynomial { sum: kept }
  }

  whole
}

// Returns sums of sizes that a sum's own size is at least. Each takes the terms that the same
// unknown signs bear on to push one way, and all the others to push against them.
fn floors(quantities: Quantities, sum: Sum) -> List<Sum> {
  var found = List<Sum>()
  for pushes in quantities.pushes(sum) {
    others = sizes_of(sum).minus(sizes_of(pushes))
    found.push(pushes.negated().minus(others))
    found.push(pushes.minus(others))
  }

  found
}

// Returns the comparisons which show that negligibility puts each of the multiples under the floor.
// They're taken one at a time, so that a negligibility which is about one can't vouch for another.
fn cited_for_dwarfing(edit search: Search, floor: Sum, multiples: Sum) -> Set<Size>? {
  claim identical(search.premises, old search.premises)

  var cited = Set<Size>()
  for product, count in multiples.terms {
    argument = try search.argue((copy floor).minus(Sum.of(product, count)))
    if argument.negligibilities(search.premises).is_empty() { return none }

    cited.add_all(citing.behind(search.survey, argument))
  }

  cited
}
