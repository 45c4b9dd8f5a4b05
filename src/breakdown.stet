// What an answer says besides the sign: which terms matter, what it roughly is, and what's still
// open.

import ./comparison { Comparison }
import ./dwarfed { SetAside, explains, total_set_aside }
import ./expr { Expr }
import ./fraction { Fraction }
import ./ledger
import ./polynomial { Polynomial }
import ./questions { Open }
import ./refusal { Refusal }
import ./roughly { RoughForm }
import ./search { Search }
import ./signs { Signs }
import ./sum { Sum }
import ./value { adding_shares }
import ./verdict
import ./world { World }

internal data Breakdown {
  kept: Expr,
  set_aside: List<SetAside> = [],
  rough_form: RoughForm? = none,
  open: Open,
}

spec fn Breakdown.is_sound(self, expression: Expr, comparisons: [Comparison]) -> Bool {
  (@set_aside.is_empty() or not @kept.is_zero())
    and (every aside in @set_aside { aside.is_explained_by(comparisons) })
    and (if @rough_form is some(rough) {
      expression.is_ratio() and explains(rough.because, comparisons)
    })
    and every world: World {
      @kept.value(world)
        .plus(total_set_aside(@set_aside, world))
        .can_replace(expression.value(world))
    }
}

// For an expression whose divisors aren't zero. `signs` are its own.
internal fn of(edit search: Search, expression: Expr, signs: Signs) -> Breakdown fails Refusal {
  claim if expression.is_zero() { succeeds }
  claim if succeeds { result.is_sound(expression, old search.premises.comparisons) }

  if expression.is_zero() {
    return Breakdown { kept: expr.of(Sum.zero()), open: Open {} }
  }

  Fraction { top, bottom } = expression.fraction
  bottom_signs = verdict.of_nonzero(search.premises, bottom).signs
  top_signs = if bottom_signs.is_definite() {
    signs.times(bottom_signs)
  } else {
    verdict.of(search.premises, top).signs
  }

  var (kept, small) = dwarfed.split(edit search, top.sum, top_signs)
    else if signs.may_be_zero { (copy top.sum, []) } else { fail :contradictory }

  // That only weighs the top, and more may be known of the kept terms once they're over the bottom.
  if expression.is_ratio() and signs.is_definite() and not small.is_empty() {
    of_kept = ledger.judge(search.premises, over(kept, bottom)).verdict
    if of_kept.signs.intersection(signs) is none { (kept, small) = (copy top.sum, []) }
  }

  var open = Open {}
  if not signs.is_definite() {
    if not top_signs.is_definite() { open.add_factors(edit search, top) }
    if not bottom_signs.is_definite() { open.add_factors(edit search, bottom) }
  }

  kept_part = over(kept, bottom)
  set_aside = dwarfed.over(small, bottom)
  if kept_part.is_zero() and not set_aside.is_empty() { panic("what's kept isn't zero") }

  prove every world: World {
    kept_part.value(world)
      .plus(total_set_aside(set_aside, world))
      .can_replace(expression.value(world))
  } by {
    adding_shares(
      kept_part.value(world),
      total_set_aside(set_aside, world),
      kept.value(world),
      dwarfed.total_dwarfed(small, world),
      bottom.value(world),
    )
  }

  Breakdown {
    kept: kept_part,
    set_aside,
    rough_form: if expression.is_ratio() {
      roughly.of(edit search, expression.fraction, kept)
    } else {
      none
    },
    open,
  }
}

fn over(top: Sum, bottom: Polynomial) -> Expr {
  expr.of_fraction(Fraction { top: Polynomial { sum: top }, bottom })
}

// For an expression with divisors that may be zero.
internal fn of_doubtful(edit search: Search, expression: Expr, divisors: [Fraction]) -> Breakdown
    fails Refusal {
  claim if succeeds {
    result.is_sound(expression, old search.premises.comparisons)
      and result.set_aside.is_empty()
      and result.rough_form is none
  }

  var open = Open {}
  for divisor in divisors { open.add_divisor(edit search, divisor.top) }
  Breakdown { kept: expression, open }
}
