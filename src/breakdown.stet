// What an answer says besides the sign: which terms matter, what it roughly is, and what's still
// open.

import ./dwarfed { SetAside, total_set_aside }
import ./expr { Expr }
import ./fraction { Fraction }
import ./polynomial { Polynomial }
import ./questions { Open }
import ./refusal { Refusal }
import ./roughly { RoughForm }
import ./search { Search }
import ./signs { Signs }
import ./verdict
import ./world { World }

internal data Breakdown {
  kept: Expr,
  set_aside: List<SetAside> = [],
  rough_form: RoughForm? = none,
  open: Open,
}

// For an expression whose divisors aren't zero. `signs` are its own.
internal fn of(edit search: Search, expression: Expr, signs: Signs) -> Breakdown fails Refusal {
  Fraction { top, bottom } = expression.fraction
  bottom_signs = verdict.of_nonzero(search.premises, bottom).signs
  top_signs = if bottom_signs.is_definite() {
    signs.times(bottom_signs)
  } else {
    verdict.of(search.premises, top).signs
  }

  (kept, small) = dwarfed.split(edit search, top.sum, top_signs)
    else if signs.may_be_zero { (copy top.sum, []) } else { fail :contradictory }

  var open = Open {}
  if not signs.is_definite() {
    if not top_signs.is_definite() { open.add_factors(edit search, top) }
    if not bottom_signs.is_definite() { open.add_factors(edit search, bottom) }
  }

  Breakdown {
    kept: expr.of_fraction(Fraction { top: Polynomial { sum: kept }, bottom }),
    set_aside: dwarfed.over(small, bottom),
    rough_form: if expression.is_ratio() {
      roughly.of(edit search, expression.fraction, kept)
    } else {
      none
    },
    open,
  }
}

// For an expression with divisors that may be zero.
internal fn of_doubtful(edit search: Search, expression: Expr, divisors: [Fraction]) -> Breakdown
    fails Refusal {
  var open = Open {}
  for divisor in divisors { open.add_divisor(edit search, divisor.top) }
  Breakdown { kept: expression, open }
}
