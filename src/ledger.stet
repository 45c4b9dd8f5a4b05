// Works out the sign of an expression that may divide, if its divisors are known not to be zero.

import ./expr { Expr }
import ./fraction { Fraction }
import ./premises { Premises }
import ./refusal { Refusal }
import ./verdict { Reliance, Verdict }
import ./world { World }

// `given` is what it takes to show that the divisors which have passed so far aren't zero.
type Ledger { premises: read Premises, given: Reliance = Reliance {} }

// If some divisors may be zero, they're `doubtful`, and the verdict leaves every sign.
internal data Judgment { verdict: Verdict, doubtful: List<Fraction> = [] }

internal fn judge(premises: Premises, expression: Expr) -> Judgment fails Refusal {
  claim if succeeds {
    every world: World {
      if result.verdict.reliance.is_met(premises, world) {
        result.verdict.signs.allows(expression.value(world).signed())
          and (not result.doubtful.is_empty() or not expression.divides_by_zero(world))
      }
    }
  }

  claim if succeeds and not result.doubtful.is_empty() { result.verdict.signs is :unknown }

  var ledger = Ledger { premises }, doubtful = List<Fraction>()
  for divisor in expression.divisors {
    found = verdict.of(premises, divisor.top)
    if found.signs is :zero { fail :divides_by_zero("{divisor}") }

    if found.signs.may_be_zero {
      doubtful.push(divisor)
    } else {
      ledger.given = ledger.given.joined(found.reliance)
    }
  }

  found = if doubtful.is_empty() {
    ledger.by_top_and_bottom(expression.fraction)
  } else {
    Verdict { signs: :unknown }
  }

  Judgment { verdict: Verdict { ..found, reliance: found.reliance.joined(ledger.given) }, doubtful }
}

fn Ledger.by_top_and_bottom(self, fraction: Fraction) -> Verdict fails Refusal {
  claim if succeeds {
    every world: World {
      if fraction.value(world).exists() {
        result.allows(@premises, world, fraction.value(world).signed())
      }
    }
  }

  top = verdict.of(@premises, fraction.top)
  if top.signs is :zero | :unknown { return top }

  top.times(verdict.of_nonzero(@premises, fraction.bottom))
}
