// Works out the sign of an expression that may divide, if its divisors are known not to be zero.
//
// It goes through the steps that built the expression. Each one's sign is taken from its operands'
// where that's enough, and otherwise from its own top and bottom.

import ./entry { Entry, all_hold }
import ./expr { Expr, has_zero }
import ./fraction { Fraction }
import ./polynomial { Polynomial }
import ./premises { Premises }
import ./raising { Raised }
import ./refusal { Refusal }
import ./chains { Chains }
import ./steps { Step }
import ./sum { Sum }
import ./verdict { Reliance, Verdict }
import ./world { World }

// If some divisors may be zero, they're `doubtful`, and the verdict leaves every sign.
internal data Judgment { verdict: Verdict, doubtful: List<Fraction> = [] }

internal fn judge(premises: Premises, expression: Expr) -> Judgment fails Refusal {
  claim if succeeds {
    every world: World {
      if result.verdict.reliance.is_met(premises, world) {
        result.verdict.signs.allows(expression.value(world).signed())
          and (not result.doubtful.is_empty() or not expression.divides_by_zero(world))
      }
    }
  }

  claim if succeeds and not result.doubtful.is_empty() { result.verdict.signs is :unknown }
  claim if succeeds and result.doubtful.is_empty() and expression.is_zero() {
    result.verdict.signs is :zero
  }

  claim if expression.is_zero() and not expression.is_ratio() {
    succeeds and result.doubtful.is_empty() and result.verdict.reliance.positions.is_empty()
  }

  chains = Chains(premises, if expression.is_ratio() { premises.positions() } else { [] })
  var ledger = Ledger { premises, chains }, doubtful = List<Fraction>()
  for step in expression.steps { ledger.take_step(step) }

  for done, divisor in expression.divisors {
    invariant every world: World {
      if doubtful.is_empty() and ledger.applies_to(world) {
        not has_zero(expression.divisors[..done], world)
      }
    }

    if not ledger.passes(divisor) { doubtful.push(divisor) }
  }

  found = if not doubtful.is_empty() {
    Verdict { signs: :unknown }
  } else if expression.is_zero() {
    Verdict { signs: :zero }
  } else {
    ledger.entry(expression.fraction)?.verdict else ledger.by_top_and_bottom(expression.fraction)
  }

  Judgment { verdict: Verdict { ..found, reliance: found.reliance.joined(ledger.given) }, doubtful }
}

// `given` is what it takes to show that the divisors which have passed so far aren't zero.
type Ledger {
  premises: read Premises,
  chains: Chains,
  given: Reliance = Reliance {},
  entries: List<Entry> = [],
}
  claim every world: World {
    if @given.is_met(@premises, world) { all_hold(@entries, @premises, world) }
  }

spec fn Ledger.applies_to(self, world: World) -> Bool { @given.is_met(@premises, world) }

// Returns none if the fraction isn't known to have a value.
fn Ledger.entry(edit self, fraction: Fraction) -> Entry? fails Refusal {
  claim identical(@premises, old @premises) and identical(@given, old @given)
  claim if succeeds and result is some(found) {
    every world: World {
      found.fraction.value(world) == fraction.value(world)
        and (not @applies_to(world) or found.holds(@premises, world))
    }
  }

  if @entries.last_where(earlier => earlier.fraction.is_built_like(fraction)) is some(earlier) {
    return earlier
  }

  if not fraction.bottom.sum.is_one() { return none }

  found = Entry { fraction, verdict: @by_top_and_bottom(fraction) }
  @entries.push(found)
  found
}

// Returns whether a divisor is known not to be zero. What it takes to show that is then given.
fn Ledger.passes(edit self, divisor: Fraction) -> Bool fails Refusal {
  claim identical(@premises, old @premises)
  claim every world: World {
    if @applies_to(world) {
      (old self).applies_to(world) and (fails or not result or divisor.top.value(world) != 0)
    }
  }

  found = @entry(divisor)?.verdict else verdict.of(@premises, divisor.top)
  if found.signs is :zero { fail :divides_by_zero("{divisor}") }
  if found.signs.may_be_zero { return false }

  @given = (copy @given).joined(found.reliance)
  true
}

// Enters what a step comes to, unless it may divide by zero.
fn Ledger.take_step(edit self, step: Step) fails Refusal {
  claim identical(@premises, old @premises)

  outcome = match step {
    :sum(addends) => @sum(@all_entries(addends) else return)
    :negation(operand) => (@entry(operand) else return).negated()
    :product(left, right) => @sharpened((@entry(left) else return).times(@entry(right) else return))
    :power(power) => @raised(@entry(power.base) else return, power)
    :quotient(left, right) => {
      divisor = @entry(right) else return
      if not @passes(right) { return }

      @sharpened((@entry(left) else return).over(divisor))
    }
  }

  @entries.push(outcome)
}

fn Ledger.all_entries(edit self, fractions: [Fraction]) -> List<Entry>? fails Refusal {
  claim identical(@premises, old @premises) and identical(@given, old @given)
  claim if succeeds and result is some(found) {
    every world: World {
      if @applies_to(world) { all_hold(found, @premises, world) }
    }
  }

  var found = List<Entry>()
  for fraction in fractions { found.push(try @entry(fraction)) }

  found
}

fn Ledger.raised(self, base: Entry, power: Raised) -> Entry fails Refusal {
  claim if succeeds {
    every world: World {
      if base.holds(@premises, world) and base.fraction.value(world) == power.base.value(world) {
        result.holds(@premises, world)
      }
    }
  }

  signs = base.verdict.signs
  if signs.is_definite() or not signs.may_be_zero { return @sharpened(base.raised(power)) }

  // A lower power may be known to be zero, where the base isn't.
  var product = copy base
  for _ in 1..power.count { product = @sharpened(product.times(base)) }

  product
}

// The top of a whole sum may be very long, so that's only weighed if its parts leave it open.
fn Ledger.sum(self, parts: [Entry]) -> Entry fails Refusal {
  claim if succeeds {
    every world: World {
      if all_hold(parts, @premises, world) { result.holds(@premises, world) }
    }
  }

  var total = entry.total(parts)
  if @is_settled(total) { return total }

  if @pooled_total(parts) is some(pooled) {
    total = total.with_second(pooled, @given)
    if @is_settled(total) { return total }
  }

  total.with_second(@running_total(parts), @given)
}

// First adds up the parts whose bottoms differ only by numbers and names, such as the last two of
// x/(a - b) + c - d. Returns none if that's all of them, or no two.
fn Ledger.pooled_total(self, parts: [Entry]) -> Entry? fails Refusal {
  claim if succeeds and result is some(total) {
    every world: World {
      if all_hold(parts, @premises, world) { total.holds(@premises, world) }
    }
  }

  var pools = List<List<Sum>>()
  for part in parts { pools.push_unique(part.fraction.bottom.sums()) }
  if not (1 < pools.size < parts.size) { return none }

  var subtotals = List<Entry>()
  for pool in pools {
    invariant every world: World {
      if all_hold(parts, @premises, world) { all_hold(subtotals, @premises, world) }
    }

    subtotals.push(@running_total(parts.filter(part => part.fraction.bottom.sums() == pool)))
  }

  entry.total(subtotals)
}

// Adds up the parts in order. A subtotal is weighed if the parts after it all push the same way,
// since its sign could then settle the sum's.
fn Ledger.running_total(self, parts: [Entry]) -> Entry fails Refusal {
  claim if succeeds {
    every world: World {
      if all_hold(parts, @premises, world) { result.holds(@premises, world) }
    }
  }

  var total = copy parts[0]
  for at in 1..parts.size {
    total = total.plus(parts[at])
    if push_one_way(parts[at + 1..]) { total = @sharpened(total) }
  }

  total
}

fn push_one_way(parts: [Entry]) -> Bool {
  parts.all(part => not part.verdict.signs.may_be_negative)
    or parts.all(part => not part.verdict.signs.may_be_positive)
}

// Whether another way of finding an entry's sign couldn't do better.
fn Ledger.is_settled(self, found: Entry) -> Bool {
  found.verdict.signs.is_definite() and found.verdict.reliance.count_beyond(@given) == 0
}

fn Ledger.sharpened(self, take found: Entry) -> Entry fails Refusal {
  claim if succeeds {
    every world: World {
      if (old found).holds(@premises, world) { result.holds(@premises, world) }
    }
  }

  if @is_settled(found) { return found }

  second = @by_top_and_bottom(found.fraction)
  Entry { verdict: found.verdict.with_second(second, @given), fraction: found.fraction }
}

fn Ledger.by_top_and_bottom(self, fraction: Fraction) -> Verdict fails Refusal {
  claim if succeeds {
    every world: World {
      if fraction.value(world).exists() {
        result.allows(@premises, world, fraction.value(world).signed())
      }
    }
  }

  top = @of_top(fraction)
  if top.signs is :zero | :unknown { return top }

  top.times(verdict.of_nonzero(@premises, fraction.bottom))
}

// Comparing a/(b + c) with d/(b + c) says how a*(b + c) and d*(b + c) compare. The top of their
// difference is just a - d, so that's also weighed times the divisor.
fn Ledger.of_top(self, fraction: Fraction) -> Verdict fails Refusal {
  claim if succeeds {
    every world: World { result.allows(@premises, world, fraction.top.value(world)) }
  }

  var found = verdict.of(@premises, fraction.top)
  if found.signs.is_definite() { return found }

  for divisor in @canceled_divisors(fraction) {
    invariant every world: World { found.allows(@premises, world, fraction.top.value(world)) }

    second = verdict.by_way_of(@premises, fraction.top, Polynomial { sum: divisor }) else continue
    found = found.with_second(second, @given)
    if found.signs.is_definite() { break }
  }

  found
}

// Returns what may have canceled from a top, if it's the difference of sides that were compared.
fn Ledger.canceled_divisors(self, fraction: Fraction) -> List<Sum> {
  shared = @premises.comparisons.filter_map(stated => stated.shared_divisor(fraction.bottom))
  var divisors = List<Sum>()
  for divisor in shared + @chains.canceled_from(fraction.top.sum) { divisors.push_unique(divisor) }
  divisors
}
