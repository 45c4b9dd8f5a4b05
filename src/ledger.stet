// Works out the sign of an expression that may divide, if its divisors are known not to be zero.
//
// It goes through the steps that built the expression. Each one's sign is taken from its operands'
// where that's enough, and otherwise from its own top and bottom.

import ./expr { Expr }
import ./fraction { Fraction }
import ./polynomial { Polynomial }
import ./premises { Premises }
import ./refusal { Refusal }
import ./signs { Signs }
import ./steps { Step }
import ./sum { Sum }
import ./verdict { Reliance, Verdict }
import ./world { World }

// If some divisors may be zero, they're `doubtful`, and the verdict leaves every sign.
internal data Judgment { verdict: Verdict, doubtful: List<Fraction> = [] }

internal fn judge(premises: Premises, expression: Expr) -> Judgment fails Refusal {
  claim if succeeds {
    every world: World {
      if result.verdict.reliance.is_met(premises, world) {
        result.verdict.signs.allows(expression.value(world).signed())
          and (not result.doubtful.is_empty() or not expression.divides_by_zero(world))
      }
    }
  }

  claim if succeeds and not result.doubtful.is_empty() { result.verdict.signs is :unknown }

  var ledger = Ledger { premises }, doubtful = List<Fraction>()
  for step in expression.steps {
    if ledger.outcome(step) is some(entry) { ledger.entries.push(entry) }
  }

  for divisor in expression.divisors {
    found = ledger.entry(divisor)?.verdict else verdict.of(premises, divisor.top)
    if found.signs is :zero { fail :divides_by_zero("{divisor}") }

    if found.signs.may_be_zero {
      doubtful.push(divisor)
    } else {
      ledger.given = ledger.given.joined(found.reliance)
    }
  }

  found = if doubtful.is_empty() {
    ledger.entry(expression.fraction)?.verdict else ledger.by_top_and_bottom(expression.fraction)
  } else {
    Verdict { signs: :unknown }
  }

  Judgment { verdict: Verdict { ..found, reliance: found.reliance.joined(ledger.given) }, doubtful }
}

// A fraction that has a value, and what's known of its sign.
data Entry { fraction: Fraction, verdict: Verdict }

// `given` is what it takes to show that the divisors which have passed so far aren't zero.
type Ledger { premises: read Premises, given: Reliance = Reliance {}, entries: List<Entry> = [] }

// Returns none if the fraction isn't known to have a value.
fn Ledger.entry(edit self, fraction: Fraction) -> Entry? fails Refusal {
  if @entries.last_where(entry => entry.fraction == fraction) is some(entry) { return entry }
  if not fraction.bottom.sum.is_one() { return none }

  entry = Entry { fraction, verdict: @by_top_and_bottom(fraction) }
  @entries.push(entry)
  entry
}

// Returns what a step comes to, unless it may divide by zero.
fn Ledger.outcome(edit self, step: Step) -> Entry? fails Refusal {
  match step {
    :sum(addends) => {
      var parts = List<Entry>()
      for addend in addends { parts.push(try @entry(addend)) }
      @sum(parts)
    }
    :negation(operand) => {
      found = (try @entry(operand)).verdict
      Entry {
        fraction: operand.negated(),
        verdict: Verdict { ..found, signs: found.signs.negated() },
      }
    }
    :product(left, right) => {
      found = (try @entry(left)).verdict.times((try @entry(right)).verdict)
      @sharpened(Entry { fraction: left.times(right), verdict: found })
    }
    :quotient(left, right) => {
      divisor = (try @entry(right)).verdict
      if divisor.signs.may_be_zero { return none }

      @given = @given.joined(divisor.reliance)
      found = (try @entry(left)).verdict.times(divisor)
      @sharpened(Entry { fraction: left.over(right), verdict: found })
    }
  }
}

// The top of a whole sum may be very long, so that's only weighed if its parts leave it open.
fn Ledger.sum(self, parts: [Entry]) -> Entry fails Refusal {
  var total = added(parts)
  if @is_settled(total) { return total }

  pools = pooled(parts)
  if 1 < pools.size < parts.size {
    var subtotals = List<Entry>()
    for pool in pools { subtotals.push(@running_total(pool)) }
    total = @with_second(total, added(subtotals))
    if @is_settled(total) { return total }
  }

  @with_second(total, @running_total(parts))
}

fn added(parts: [Entry]) -> Entry {
  var total = copy parts[0]
  for part in parts[1..] { total = total.plus(part) }
  total
}

fn Entry.plus(take self, other: Entry) -> Entry {
  Entry { verdict: @verdict.plus(other.verdict), fraction: @fraction.plus(other.fraction) }
}

// Groups the parts whose bottoms differ only by numbers and names, as c and -d do in x/(a - b) +
// c - d.
fn pooled(parts: [Entry]) -> List<List<Entry>> {
  var keys = List<List<Sum>>(), pools = List<List<Entry>>()
  for part in parts {
    key = part.fraction.bottom.sums()
    if keys.find(key) is some(at) {
      pools[at].push(part)
    } else {
      keys.push(key)
      pools.push([part])
    }
  }

  pools
}

// Adds up the parts in order. A subtotal is weighed if the parts after it all push the same way,
// since its sign could then settle the sum's.
fn Ledger.running_total(self, parts: [Entry]) -> Entry fails Refusal {
  var total = copy parts[0]
  for at in 1..parts.size {
    total = total.plus(parts[at])
    var rest = Signs.zero
    for part in parts[at + 1..] { rest = rest.plus(part.verdict.signs) }
    if not rest.is_two_way() { total = @sharpened(total) }
  }

  total
}

// Whether another way of finding an entry's sign couldn't do better.
fn Ledger.is_settled(self, entry: Entry) -> Bool {
  entry.verdict.signs.is_definite() and entry.verdict.reliance.count_beyond(@given) == 0
}

fn Ledger.sharpened(self, take entry: Entry) -> Entry fails Refusal {
  if @is_settled(entry) { return entry }

  found = entry.verdict.with_second(@by_top_and_bottom(entry.fraction), @given)
  Entry { fraction: entry.fraction, verdict: found }
}

// Adds what was found by adding up the same parts another way.
fn Ledger.with_second(self, take entry: Entry, other: Entry) -> Entry fails Refusal {
  if not (copy entry.fraction).minus(other.fraction).top.is_zero() {
    panic("a sum came to two different things")
  }

  Entry { fraction: entry.fraction, verdict: entry.verdict.with_second(other.verdict, @given) }
}

fn Ledger.by_top_and_bottom(self, fraction: Fraction) -> Verdict fails Refusal {
  claim if succeeds {
    every world: World {
      if fraction.value(world).exists() {
        result.allows(@premises, world, fraction.value(world).signed())
      }
    }
  }

  top = @of_top(fraction)
  if top.signs is :zero | :unknown { return top }

  top.times(verdict.of_nonzero(@premises, fraction.bottom))
}

// Comparing a/(b + c) with d/(b + c) says how a*(b + c) and d*(b + c) compare. The top of their
// difference is just a - d, so that's also weighed times the divisor.
fn Ledger.of_top(self, fraction: Fraction) -> Verdict fails Refusal {
  claim if succeeds {
    every world: World { result.allows(@premises, world, fraction.top.value(world)) }
  }

  var found = verdict.of(@premises, fraction.top), tried = List<Sum>()
  for comparison in @premises.comparisons {
    if found.signs.is_definite() { break }

    divisor = Polynomial { sum: comparison.shared_divisor(fraction.bottom) else continue }
    if tried.has(divisor.sum) { continue }

    tried.push(divisor.sum)
    of_divisor = verdict.of(@premises, divisor)
    if of_divisor.signs.may_be_zero { continue }

    multiplied = verdict.of(@premises, Polynomial { sum: fraction.top.sum.times(divisor.sum) })
    found = found.with_second(multiplied.times(of_divisor), @given)
  }

  found
}
