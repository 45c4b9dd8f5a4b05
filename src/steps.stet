// Remembers how a ratio was put together. The sign of x/(a - b) + y/(c - d) may be plain from its
// two parts, and hard to see once they're over one bottom.
//
// Steps are only a hint. What's concluded from one is about the fraction that it really comes to.

import ./fraction { Fraction }
import ./raising { Raised }

// Each fraction in a step has no divisors, or is what an earlier step came to.
internal type Step =
  | sum(List<Fraction>)
  | negation(Fraction)
  | product(Fraction, Fraction)
  | quotient(Fraction, Fraction)
  | power(Raised)

// They're shared, since each expression that's built from a ratio has all of that one's steps.
internal type Steps = List<Frozen<Step>>

// Returns the steps behind two operands, and then the one that combines them. Those that they share
// are listed once, or an expression that's built from itself would keep doubling in length.
internal fn combined(take steps: Steps, others: Steps, take last: Step) -> Steps {
  added = others.filter(other => not steps.has(other))
  steps + added + [Frozen.of(last)]
}

// A run of additions is one step, so that its subtotals needn't all be stored and assessed.
internal fn with_addend(
  take steps: Steps,
  total: Fraction,
  others: Steps,
  addend: Fraction,
) -> Steps {
  var addends: List<Fraction> = if steps.last() is some(:sum(earlier)) { earlier } else { [total] }
  if addends.size > 1 { _ = steps.pop() }

  addends.push(addend)
  combined(steps, others, :sum(addends))
}
