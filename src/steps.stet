// Remembers how a ratio was put together. The sign of x/(a - b) + y/(c - d) may be plain from its
// two parts, and hard to see once they're over one bottom.
//
// Steps are only a hint. What's concluded from one is about the fraction that it really comes to.

import ./fraction { Fraction }

// Each fraction in a step has no divisors, or is what an earlier step came to.
internal type Step =
  | sum(List<Fraction>)
  | negation(Fraction)
  | product(Fraction, Fraction)
  | quotient(Fraction, Fraction)

// Returns the steps behind two operands, and then the one that combines them. Those that they share
// are listed once, or an expression that's built from itself would keep doubling in length.
internal fn combined(take steps: List<Step>, others: [Step], take last: Step) -> List<Step> {
  added = others.filter(other => not steps.has(other))
  steps + added + [last]
}

// A run of additions is one step, so that its subtotals needn't all be stored and assessed.
internal fn with_addend(
  take steps: List<Step>,
  total: Fraction,
  others: [Step],
  addend: Fraction,
) -> List<Step> {
  var addends = List<Fraction>()
  match take steps.pop() {
    some(:sum(earlier)) => addends = earlier
    some(step) => {
      steps.push(step)
      addends.push(total)
    }
    none => addends.push(total)
  }

  addends.push(addend)
  combined(steps, others, :sum(addends))
}
