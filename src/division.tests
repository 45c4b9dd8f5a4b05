import ./helpers { sum_of }

fn divided(sum: Str, divisor: Str) -> Text {
  "{exactly(sum_of(sum), sum_of(divisor)) else return "inexact"}"
}

expect divided("a*a*a - b*b*b", "a - b") == "a*a + a*b + b*b"
expect divided("6*a*b - 4*b", "-2*b") == "2 - 3*a"
expect divided("0", "a + b") == "0"

test "a quotient has to be whole, and leave nothing over" {
  (sum, divisor) = each(("a*a + b*b", "a + b"), ("3*a", "2"), ("a", "a*b"), ("a", "0"), ("0", "0"))
  expect divided(sum, divisor) == "inexact"
}

type Count = Int where -3 <= it <= 3

fn drawn(counts: [Count; 6]) -> Sum {
  products = ["1", "a", "b", "a*a", "a*b", "b*c*c"]
  sum_of(List.filled_by(6, at => "{counts[at]}*{products[at]}").join(" + "))
}

test "dividing undoes multiplying" (first: [Count; 6], second: [Count; 6]) {
  (factor, divisor) = (drawn(first), drawn(second))
  if not divisor.is_zero() { expect exactly(factor.times(divisor), divisor) == factor }
}

fn common(first: Str, second: Str = "0") -> Text {
  term = common_term(sum_of(first), sum_of(second))
  "{Sum.of(term.key, term.value)}"
}

expect common("-6*a*a*b - 4*a*a*a*c") == "2*a*a"
expect common("6*a*b", "9*b*c + 15*b") == "3*b"
expect common("a + b", "2*a") == "1"

test "dividing by a common term gives what long division does" (counts: [Count; 6]) {
  sum = drawn(counts).times(sum_of(each("1", "6*a*c")))
  if sum.is_zero() { return }

  term = common_term(sum)
  expect reordered(by_term(sum, term.key, term.value)).terms.entry_list()
    == exactly(sum, Sum.of(term.key, term.value))?.terms.entry_list()
}
