// The signs of ratios, and what's said when a divisor may be zero.

import rough
import ./helpers { assess, declare_all, given, positive, signs_of, texts }

test "terms are put over one bottom, and cancel there" {
  found = assess(
    positive("V R1 R2 F v n dn"),
    each("V*R2/(R1 + R2) - V", "1/(1/R1 + 1/R2) - R1", "(F + v*(n + dn))/(n + dn) - (F + v*n)/n"),
  )

  expect found.signs == :negative and found.relies_on.is_empty()
}

test "a negative divisor turns the sign round" {
  expect signs_of(given("a > b", :negative), "1/a - 1/b") == :positive
  expect signs_of(given("a > b; c > d"), "(a - b)*(c - d)/((b - a)*e)") == :negative
}

const over_a_gap: List<Text> = ["1/(a - b)", "(a - b)/(a - b)", "1/(a - b) - 1/(a - b)"]

test "a divisor that may be zero leaves every sign, even if it cancels" {
  formula = over_a_gap[each(0..3)]
  expect "{assess(given(""), formula)}".lines() == [
    "sign: positive, negative or zero",
    "may divide by zero: a - b",
    "kept: {rough.parse(formula)}",
    "open: a against b",
    "to settle: Which is larger in size, a or b?",
  ]

  facts = given("b > a")
  expect signs_of(facts, over_a_gap[0]) == :negative
  expect signs_of(facts, over_a_gap[1]) == :positive
  expect signs_of(facts, over_a_gap[2]) == :zero
}

test "a divisor that's known to be zero is refused" {
  expect assess(given("a = b"), over_a_gap[each(0..3)]) fails :divides_by_zero("a - b")
  expect assess(
    given(""),
    each("1/0", "0/0", "a/(b - b)", "1/(c - d) + 1/(1/0)"),
  ) fails :divides_by_zero("0")
  expect assess(given(""), each("c/0 + 1/b", "1/b + c/0")) fails :divides_by_zero("0")
  expect "{rough.Refusal.divides_by_zero("a - b")}" == "divides by zero: a - b"
}

test "a nested divisor counts, and its names have to be declared" {
  found = assess(given("", :nonnegative), each("1/(1/a)", "a/a", "0*(1/a)"))
  expect texts(found.doubtful_divisors) == ["a"] and found.questions == [:sign("a")]
  expect texts(assess(given(""), "1/(1/a - 1/b)").doubtful_divisors) == ["(b - a)/(a*b)"]
  expect assess(given(""), each("x/x", "1/x - 1/x", "1/(a*x/x)")) fails :not_declared("x")
}

test "only the factors of a divisor that may be zero are asked about, and nothing is set aside" {
  facts = given("a: nonzero; b: nonnegative; c: positive; d: positive; e << c", :unknown)
  found = assess(facts, "(c + e + f)/(a*b*(c + d))")
  expect found.questions == [:sign("b")] and found.set_aside.is_empty()
}

test "negligibility is listed if it keeps a divisor from zero, whatever else is found" {
  facts = given("e << 1")
  found = assess(facts, "(1 - 5*e)/(1 - 5*e)")
  expect found.signs == :positive

  for rest in ["1", "0", "(a - b)", "1/(a - b)"] {
    scaled = assess(facts, "{rest}*(1 - 5*e)/(1 - 5*e)")
    expect texts(scaled.relies_on) == ["e is negligible beside 1"] and scaled.margin.to_int() == 5
  }
}

test "the questions are about whichever of the top and the bottom is open" {
  var facts = given("")
  declare_all(edit facts, "x", :nonzero)
  expect texts(assess(facts, "1/a - 1/b").questions) == ["Which is larger in size, b or a?"]
  expect assess(facts, "a/x").signs == :nonzero and assess(facts, "a/x").questions == [:sign("x")]
  expect texts(assess(facts, "(a - b)/x").questions)
    == ["Which is larger in size, a or b?", "What is the sign of x?"]
}

test "each dwarfed term of the top is set aside over the whole bottom" {
  facts = positive("price cost fee", "price > cost; fee << price")
  found = assess(facts, "(price + fee)/(price - cost + fee)")
  expect "{found.kept}" == "price/(fee + price - cost)"
  expect texts(found.set_aside.map(aside => aside.term)) == ["fee/(fee + price - cost)"]

  parts = assess(given("b << a"), "1/a + 1/b")
  expect "{parts.kept}" == "1/b" and texts(parts.set_aside.map(aside => aside.term)) == ["1/a"]
}

test "decimals are weighed exactly, and leave the factors of a product apart" {
  facts = given("a > b; c > d; e > f")
  expect signs_of(facts, "0.1 + 0.2 - 0.3") == :zero
  expect signs_of(facts, "0.3*a - 0.29*b") == :positive
  expect signs_of(facts, "0.29*a - 0.3*b") == :unknown
  expect signs_of(facts, "e + 0.5*(a - b)*(c - d) - 0.75*f") == :positive
}
