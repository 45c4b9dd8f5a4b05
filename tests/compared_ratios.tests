// Ratios and decimals as the sides of comparisons.

import rough { Facts }
import ./helpers { assess, declare_all, given, positive, refusal, signs_of, state, texts }

test "a circle of ratios is refused, and printed as it was stated" {
  ratios = ["a/b", "b/c", "c/a"]
  last = each(0..3)
  earlier = ratios.filter(ratio => ratio != ratios[last])
  expect refusal(given("{earlier[0]} > 1; {earlier[1]} > 1"), "{ratios[last]} > 1")
    == "circular: {ratios[last]} is larger than 1; {earlier[0]} is larger than 1; "
      + "{earlier[1]} is larger than 1"
}

test "ratios of the same size are printed as ratios, whichever way round they're used" {
  expect refusal(given("a/b = 0.5"), "2*a > b")
    == "circular: 2*a is larger than b; 1/2 is the same size as a/b"
  expect refusal(given("a/b = 0.5"), "b/a > 2")
    == "circular: b/a is larger than 2; a/b is the same size as 1/2"
  expect signs_of(given("a/b = 0.5"), "b/a - 2") == :zero
}

test "a decimal bounds a ratio exactly" {
  facts = positive("out supply", "out/supply > 0.9")
  expect signs_of(facts, each("out - 0.8*supply", "out - 0.9*supply")) == :positive
  expect signs_of(facts, "out - 0.95*supply") == :unknown
}

test "a negligible ratio is listed as a ratio, with the margin that it needs" {
  facts = positive("R1 R2", "R1/R2 << 1")
  found = assess(facts, "R2/(R1 + R2) - 0.99")
  expect found.signs == :positive and found.margin.to_int() == 99
  expect texts(found.relies_on) == ["R1/R2 is negligible beside 1"]
  expect texts([found.relies_on[0].small_side(), found.relies_on[0].large_side()]) == ["R1/R2", "1"]
  expect texts(found.set_aside[0].because) == ["R1/R2 is negligible beside 1"]
}

fn accounts() -> Facts {
  var facts = positive("gain fee")
  declare_all(edit facts, "loss", :negative)
  declare_all(edit facts, "x y", :unknown)
  facts
}

test "the names in a ratio stand for their sizes, and its sums are printed with bars" {
  var facts = accounts()
  state(edit facts, "gain/(fee + loss) > 1")
  expect signs_of(facts, "gain + loss - fee") == :positive
  expect texts(assess(facts, "gain/(fee + loss)").doubtful_divisors) == ["fee + loss"]
  expect refusal(facts, "(fee + loss)/(-2*gain) > 0.5")
    == "circular: (|fee| + |loss|)/(2*gain) is larger than 1/2; "
      + "gain/(|fee| + |loss|) is larger than 1"
}

test "neither a top nor a divisor may both add and subtract, even if it cancels" {
  var facts = accounts()
  expect state(edit facts, "gain/(gain - fee) > 1") fails :not_a_size("gain/(gain - fee)")
  expect state(edit facts, "1 << 1 - fee/gain") fails :not_a_size("(gain - fee)/gain")
  expect state(edit facts, "1/(1/(gain - fee)) = 1") fails :not_a_size("gain - fee")
  expect state(edit facts, "fee + 0/(gain - fee) > 1") fails :not_a_size("gain - fee")
  expect state(edit facts, "1 > 0/gain") fails :not_a_size("0")
}

test "a divisor has to be known not to be zero already" {
  var facts = accounts()
  stated = each("gain/x > 2", "2 = gain/x", "gain*x/x << 1", "1 > 1/(1/-x)")
  expect refusal(facts, stated) == "may divide by zero: x"
  expect refusal(facts, "x: zero; {stated}") == "divides by zero: x"
  expect refusal(facts, each("x: nonzero; {stated}", "x > y; {stated}")) == "accepted"
}

test "a divisor that's a sum is zero only if all its terms are" {
  facts = accounts()
  expect refusal(facts, "gain/(x + y) > 2") == "may divide by zero: |x| + |y|"
  expect refusal(facts, "x + y > fee; gain/(x + y) > 2") == "accepted"
  expect refusal(facts, "fee = loss; gain/(fee + loss) > 2") == "accepted"
  expect refusal(facts, "1/x + 1/0 > 2") == "divides by zero: 0"
  expect refusal(facts, "2 > gain*z/z") == "z isn't declared"
}

const sides: List<Text> = [
  "1",
  "0.9",
  "a",
  "a/b",
  "a/(b + c)",
  "d/(b + c)",
  "b/(b + c)",
  "(a + d)/c",
  "e/c",
  "f/(2*b*e + 2*c*e)",
  "1/a + 1/b",
  "(d + e)/(b + c)/(a + 1)",
  "f/(b + c)/(d + 1)",
]

test "a comparison of two ratios settles their difference, even if they share a divisor" {
  (first, second) = (sides[each(0..sides.size)], sides[each(0..sides.size)])
  var facts = given("")
  state(edit facts, "{first} > {second}") catch :circular(_) {
    expect not signs_of(facts, "{first} - ({second})").may_be_positive
    return
  }

  expect signs_of(facts, "{first} - ({second})") == :positive
  expect state(edit facts, "{second} {each(">", "=")} {first}") fails :circular(_)
}

test "what's kept doesn't go the other way, where it takes a shared divisor to see that" {
  facts = given("a/(d + e) > b/(d + e); (b + c)/(d + e) > a/(d + e); c << a")
  found = assess(facts, "(a - b - c)/(d + e)")
  expect found.signs == :negative and found.set_aside.is_empty()
  expect signs_of(facts, "(a - b)/(d + e)") == :positive
}
