// Whole powers, as a user meets them.

import rough
import ./helpers { assess, declare_all, given, positive, refusal, signs_of, state }

fn raised(base: Str, exponent: Int) -> Text { "{rough.parse(base).power(exponent)}" }

test "a call raises any expression to a whole power" {
  expect raised("a + b", 2) == "a*a + 2*a*b + b*b" and raised("a - b", 1) == "a - b"
  expect raised("-a", 3) == "-a*a*a" and raised("2", 64) == "18446744073709551616"
  expect raised("a", -2) == "1/(a*a)" and raised("-2*a/b", -3) == "-b*b*b/(8*a*a*a)"
  expect raised(each("a", "0", "a - a", "a/b", "1/0"), 0) == "1"
}

test "a call is refused beyond 999 either way, and says what the limit is" {
  expect raised("10", 999) == "1{"0".repeat(999)}" and raised("10", -999) == "1/1{"0".repeat(999)}"

  exponent = each(1000, -1000, Int.max_value(), Int.min_value())
  expect rough.number(1).power(exponent) fails :exponent_out_of_range
  expect "{rough.Refusal.exponent_out_of_range}" == "an exponent runs from -999 to 999"
}

test "a power of 0 is positive whatever its base is, unless that may divide by zero" {
  facts = given("b: zero; c: nonzero", :unknown)
  expect facts.assess(rough.parse(each("a", "b", "0", "a/c")).power(0)).signs == :positive
  expect facts.assess(rough.parse("1/b").power(0)) fails :divides_by_zero("b")

  found = facts.assess(rough.parse("1/a").power(0))
  expect found.signs == :unknown and found.doubtful_divisors == [rough.parse("a")]
}

test "compound interest beats simple interest" {
  var facts = positive("P r")
  found = assess(facts, "P*(1 + r)^12 - P*(1 + 12*r)")
  expect found.signs == :positive and found.relies_on.is_empty()

  state(edit facts, "r << 1")
  expect "{assess(facts, "P*(1 + r)^12 - P*(1 + 12*r)").kept}" == "66*P*r*r"
}

test "a negative power is a ratio, and has a rough form" {
  facts = positive("r", "r << 1")
  found = assess(facts, "(1 + r)^-3 - (1 - 3*r)")
  expect found.signs == :positive
  expect found.rough_form is some(rough_form) and "{rough_form.form}" == "6*r*r"
}

test "an even power isn't negative, and an odd one goes the way of its base" {
  expect signs_of(given(""), "(a - b)^2") == :nonnegative
  expect signs_of(given("b > a"), each("(a - b)^2", "(a - b)^-2")) == :positive
  expect signs_of(given("b > a"), each("(a - b)^3", "(a - b)^-3")) == :negative
}

test "a negative power divides by its base" {
  expect assess(given(""), "(a - b)^-2").doubtful_divisors == [rough.parse("a - b")]
  expect assess(given(""), "0^-1") fails :divides_by_zero("0")
  expect refusal(given("", :unknown), "a^-2 > b") == "may divide by zero: a"
}

test "a power can be a side wherever what it comes to can" {
  var facts = positive("v w", "2 > v")
  expect signs_of(facts, "8 - v^3") == :positive
  expect state(edit facts, "v^3 > 8") fails :circular(_)
  expect state(edit facts, "(v - w)^2 > 1") fails :not_a_size(_)
  expect refusal(facts, "(v + w)^2 > w^-2; (v - w)^0 > w") == "accepted"
}

test "a squared sum in a side is the square of the sum of sizes" {
  var facts = positive("gain fee")
  declare_all(edit facts, "loss", :negative)
  state(edit facts, "gain > (fee + loss)^2")
  found = assess(facts, "gain - (fee - loss)^2")
  expect found.signs == :positive and found.relies_on.is_empty()
}

test "a series may begin with a power of 0, whatever is known of its base" {
  expect signs_of(given("", :unknown), "a^0") == :positive
  expect signs_of(given("a: zero; b: positive", :unknown), "b*a^0 + c*a^1 + d*a^2") == :positive
}

test "a power of 0 counts as 1 in a sum of ratios" {
  facts = given("a > b; c > d")
  expect signs_of(facts, "(1/e - 1/f)^0 + e/(a - b) + f/(c - d)") == :positive
}

test "a large negative power has the same report as one over the power" {
  facts = positive("r")
  found = assess(facts, "(1 + r)^-100")
  expect found.signs == :positive and "{found}" == "{assess(facts, "1/(1 + r)^100")}"
}

test "a negative power lists its base as the divisor, and goes its way once that's known" {
  expect assess(given(""), "(a - b)^-3").doubtful_divisors == [rough.parse("a - b")]
  expect signs_of(given("b > a"), "(a - b)^-3") == :negative
}

test "a power is zero where a lower one is known to be" {
  expect signs_of(given("a*a + b*b = 2*a*b"), each("((a - b)/c)^2", "((a - b)/c)^5")) == :zero
}
