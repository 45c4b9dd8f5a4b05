// Whole powers, as a user meets them.

import rough
import ./helpers { given }

fn raised(base: Str, exponent: Int) -> Text { "{rough.parse(base).power(exponent)}" }

test "a call raises any expression to a whole power" {
  expect raised("a + b", 2) == "a*a + 2*a*b + b*b" and raised("a - b", 1) == "a - b"
  expect raised("-a", 3) == "-a*a*a" and raised("2", 64) == "18446744073709551616"
  expect raised("a", -2) == "1/(a*a)" and raised("-2*a/b", -3) == "-b*b*b/(8*a*a*a)"
  expect raised(each("a", "0", "a - a", "a/b", "1/0"), 0) == "1"
}

test "a call is refused beyond 999 either way, and says what the limit is" {
  expect raised("10", 999) == "1{"0".repeat(999)}" and raised("10", -999) == "1/1{"0".repeat(999)}"

  exponent = each(1000, -1000, Int.max_value(), Int.min_value())
  expect rough.number(1).power(exponent) fails :exponent_out_of_range
  expect "{rough.Refusal.exponent_out_of_range}" == "an exponent runs from -999 to 999"
}

test "a power of 0 is positive whatever its base is, unless that may divide by zero" {
  facts = given("b: zero; c: nonzero", :unknown)
  expect facts.assess(rough.parse(each("a", "b", "0", "a/c")).power(0)).signs == :positive
  expect facts.assess(rough.parse("1/b").power(0)) fails :divides_by_zero("b")

  found = facts.assess(rough.parse("1/a").power(0))
  expect found.signs == :unknown and found.doubtful_divisors == [rough.parse("a")]
}
