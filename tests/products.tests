// What follows from the signs of a product's factors.

import rough
import ./helpers { assess, declare_all, given, signs_of, texts }

test "a product of sums has the sign of its factors" {
  facts = given("a > b; c > d; e > f")
  expect signs_of(facts, "(a - b)*(c - d)") == :positive
  expect signs_of(facts, "-3*e*(a - b)*(d - c)*(f - e)") == :negative
  expect signs_of(facts, "2*((a - b)*(c - d) + e) - f") == :positive
  expect signs_of(facts, "(a - b)*(c - d) - f") == :unknown
}

test "a square isn't negative" {
  facts = given("", :unknown)
  expect signs_of(facts, "(a + b + c)*(c + b + a)") == :nonnegative
  expect signs_of(facts, "(a - b)*(b - a) - 1") == :negative
  expect signs_of(facts, "(a - b)*(a - b)*(a - b)") == :unknown
}

test "a product isn't zero if no factor is, whether or not it's written as one" {
  var facts = given("")
  declare_all(edit facts, "x y", :nonzero)
  expect signs_of(facts, each("x*y*(a + b)", "x*y*a + x*y*b")) == :nonzero
}

test "what a factor relies on, the product relies on" {
  found = assess(given("b << a; c > d; f << e"), "(a - 5*b)*(c - d)*(e + f)")
  expect found.signs == :positive and found.margin.to_int() == 5
  expect texts(found.relies_on) == ["b is negligible beside a"]
}

test "an expression that's built from itself many times over stays small" {
  facts = given("a > b; c > d")
  var level = rough.parse("(a - b)*(c - d)")
  for _ in 0..200 { level = level.plus(level) }
  for _ in 0..20 { level = level.plus(rough.parse("e").times(level)) }
  expect facts.assess(level).signs == :positive
}

// What's listed here would change if a factor's terms were weighed in the order they're written.
test "a factor with a common term taken out relies on no more than it needs" {
  found = assess(given("c = a; c << e; b << e; b << a"), "(2*b*e + 2*b*c - 2*b*b)*(d + 1)/(4*b)")
  expect found.signs == :positive and texts(found.relies_on) == ["b is negligible beside a"]
}
