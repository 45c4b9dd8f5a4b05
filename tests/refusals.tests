// Which declarations are turned down.

import rough { Signs }
import ./helpers { declare_all, given, state }

test "a circle is refused, whatever it's made of and whatever the signs" {
  circle = each(
    "a > a",
    "a << a",
    "a > b; b > a",
    "a > b; a << b",
    "a > b; c << b; c > a",
    "a > b; a = b",
    "a > b; b = a",
    "a = b; b = c; c > a",
    "a > b; b*c > a*c",
    "a > b; b*b > a*a",
    "a*b > c*d; c*e > a*f; d*f > b*e",
    "a << 1; a*a > a",
    "a > b + c; b > a",
    "a > b + c; b + c > a",
    "a > 2*b; b*b*b > a*a*a",
    "1000*a > b; a << b",
    "a << b; 1000*a > b",
    "a + b > c; a << c; b << c",
    "1 > 2",
    "1 << 1000",
  )

  expect given(circle, each(Signs.positive, :negative, :nonnegative, :unknown)) fails :circular(_)
}

test "claims that can all be true are accepted" {
  _ = given(
    each(
      "a > b; a > b",
      "a > b; b << a",
      "a = a",
      "a = b; b = c; c = a",
      "a > b; b > c; a > c",
      "a > b; a > c; b + c > a",
      "a > b; 2*b > a",
      "a > b; b*c > a*d",
      "a*a > a",
      "2 > 1",
    )
  )
}

test "a refusal names the circle and nothing else, and changes nothing" {
  var facts = given("a > b; e > f; c << b")
  state(edit facts, "c > a") catch e {
    expect "{e}" == "circular: c is larger than a; a is larger than b; c is negligible beside b"
  }

  expect state(edit facts, "c > a") fails :circular(_)
  state(edit facts, "a > c")
}

test "zero isn't larger than anything" {
  var facts = given("")
  declare_all(edit facts, "z", :zero)
  expect state(edit facts, each("z > a", "a << z*b", "a = z")) fails :cannot_be_zero("z")
  state(edit facts, "a > z; z << b")
}

test "a side has to be a size" {
  expect given("a - b > c") fails :not_a_size("a - b")
  expect given("a > b - b") fails :not_a_size("0")
  expect given("a > g") fails :not_declared("g")
  expect given("-a > b; b > a") fails :circular(_)
}

test "a sign can be narrowed, but not against what's declared" {
  var facts = given("a > b; c = d; c = 2*d", :nonnegative)
  expect facts.narrow("a", :negative) fails :no_sign_left("a")
  expect facts.narrow("a", :nonpositive) fails :cannot_be_zero("a")
  expect facts.narrow("c", :positive) fails :circular(_)
  expect facts.narrow("g", :positive) fails :not_declared("g")
  facts.narrow("b", :nonzero)
  expect facts.assess(rough.parse("b")).signs == :positive
}
