// Which declarations are turned down.

import rough { Facts, Signs }
import ./helpers { declare_all, given, positive, refusal, refusal_to_assess, state }

test "a circle is refused, whatever it's made of and whatever the signs" {
  circle = each(
    "a > a",
    "a << a",
    "a > b; b > a",
    "a > b; a << b",
    "a > b; c << b; c > a",
    "a > b; a = b",
    "a > b; b = a",
    "a = b; b = c; c > a",
    "a = b; a*a*a > b*b*b",
    "a = b; b = c; c = d; a*e > d*e",
    "a*c = b*c; a > b; c > d",
    "a > b; b*c > a*c",
    "a > b; b*b > a*a",
    "a*b > c*d; c*e > a*f; d*f > b*e",
    "a << 1; a*a > a",
    "a > b + c; b > a",
    "a > b + c; b + c > a",
    "a > 2*b; b*b*b > a*a*a",
    "1000*a > b; a << b",
    "a << b; 1000*a > b",
    "a + b > c; a << c; b << c",
    "1 > 2",
    "1 << 1000",
  )

  expect given(circle, each(Signs.positive, :negative, :nonnegative, :unknown)) fails :circular(_)
}

test "claims that can all be true are accepted" {
  _ = given(
    each(
      "a > b; a > b",
      "a > b; b << a",
      "a = a",
      "a = b; b = c; c = a",
      "a > b; b > c; a > c",
      "a > b; a > c; b + c > a",
      "a > b; 2*b > a",
      "a > b; b*c > a*d",
      "a*a > a",
      "2 > 1",
    )
  )
}

test "a refusal names the circle and nothing else, and changes nothing" {
  var facts = given("a > b; e > f; c << b")
  state(edit facts, "c > a") catch e {
    expect "{e}" == "circular: c is larger than a; a is larger than b; c is negligible beside b"
  }

  expect state(edit facts, "c > a") fails :circular(_)
  state(edit facts, "a > c")
}

test "zero isn't larger than anything" {
  var facts = given("")
  declare_all(edit facts, "z", :zero)
  expect state(edit facts, each("z > a", "a << z*b", "a = z")) fails :cannot_be_zero("z")
  state(edit facts, "a > z; z << b")
}

test "a side has to be a size" {
  expect given("a - b > c") fails :not_a_size("a - b")
  expect given("a > b - b") fails :not_a_size("0")
  expect given("a > g") fails :not_declared("g")
  expect given("-a > b; b > a") fails :circular(_)
}

test "a sign can be narrowed, but not against what's declared" {
  var facts = given("a > b; c = d; c = 2*d", :nonnegative)
  expect facts.narrow("a", :negative) fails :no_sign_left("a")
  expect facts.narrow("a", :nonpositive) fails :cannot_be_zero("a")
  expect facts.narrow("c", :positive) fails :circular(_)
  expect facts.narrow("g", :positive) fails :not_declared("g")
  facts.narrow("b", :nonzero)
  expect facts.assess(rough.parse("b")).signs == :positive
}

test "equal products needn't have equal factors, while a common one may be zero" {
  _ = given("a*c = b*c; a > b", :nonnegative)
}

test "a contradiction that isn't a circle can be accepted, and is reported where it shows" {
  facts = given("2*a*b > a*a + b*b")
  expect facts.assess(rough.parse("(a - b)*(a - b)")) fails :contradictory
}

test "each refusal says what's wrong" {
  var facts = positive("a b")
  declare_all(edit facts, "z", :zero)
  expect refusal_to_declare(facts, "2x")
    == "\"2x\" isn't a name: use letters, digits and _, and no digit first"
  expect refusal_to_declare(facts, "a") == "a is already declared"
  expect refusal(facts, "a: negative") == "a was declared not to have that sign"
  expect refusal(facts, "z > a") == "z can't both be zero and have the size that it's said to"
  expect refusal(facts, "a - b > 1")
    == "a - b can't be compared: a side can't be 0, or both add and subtract"

  state(edit facts, "2*a*b > a*a + b*b")
  expect refusal_to_assess(facts, "(a - b)*(a - b)") == "the facts can't all be true"
}

fn refusal_to_declare(take facts: Facts, name: Str) -> Text {
  _ = facts.declare(name, :positive) catch refused { return "{refused}" }
  "accepted"
}

const sides: List<Text> = [
  "a", "b", "c", "1", "2*a", "a*b", "a*c", "b*c", "b*b", "a + b", "b + 2*c", "a*a + 1",
]

// The claims are arbitrary, so those that are accepted may still contradict each other.
test "once a claim is accepted, its opposite is refused" (
  signs: [Signs; 3],
  claims: [(u8, u8, u8); 6],
) {
  var facts = Facts.new()
  for at, own in signs { _ = facts.declare(sides[at], own) }
  for (left, kind, right) in claims {
    (first, second) = (sides[left % sides.size], sides[right % sides.size])
    state(edit facts, "{first} {[">", "<<", "="][kind % 3]} {second}") catch rough.Refusal(_) {
      continue
    }

    opposite = if kind % 3 == 1 { "{first} > {second}" } else { "{second} > {first}" }
    expect state(edit facts, opposite) fails :circular(_) | :cannot_be_zero(_)
    _ = facts.assess(rough.parse("({first} - ({second}))*(a - b) + c")) catch :contradictory {
      return
    }
  }
}
