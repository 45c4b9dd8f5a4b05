// What follows from multiplying comparisons together, numbers and all.

import ./helpers { assess, given, positive, refusal, signs_of, state, texts }

const box = "2 > a; 3 > b; 4 > c"

test "a volume is below the product of its bounds, and may be just below" {
  found = assess(given(box), "24 - a*b*c")
  expect found.signs == :positive and found.relies_on.is_empty()
  expect signs_of(given(box), "23 - a*b*c") == :unknown
  expect refusal(given(box), "a*b*c > 23") == "accepted"
}

test "a circle through numbers is listed in full, whichever of its claims comes last" {
  var claims: List<Text> = ["2 > w", "3 > h", "4 > d", "d*h*w > 24"]
  last = claims.remove(each(0..4))
  var facts = positive("w h d")
  state(edit facts, claims.join("; "))
  expect refusal(facts, last)
    == "circular: {([last] + claims).join("; ").replace(">", "is larger than")}"
}

test "the margin of a negligibility allows for the numbers that it's multiplied with" {
  found = assess(given("{box}; e << 1"), "1 - e*a*b*c")
  expect found.signs == :positive and found.margin.to_int() == 24
  expect texts(found.relies_on) == ["e is negligible beside 1"]
  expect "{found.kept}" == "1"
}

test "a bound on a cube is a bound on its root" {
  facts = given("a*a*a > 8")
  expect signs_of(facts, "a - 2") == :positive and signs_of(facts, "a - 3") == :unknown
  expect refusal(facts, each("2 > a", "a = 2")).starts_with("circular: ")
  expect refusal(facts, "3 > a") == "accepted"
  expect signs_of(given("a*a*a = 8"), "a - 2") == :zero
}

test "no numbers make up for a negligibility in a circle" {
  expect given(each("1 << 6*b; 4 > b*b*b", "4 > b*b*b; 1 << 6*b")) fails :circular(_)
}
