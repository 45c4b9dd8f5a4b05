// What follows from multiplying comparisons together, numbers and all.

import rough
import ./helpers { assess, given, numbered, positive, refusal, signs_of, state, texts }

const box = "2 > a; 3 > b; 4 > c"

test "a volume is below the product of its bounds, and may be just below" {
  found = assess(given(box), "24 - a*b*c")
  expect found.signs == :positive and found.relies_on.is_empty()
  expect signs_of(given(box), "23 - a*b*c") == :unknown
  expect refusal(given(box), "a*b*c > 23") == "accepted"
}

test "a circle through numbers is listed in full, whichever of its claims comes last" {
  var claims: List<Text> = ["2 > w", "3 > h", "4 > d", "d*h*w > 24"]
  last = claims.remove(each(0..4))
  facts = positive("w h d", claims.join("; "))
  expect refusal(facts, last)
    == "circular: {([last] + claims).join("; ").replace(">", "is larger than")}"
}

test "the margin of a negligibility allows for the numbers that it's multiplied with" {
  found = assess(given("{box}; e << 1"), "1 - e*a*b*c")
  expect found.signs == :positive and found.margin.to_int() == 24
  expect texts(found.relies_on) == ["e is negligible beside 1"]
  expect "{found.kept}" == "1"
}

test "a bound on a cube is a bound on its root" {
  facts = given("a*a*a > 8")
  expect signs_of(facts, "a - 2") == :positive and signs_of(facts, "a - 3") == :unknown
  expect refusal(facts, each("2 > a", "a = 2")).starts_with("circular: ")
  expect refusal(facts, "3 > a") == "accepted"
  expect signs_of(given("a*a*a = 8"), "a - 2") == :zero
}

test "no numbers make up for a negligibility in a circle" {
  expect given(each("1 << 6*b; 4 > b*b*b", "4 > b*b*b; 1 << 6*b")) fails :circular(_)
}

test "a quantity is zero if the comparisons would otherwise be a circle" {
  expect signs_of(given("b = b*b; b*c = b + 2*c", :nonnegative), "c") == :zero
  expect signs_of(given("a*b = 2*b; a*a*a > 8; c = b", :unknown), "b*b*b - c") == :zero
  expect signs_of(given("a = b; b = c; c: zero", :nonnegative), "1 - a*a*a") == :positive
}

test "bounds are multiplied for one negative term, beside any positive ones" {
  expect signs_of(given(box), "d + 24 - a*b*c") == :positive
  expect given("{box}; a*b*c > 24 + d") fails :circular(_)
}

test "the numbers count to their last digit" {
  huge = "1{"0".repeat(30)}"
  facts = given("{huge} > a; {huge} > b; {huge} > c")
  (cube, just_below) = ("1{"0".repeat(90)}", "9".repeat(90))
  expect refusal(facts, "a*b*c > {cube}").starts_with("circular: ")
  expect refusal(facts, "a*b*c > {just_below}") == "accepted"
  expect signs_of(facts, "{cube} - a*b*c") == :positive
  expect signs_of(facts, "{just_below} - a*b*c") == :unknown
}

test "a margin is shared between the negligibilities that are multiplied" {
  expect assess(given("1 << 6*b"), "b*b*b - 4").margin.to_int() == 10
  expect assess(given("e << 1; 1000 > a"), "1 - e*e*e*a*a*a").margin.to_int() == 1000
}

// Declares that each quantity is larger than the square of the next, and that the last is over 2.
fn chain_of_squares(length: Size) -> rough.Facts {
  var facts = positive("y {numbered("x", length + 1)}")
  for n in 0..length { state(edit facts, "x{n} > x{n + 1}*x{n + 1}") }
  state(edit facts, "x{length} > 2; y*y*y > x0")
  facts
}

test "an argument is passed over only if its numbers are too long to write out" {
  expect signs_of(chain_of_squares(18), "y - 1000") == :positive
  expect signs_of(chain_of_squares(70), "y - 1000") == :unknown
  expect refusal(chain_of_squares(70), "1000 > y").starts_with("circular: ")
}

test "an argument that's too long doesn't hide a short one" {
  var facts = chain_of_squares(30)
  state(edit facts, each("x0 > 1000", "x0 > 10*x30*x30*x30*x30*x30*x30*x30", "1 << x30"))
  expect signs_of(facts, "y - 10") == :positive
}

test "equal terms cancel though they share a factor that may have any sign" {
  facts = given("a: positive; a*a*a*b = 8*b", :unknown)
  expect signs_of(facts, "a*b - 2*b") == :zero and signs_of(facts, "a*b - 3*b") == :unknown
}

test "a margin that's too long doesn't hide an argument with a short one" {
  var facts = positive(numbered("x", 31))
  for n in 0..30 { state(edit facts, "x{n}*x{n} > x{n + 1}") }
  state(edit facts, "1 << x30; 1 << 6*x0*x0*x0")
  expect signs_of(facts, "x0 - 3") == :positive
}

test "a narrowing is refused if it lets a circle through numbers be divided out" {
  var facts = given("a*a*a*b = 8*b; 2 > a", :nonnegative)
  expect facts.narrow("b", :positive) fails :circular(_)
}
