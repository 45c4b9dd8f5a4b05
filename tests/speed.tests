// No kind of comparison should keep a user waiting. What fails these tests is their time limit.

import random
import rough { Facts }
import ./helpers { assess, given, numbered, positive, state }

test "a sum of forty terms is weighed, however they're related" {
  // Each one is declared of every three neighbors, as A, B and C.
  pattern = each(
    "A > B",
    "A = B",
    "B << A",
    "A > 2*B",
    "2*A = 3*B",
    "A > B + C",
    "A + B > 2*C",
    "10 > A",
    "A > 2; 3 > A",
    "A << 1000",
  )

  var facts = positive("leak {numbered("x", 42)}", "leak << x0")
  for n in 0..40 {
    state(
      edit facts,
      pattern.replace("A", "x{n}").replace("B", "x{n + 1}").replace("C", "x{n + 2}"),
    )
  }

  found = assess(facts, List.filled_by(20, n => "x{2 * n} - x{2 * n + 1}").join(" + ") + " - leak")

  // Equal sizes cancel, and leave the leak.
  expect found.set_aside.any(aside => "{aside.term}" == "-leak") == (pattern != "A = B")
}

fn drawn_sum(edit rng: random.Rng, between: Str) -> Text {
  var terms = List<Text>()
  for _ in 0..2 + rng.below(2) {
    var term = "{[1, 1, 2, 3, 10][rng.below(5)]}"
    for _ in 0..rng.below(4) { term.add("*{["a", "b", "c", "d", "e"][rng.below(5)]}") }
    terms.push(term)
  }

  terms.join(between)
}

// The seeds are fixed, since a rare set of claims is still slow (see Limits in README.md).
test "a product of sums is weighed under a handful of claims about sums of products" {
  var rng = random.new(u64(each(0..12))), facts = given("")
  for _ in 0..6 {
    symbol = [">", ">", "<<"][rng.below(3)]
    stated = "{drawn_sum(edit rng, " + ")} {symbol} {drawn_sum(edit rng, " + ")}"
    state(edit facts, stated) catch rough.Refusal(_) {}
  }

  found = assess(facts, "({drawn_sum(edit rng, " - ")})*({drawn_sum(edit rng, " - ")}) - a")
  expect found.questions.is_empty() == found.signs.is_definite()
}

test "a sum of many ratios is weighed without going through all of its top" {
  var facts = positive("leak flow {numbered("a b x", 8)}")
  for n in 0..8 { state(edit facts, "a{n} > b{n}") }
  state(edit facts, "leak << flow")
  found = assess(facts, List.filled_by(8, n => "x{n}/(a{n} - b{n})").join(" + "))
  expect found.signs == :positive and found.set_aside.is_empty()
}

test "divisors may be nested forty deep" {
  expect assess(given(""), "{"1/(a + ".repeat(40)}b{")".repeat(40)}").signs == :positive
}

test "the payment on a loan of two hundred months is weighed" {
  expect assess(positive("P r"), "P*r/(1 - (1 + r)^-200) - P*r").signs == :positive
}

test "five years' growth is bounded from both sides" {
  var facts =
    positive("r", each("(1 + r)^60 > 2; 3 > (1 + r)^60", "3 > (1 + r)^60; (1 + r)^60 > 2"))
  expect state(edit facts, "(1 + r)^60 > 4") fails :circular(_)
}

test "five years' growth is given a name, and that's bounded from both sides" {
  var facts = positive("r growth", "growth = (1 + r)^60; growth > 2; 3 > growth")
  expect state(edit facts, "growth > 4") fails :circular(_)
}

test "any large power is bounded from both sides, and can't then be put outside" {
  var rng = random.new(u64(each(0..12)))
  form = ["(1 + r)^N", "(1 + r/12)^N", "P*(1 + r)^N", "(1 + r)^N + s", "(r + s)^N"][rng.below(5)]
  power = form.replace("N", "{48 + rng.below(25)}")
  low = 2 + rng.below(100)
  high = "{low}{[".001", ".5", "0"][rng.below(3)]}"
  var claims: List<Text> = [
    "{power} > {low}",
    "{high} > {power}",
    ["", "2 > r", "s > r"][rng.below(3)],
  ]
  rng.shuffle(edit claims)
  var facts = positive("r s P", claims.join("; "))
  expect state(edit facts, "{power} > {high}") fails :circular(_)
}

// Returns the facts about all but the last of some prices and their weights, and their average.
fn weighted_average(count: Size, low: Str, high: Str) -> (List<Text>, Text) {
  claims = List.filled_by(count - 1, n => "{high} > p{n + 1}; p{n + 1} > {low}")
    + List.filled_by(count - 1, n => "100 > q{n + 1}; q{n + 1} > 2")
  top = List.filled_by(count, n => "p{n + 1}*q{n + 1}").join(" + ")
  (claims, "({top})/({List.filled_by(count, n => "q{n + 1}").join(" + ")})")
}

fn prices(comparisons: [Text]) -> Facts {
  positive(numbered("p q", 12, first: 1), comparisons.join("; "))
}

test "an average of twelve prices is weighed, whether or not one weight is negligible" {
  (claims, average) = weighted_average(12, low: "1", high: "5")
  is_negligible = each(true, false)
  facts = prices(claims + ["5 > p12", if is_negligible { "q12 << q1" } else { "q1 > q12" }])
  found = assess(facts, "{average} - 5")
  expect found.signs == :negative and found.relies_on.is_empty()
  expect found.set_aside.size == if is_negligible { 2 } else { 0 }
}

test "an average of fewer prices takes no longer" {
  count = each(7, 8, 9)
  (claims, average) = weighted_average(count, low: "1", high: "5")
  facts = prices(claims + ["5 > p{count}", "q{count} << q1"])
  expect assess(facts, "{average} - 5").signs == :negative
}

test "an average of prices is weighed, whatever its bounds and whatever is negligible" {
  var rng = random.new(u64(each(0..6)))
  (low, high) = [("1", "5"), ("0.3", "4.99"), ("20", "1000")][rng.below(3)]
  var (claims, average) = weighted_average(11, low, high)
  other = 1 + rng.below(10)
  claims.push("{high} > p11")
  claims.push(["q11 << q{other}", "q11 << 1", "q11/q{other} << 1", "p11 << p{other}"][rng.below(4)])
  claims.push(["", "p1 = p2", "q1 > q2", "p1*q1 > 3"][rng.below(4)])
  rng.shuffle(edit claims)
  found = assess(prices(claims), "{average} - {high}")
  expect found.signs == :negative and not found.set_aside.is_empty()
}
