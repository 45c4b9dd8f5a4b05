// Jobs well beyond a first sketch of a design, which shouldn't keep a user waiting. Each test
// checks its answer, and fails by its time limit if that's slow to come. One that's too slow to run
// without optimizing goes in a script under test/.

import random
import rough { Facts }
import ./helpers { assess, declare_all, given, numbered, positive, state }

// Returns "x0 - x1 + x2 - x3", and so on for an even count of terms.
fn alternating(count: Size) -> Text {
  List.filled_by(count / 2, n => "x{2 * n} - x{2 * n + 1}").join(" + ")
}

test "a hundred terms are weighed against each other" {
  var facts = positive(numbered("x", 100))
  for n in 1..100 { state(edit facts, "x{n - 1} > x{n}") }
  found = assess(facts, alternating(100))
  expect found.signs == :positive
}

test "a product of a thousand terms comes down to one" {
  var facts = positive(numbered("x", 20))
  for n in 1..20 { state(edit facts, "x{n} << x{n - 1}") }
  found = assess(facts, List.filled_by(10, n => "(x{2 * n} - x{2 * n + 1})").join("*"))
  expect found.signs == :positive and found.relies_on.size == 10 and found.set_aside.size == 1023
}

test "a circle of three hundred comparisons is refused" {
  var facts = positive(numbered("x", 300))
  for n in 1..300 { state(edit facts, "x{n - 1} > x{n}") }
  expect state(edit facts, "x299 > x0") fails :circular(_)
}

test "a chain of a hundred sums is declared, and can't be closed" {
  var facts = positive(numbered("x", 202), "1 > x0*x1")
  for n in 1..=100 { state(edit facts, "x{2 * n - 2} > x{2 * n} + x{2 * n + 1}") }
  expect state(edit facts, "x200 > x0") fails :circular(_)
}

// Thirty quantities that each lie between two numbers.
fn thirty_bounded() -> Facts {
  bounds = List.filled_by(30, n => "x{n} > {n + 2}; {2 * n + 5} > x{n}")
  positive(numbered("x", 30), bounds.join("; "))
}

test "thirty quantities that each lie between two numbers are weighed in a moment" {
  found = assess(thirty_bounded(), alternating(30))
  expect found.signs == :unknown and found.open_comparisons.size > 100
}

test "thirty bounded quantities are weighed in seconds, with a product among the claims" {
  set_time_limit(90s)

  var facts = thirty_bounded()
  state(edit facts, "x0*x1 > x2")
  expect assess(facts, alternating(30)).signs == :unknown
}

test "a sum of forty terms is weighed, however they're related" {
  // Each one is declared of every three neighbors, as A, B and C.
  pattern = each(
    "A > B",
    "A = B",
    "B << A",
    "A > 2*B",
    "2*A = 3*B",
    "A > B + C",
    "A + B > 2*C",
    "10 > A",
    "A > 2; 3 > A",
    "A << 1000",
  )

  var facts = positive("leak {numbered("x", 42)}", "leak << x0")
  for n in 0..40 {
    state(
      edit facts,
      pattern.replace("A", "x{n}").replace("B", "x{n + 1}").replace("C", "x{n + 2}"),
    )
  }

  found = assess(facts, "{alternating(40)} - leak")

  // Equal sizes cancel, and leave the leak.
  expect found.set_aside.any(aside => "{aside.term}" == "-leak") == (pattern != "A = B")
}

test "six claims about sums of products are weighed in a moment" {
  var facts = positive("a b c")
  declare_all(edit facts, "d", :unknown)
  declare_all(edit facts, "e", :negative)
  state(edit facts, "20 + 2*e << b*c; 10*a*a*e + 3*d > 1 + 3*e; e + 10*c > 2*b*c + a + d*e")
  state(edit facts, "a*b + 3*d << 10*c*c + a*b*d + c*d; 10*a*b + 2*b > a; b = e")
  expect assess(facts, "(3*a - 3*d*e + a*b + a*b*e)*(b*d*e - e)*(a*e - d)").signs == :unknown
}

fn drawn_sum(edit rng: random.Rng, between: Str) -> Text {
  var terms = List<Text>()
  for _ in 0..2 + rng.below(2) {
    var term = "{[1, 1, 2, 3, 10][rng.below(5)]}"
    for _ in 0..rng.below(4) { term.add("*{["a", "b", "c", "d", "e"][rng.below(5)]}") }
    terms.push(term)
  }

  terms.join(between)
}

// The seeds are fixed, since a rare set of claims is still slow (see Limits in README.md).
test "a product of sums is weighed under a handful of claims about sums of products" {
  var rng = random.new(u64(each(0..12))), facts = given("")
  for _ in 0..6 {
    symbol = [">", ">", "<<"][rng.below(3)]
    stated = "{drawn_sum(edit rng, " + ")} {symbol} {drawn_sum(edit rng, " + ")}"
    state(edit facts, stated) catch rough.Refusal(_) {}
  }

  found = assess(facts, "({drawn_sum(edit rng, " - ")})*({drawn_sum(edit rng, " - ")}) - a")
  expect found.questions.is_empty() == found.signs.is_definite()
}

test "a sum of many ratios is weighed without going through all of its top" {
  var facts = positive("leak flow {numbered("a b x", 8)}")
  for n in 0..8 { state(edit facts, "a{n} > b{n}") }
  state(edit facts, "leak << flow")
  found = assess(facts, List.filled_by(8, n => "x{n}/(a{n} - b{n})").join(" + "))
  expect found.signs == :positive and found.set_aside.is_empty()
}

test "divisors may be nested forty deep" {
  expect assess(given(""), "{"1/(a + ".repeat(40)}b{")".repeat(40)}").signs == :positive
}

test "the largest powers of a single term are weighed" {
  var facts = positive(numbered("x", 2), "2 > x0; x0 > x1")
  expect assess(facts, each("2^999 - x0^999", "x1^-999 - x0^-999", "1.05^999 - 1")).signs
    == :positive
  expect state(edit facts, "x0^999 > 2^999") fails :circular(_)
}

test "the payment on a loan of two hundred months is weighed" {
  expect assess(positive("P r"), "P*r/(1 - (1 + r)^-200) - P*r").signs == :positive
}

test "five years' growth is bounded from both sides" {
  var facts =
    positive("r", each("(1 + r)^60 > 2; 3 > (1 + r)^60", "3 > (1 + r)^60; (1 + r)^60 > 2"))
  expect state(edit facts, "(1 + r)^60 > 4") fails :circular(_)
}

test "five years' growth is given a name, and that's bounded from both sides" {
  var facts = positive("r growth", "growth = (1 + r)^60; growth > 2; 3 > growth")
  expect state(edit facts, "growth > 4") fails :circular(_)
}

test "any large power is bounded from both sides, and can't then be put outside" {
  var rng = random.new(u64(each(0..12)))
  form = ["(1 + r)^N", "(1 + r/12)^N", "P*(1 + r)^N", "(1 + r)^N + s", "(r + s)^N"][rng.below(5)]
  power = form.replace("N", "{48 + rng.below(25)}")
  low = 2 + rng.below(100)
  high = "{low}{[".001", ".5", "0"][rng.below(3)]}"
  var claims: List<Text> = [
    "{power} > {low}",
    "{high} > {power}",
    ["", "2 > r", "s > r"][rng.below(3)],
  ]
  rng.shuffle(edit claims)
  var facts = positive("r s P", claims.join("; "))
  expect state(edit facts, "{power} > {high}") fails :circular(_)
}

// Returns the facts about all but the last of some prices and their weights, and their average.
fn weighted_average(count: Size, low: Str, high: Str) -> (List<Text>, Text) {
  claims = List.filled_by(count - 1, n => "{high} > p{n + 1}; p{n + 1} > {low}")
    + List.filled_by(count - 1, n => "100 > q{n + 1}; q{n + 1} > 2")
  top = List.filled_by(count, n => "p{n + 1}*q{n + 1}").join(" + ")
  (claims, "({top})/({List.filled_by(count, n => "q{n + 1}").join(" + ")})")
}

fn prices(comparisons: [Text]) -> Facts {
  positive(numbered("p q", 12, first: 1), comparisons.join("; "))
}

test "an average of twelve prices is weighed, whether or not one weight is negligible" {
  (claims, average) = weighted_average(12, low: "1", high: "5")
  is_negligible = each(true, false)
  facts = prices(claims + ["5 > p12", if is_negligible { "q12 << q1" } else { "q1 > q12" }])
  found = assess(facts, "{average} - 5")
  expect found.signs == :negative and found.relies_on.is_empty()
  expect found.set_aside.size == if is_negligible { 2 } else { 0 }
}

test "an average of fewer prices takes no longer" {
  count = each(7, 8, 9)
  (claims, average) = weighted_average(count, low: "1", high: "5")
  facts = prices(claims + ["5 > p{count}", "q{count} << q1"])
  expect assess(facts, "{average} - 5").signs == :negative
}

test "an average of prices is weighed, whatever its bounds and whatever is negligible" {
  var rng = random.new(u64(each(0..6)))
  (low, high) = [("1", "5"), ("0.3", "4.99"), ("20", "1000")][rng.below(3)]
  var (claims, average) = weighted_average(11, low, high)
  other = 1 + rng.below(10)
  claims.push("{high} > p11")
  claims.push(["q11 << q{other}", "q11 << 1", "q11/q{other} << 1", "p11 << p{other}"][rng.below(4)])
  claims.push(["", "p1 = p2", "q1 > q2", "p1*q1 > 3"][rng.below(4)])
  rng.shuffle(edit claims)
  found = assess(prices(claims), "{average} - {high}")
  expect found.signs == :negative and not found.set_aside.is_empty()
}
