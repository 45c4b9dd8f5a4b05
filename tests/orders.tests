// Whether some claims are refused shouldn't depend on the order that they're made in.

import random
import rough { Signs }
import ./helpers { given, state, worded }

fn orders(claims: [Text]) -> List<List<Text>> {
  if claims.is_empty() { return [[]] }

  var all = List<List<Text>>()
  for at, last in claims {
    for rest in orders(claims[..at] + claims[at + 1..]) { all.push(rest + [last]) }
  }

  all
}

fn is_refused(claims: [Text], signs: Signs) -> Bool {
  var facts = given("", signs)
  state(edit facts, claims.join("; ")) catch rough.Refusal(refusal) {
    expect refusal is :circular(_) | :cannot_be_zero(_) | :no_sign_left(_)
    return true
  }

  false
}

// Returns the orders in which all of the claims are accepted.
fn accepted_orders(claims: Str, signs: Signs) -> List<List<Text>> {
  orders(claims.split(';').map(line => "{line.trim()}"))
    .filter(order => not is_refused(order, signs))
}

test "a circle with a term on both sides of a claim is refused in every order" {
  circle = each(
    "a > b; a + c << b + 2*c",
    "a > b; a + c << b + c",
    "a > b; a + 3*c << b + 6*c",
    "a + c << b + 2*c; a > d; d > b",
    "1000*a + c << 1000*a + b; 5000*a > b",
  )

  expect accepted_orders(circle, each(Signs.positive, :negative, :nonnegative, :unknown)).is_empty()
}

test "a circle that shows from only one of its claims is refused in every order" {
  circle = each(
    "a*c + d > b*c + 2*d; b > a",
    "a*c > b*c + d*c; b + d > a",
    "a*c > e; e > b*c + d*c; b + d > a",
    "a*a + b > a + b; 1 > a",
    "a*c + b*c > d*c + e*c; d > a; e > b",
  )

  expect accepted_orders(circle, each(Signs.positive, :negative, :nonnegative, :unknown)).is_empty()
}

test "a circle is refused in every order when a claim has a factor on both sides" {
  circle = each(
    "a > 2*b; b > 2*c; c > 2*d; 8*d*e > a*e",
    "2*a > b; 2*b > c; 2*c > d; d*e > 8*a*e",
    "a*f > b*f + c*f; b + c > 2*d; 2*d > 3*e; 3*e > a",
    "a*e > 2*b*e; 2*b*f > a*f",
  )

  expect accepted_orders(circle, each(Signs.positive, :negative, :nonnegative, :unknown)).is_empty()
}

test "claims that conflict only over a zero are refused in every order" {
  circle = each(
    "a = 2*a; a > b",
    "a = 2*a; a: nonzero",
    "a = b; b: zero; a > c",
    "a*c = b*c; a > b; c = d; d > e",
    "a*c = b*c; a > b; c > d; d*d > c",
    "a*c + b*c > d; c: zero",
    "a = b*c + d*c; c: zero; a > e",
  )

  expect accepted_orders(circle, each(Signs.nonnegative, :unknown)).is_empty()
}

test "a circle that shows from an earlier claim is listed with the refused one first" {
  var facts = given("e > f; a*c + d > b*c + 2*d")
  expect state(edit facts, "b = a") fails :circular(_)
  state(edit facts, "b = a") catch e {
    expect "{e}" == "circular: b is the same size as a; |a*c| + |d| is larger than |b*c| + 2*|d|"
  }
}

test "a circle that shows once a factor is divided out is listed as it was stated" {
  var facts = given("c > d; a*e > 2*b*e")
  expect state(edit facts, "a*f = 2*b*f") fails :circular(_)
  state(edit facts, "a*f = 2*b*f") catch e {
    expect "{e}" == "circular: a*f is the same size as 2*b*f; a*e is larger than 2*b*e"
  }
}

test "a factor that may be zero isn't divided out of equal sizes" {
  _ = given("a*e > 2*b*e; a*f = 2*b*f", :nonnegative)
}

// Returns a claim between two sums of the terms, or now and then about a zero.
fn drawn_claim(edit rng: random.Rng, terms: [Str]) -> Text {
  if rng.below(10) == 0 {
    return "{terms[rng.below(3)]}: {["zero", "nonzero"][rng.below(2)]}"
  }

  [drawn_side(edit rng, terms), drawn_side(edit rng, terms)].join(drawn_symbol(edit rng))
}

fn drawn_side(edit rng: random.Rng, terms: [Str]) -> Text {
  var side = List<Text>()
  for _ in 0..=rng.below(2) {
    side.push("{[1, 1, 1, 2][rng.below(4)]}*{terms[rng.below(terms.size)]}")
  }

  side.join(" + ")
}

fn drawn_symbol(edit rng: random.Rng) -> Text { [" > ", " > ", " << ", " = "][rng.below(4)] }

fn expect_same_in_every_order(seed: u64, terms: [Str]) {
  var rng = random.new(seed), claims = List<Text>()
  signs = [Signs.positive, :unknown][rng.below(2)]

  // Most claims are unrelated or impossible by themselves, so it keeps adding to those accepted.
  for _ in 0..8 {
    claims.push(drawn_claim(edit rng, terms))
    refused = is_refused(claims, signs)
    for order in orders(claims) { expect (order, is_refused(order, signs)) == (order, refused) }
    if refused or claims.size == 3 { _ = claims.pop() }
  }
}

test "claims about sums are refused in every order or in none" (seed: u64) {
  expect_same_in_every_order(seed, ["a", "b", "c", "1"])
}

test "claims about products are refused in every order or in none" (seed: u64) {
  expect_same_in_every_order(seed, ["a", "b", "c", "1", "a*b", "a*c", "b*c", "a*a"])
}

test "multiplying both sides of each claim by any quantities hides no circle" (seed: u64) {
  var rng = random.new(seed), plain = given(""), scaled = given("")
  names = ["a", "b", "c", "d"]
  for _ in 0..10 {
    (large, small) = (drawn_side(edit rng, names), drawn_side(edit rng, names))
    symbol = drawn_symbol(edit rng)
    factor = ["1", "e", "f", "e*f", "a"][rng.below(5)]
    multiplied = "{factor}*({large}){symbol}{factor}*({small})"
    state(edit plain, "{large}{symbol}{small}") catch rough.Refusal(_) {
      expect state(edit scaled, multiplied) fails :circular(_)
      continue
    }

    state(edit scaled, multiplied)
  }
}

test "the claims that a refusal lists are a circle by themselves" (seed: u64) {
  var rng = random.new(seed), facts = given("")
  for _ in 0..8 {
    stated = drawn_claim(edit rng, ["a", "b", "c", "d", "1", "a*b", "b*c"])
    state(edit facts, stated) catch rough.Refusal(refusal) {
      :circular(circle) = refusal else continue
      listed = circle.map(comparison => {
        worded("{comparison.large_side()}", comparison.relation, "{comparison.small_side()}")
      })

      expect is_refused(listed, :positive)
    }
  }
}
