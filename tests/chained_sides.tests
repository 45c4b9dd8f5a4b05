// Comparisons that meet end to end, where the small side of one is the large side of the next.

import random { Rng }
import rough { Facts, Relation, Signs }
import ./helpers { assess, declare_all, given, positive, refusal, signs_of, state, texts, worded }

const shares: List<Text> = ["a/(a + b)", "c/(c + d)", "e/(e + f)"]

test "a chain of ratios settles the difference of its ends, and can't be closed" {
  var facts = given("a/(a + b) > c/(c + d); c/(c + d) > e/(e + f)")
  found = assess(facts, "a/(a + b) - e/(e + f)")
  expect found.signs == :positive and found.relies_on.is_empty()
  expect refusal(facts, "e/(e + f) > a/(a + b)")
    == "circular: e/(|e| + |f|) is larger than a/(|a| + |b|); "
      + "a/(|a| + |b|) is larger than c/(|c| + |d|); c/(|c| + |d|) is larger than e/(|e| + |f|)"

  expect state(edit facts, "e/(e + f) > a/(a + b)") fails :circular(_)
  expect signs_of(facts, "a/(a + b) - e/(e + f)") == :positive
}

test "a ring of three ratios is refused in every order" {
  (sides, symbol) =
    each((copy shares, ">"), (copy shares, "<<"), (["a/(1 + b)", "c/(1 + d)", "e/(1 + f)"], ">"))

  (first, step) = (each(0..3), each(1, 2))
  claims = [first, first + step, first + 2 * step].map(
    at => "{sides[at % 3]} {symbol} {sides[(at + 1) % 3]}"
  )
  var facts = given("{claims[0]}; {claims[1]}")
  expect state(edit facts, claims[2]) fails :circular(_)
}

test "a ring of equal ratios is accepted, and its ends cancel" {
  var facts = given("a/(a + b) = c/(c + d); c/(c + d) = e/(e + f)")
  expect signs_of(facts, "a/(a + b) - e/(e + f)") == :zero
  state(edit facts, "e/(e + f) = a/(a + b)")
  expect signs_of(facts, "a/(a + b) - e/(e + f)") == :zero
}

test "a chain runs through a ratio in its middle" {
  facts = given("a > b + c; b + c > d/e; d/e > 3")
  expect signs_of(facts, "a - 3") == :positive
  expect refusal(facts, "3 > a").starts_with("circular") and refusal(facts, "a > 3") == "accepted"

  prices =
    positive("price fee tax cost n rival", "price > fee + tax; fee + tax > cost/n; cost/n > rival")
  found = assess(prices, "price - rival")
  expect found.signs == :positive and found.questions.is_empty()
}

// X stands for a quantity that's in no other side. If b and c are 1 and a is tiny, it can give the
// side any size between a and 1, so any chain of these can be true.
const forms: List<Text> = [
  "X", "X*b", "X + a", "0.5*X", "X^2 + a", "1/X", "X/b", "X/c", "(X + a)/b", "X/(b + c)",
  "(X + a)/(b + c)", "X/(X + b)", "b/(X + c)", "X + a/b", "X + a/(b + c)", "X/(b + c)/(1 + b)",
  "X/(b + c)^2", "(X/(1 + c))^2", "a/c + X/(1 + b)",
]

// `relations` has the relation of each side to the next, which it's at least as large as.
data Chain { sides: List<Text>, relations: List<Relation> }

fn drawn_chain(edit rng: Rng) -> Chain {
  var sides =
    List.filled_by(2 + rng.below(4), at => { forms[rng.below(forms.size)].replace("X", "x{at}") })

  if rng.below(4) == 0 { sides[0] = "0.9" }
  relations = List.filled_by(sides.size - 1, _ => drawn_relation(edit rng))
  Chain { sides, relations }
}

fn drawn_relation(edit rng: Rng) -> Relation {
  [Relation.larger, :dwarfs, :same_size, :same_size][rng.below(4)]
}

// Equal sizes may be stated either way round.
fn drawn_wording(edit rng: Rng, large: Str, relation: Relation, small: Str) -> Text {
  is_turned_round = relation is :same_size and rng.below(2) == 0
  if is_turned_round { worded(small, relation, large) } else { worded(large, relation, small) }
}

fn Chain.is_all_equal(self) -> Bool { @relations.all(relation => relation is :same_size) }

fn Chain.claims(self, edit rng: Rng) -> List<Text> {
  List.filled_by(
    @relations.size,
    at => drawn_wording(edit rng, @sides[at], @relations[at], @sides[at + 1]),
  )
}

fn in_any_order(edit rng: Rng, take claims: List<Text>) -> Text {
  rng.shuffle(edit claims)
  claims.join("; ")
}

test "one end of any chain minus the other has the sign that the chain forces" (seed: u64) {
  var rng = random.new(seed)
  chain = drawn_chain(edit rng)
  facts = positive("a b c x0 x1 x2 x3 x4", in_any_order(edit rng, chain.claims(edit rng)))

  (first, last) = (chain.sides[0], chain.sides[chain.relations.size])
  forced = if chain.is_all_equal() { Signs.zero } else { :positive }
  found = assess(facts, "{first} - ({last})")
  expect found.signs == forced and signs_of(facts, "{last} - ({first})") == forced.negated()
  expect chain.relations.has(:dwarfs) or found.relies_on.is_empty()
}

test "any ring is refused in any order, unless it's all of equal sizes" (seed: u64) {
  var rng = random.new(seed), facts = Facts.new()
  declare_all(edit facts, "x0 x1 x2 x3 x4", [Signs.positive, :negative, :nonzero][rng.below(3)])
  declare_all(edit facts, "a b c", [Signs.positive, :unknown][rng.below(2)])

  // The second leaves each of b and c free to be zero, though their sum isn't.
  state(edit facts, ["b > 0.5; c > 0.5", "b + c > 0.5"][rng.below(2)])
  chain = drawn_chain(edit rng)
  closing = drawn_relation(edit rng)
  ring = chain.claims(edit rng)
    + [drawn_wording(edit rng, chain.sides[chain.relations.size], closing, chain.sides[0])]

  said = refusal(facts, in_any_order(edit rng, ring))
  if said.starts_with("may divide by zero") { return }

  can_be_true = closing is :same_size and chain.is_all_equal()
  expect if can_be_true { said == "accepted" } else { said.starts_with("circular") }
}

test "a chain through a ratio counts in a longer formula, and in a circle that adds up" {
  facts = given("a > d/(b + c); d/(b + c) > 3")
  expect signs_of(facts, each("a - 2", "a - 3 + e", "f*(a - 3)", "(a - 3)/(e + f)")) == :positive
  expect signs_of(facts, "a - 4") == :unknown
  expect refusal(facts, "2 > a").starts_with("circular")
}

test "a chain lists the negligibility that it leans on, with the margin that it needs" {
  facts = given("a/(a + b) > c/(c + d); e/(e + f) << c/(c + d)")
  found = assess(facts, "a/(a + b) - 1000*e/(e + f)")
  expect found.signs == :positive and found.margin.to_int() == 1000
  expect texts(found.relies_on) == ["e/(|e| + |f|) is negligible beside c/(|c| + |d|)"]
}

test "a chain is of sizes, so its ends' signs still count" {
  var facts = positive("b c d")
  declare_all(edit facts, "a", :negative)
  declare_all(edit facts, "x", :unknown)
  state(edit facts, "a > d/(b + c); x > d/(b + c); d/(b + c) > 3")
  expect signs_of(facts, "a + 3") == :negative and signs_of(facts, "x - 3") == :nonzero
}

test "a chain runs through equal ratios to a negligibility, and is listed when it's closed" {
  facts = positive("a b c d e f x", "a/(a + b) = c/(c + d); c/(c + d) > e/f; x << e/f")
  found = assess(facts, "a/(a + b) - 50*x")
  expect found.signs == :positive and found.margin.to_int() == 50 and "{found.kept}" == "a/(a + b)"
  expect texts(found.relies_on) == ["x is negligible beside e/f"]
  expect refusal(facts, "x = a/(a + b)")
    == "circular: x is the same size as a/(|a| + |b|); "
      + "a/(|a| + |b|) is the same size as c/(|c| + |d|); c/(|c| + |d|) is larger than e/f; "
      + "x is negligible beside e/f"
}
