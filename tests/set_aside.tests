// Which terms are set aside.

import random
import rough { Expr, Facts, Signs }
import ./helpers { assess, given, signs_of, state, texts }

fn kept(comparisons: Str, formula: Str) -> Text { "{assess(given(comparisons), formula).kept}" }

test "a dwarfed term is set aside, and one that's only smaller is kept" {
  expect kept("b << a; a > c", "a - 1000*b + c") == "a + c"
  expect kept("b << a; c << b", "a + b + c") == "a"
  expect kept("a << 1", "(1 + a)*(1 + a)*b") == "b"
  expect kept("1000*a > b; c << b", "a + c") == "a"
  expect kept("c << a + b", "a + b + c") == "a + b"
  expect kept("a > 1000*b; d << c", "a + b") == "a + b"
}

test "a term isn't set aside for one that has canceled" {
  expect kept("b << a", "(a + b) - a") == "b"
  expect kept("a << 1", "(1 + a)*(1 + a) - 1") == "2*a"
}

test "a term isn't set aside for ones that cancel because their sizes are equal" {
  expect kept("a = b; c << a", "a - b - c") == "a - b - c"
  expect kept("a = b + e; c << a", "a - b - e + c") == "a + c - b - e"
  expect kept("a = b; c << a", "a - b + c + d") == "a + c + d - b"
  expect kept("a = b; c << a", "(a + c)*(a + c) - b*b") == "a*a + 2*a*c - b*b"
  expect kept("a*a*a = 8; c << a; d << a", "a - 2 + c - d") == "a + c - 2 - d"
  expect texts(assess(given("a = b; c << a; d << a"), "a - b + c - d").open_comparisons)
    == ["c against d"]
}

test "what's left when equal sizes cancel can still dwarf a term" {
  expect kept("a = b; c << a", each("2*a - b + c", "2*a - b - c")) == "2*a - b"
  expect kept("a = b; c << a", "a + b + c") == "a + b"
  expect kept("a = b; c << a; d << c", "a - b + c - d") == "a + c - b"
  expect kept("a = b; a << c", "a - b + c") == "c"
}

test "each term that's set aside comes with its reason" {
  found = assess(given("b << a; c > d"), "a - b")
  expect texts(found.set_aside.map(aside => aside.term)) == ["-b"]
  expect texts(found.set_aside[0].because) == ["b is negligible beside a"]
}

test "a term that's zero isn't set aside for a negligibility that has nothing to do with it" {
  facts = given("b: positive; c: positive; d: positive; e: zero; a << a*d*d + 3*a*c", :unknown)
  found = assess(facts, "a*d*d + 3*a*c - a + e")
  expect texts(found.set_aside.map(aside => aside.term)) == ["-a"]
}

test "a term is set aside only if it takes negligibility to make it small" (seed: u64) {
  var rng = random.new(seed), facts = given("", :nonnegative)
  state(edit facts, ["e: zero", "e = 2*e", "e = f; f: zero"][rng.below(3)])
  without_negligibility = facts

  pool = ["a", "b", "c", "e", "1", "a*b", "b*e", "a*c"]
  terms = List.filled_by(6, _ => pool[rng.below(pool.size)])
  for at in [0, 3] {
    stated = "{terms[at]} << {terms[at + 1]} + {terms[at + 2]}"
    state(edit facts, stated) catch rough.Refusal(_) {}
  }

  for aside in assess(facts, terms.join(" + ")).set_aside {
    expect without_negligibility.assess(aside.term).signs != :zero
  }
}

test "terms that all have to be zero aren't set aside for each other" {
  found = assess(given("1 << a; a*b = b", :unknown), "a*a*b - b")
  expect found.signs == :zero and found.set_aside.is_empty() and "{found.kept}" == "a*a*b - b"
}

test "terms that dwarf each other and can't be zero show that the facts conflict" {
  facts = given("3 << 1 + 3*c*c; c*c + 1 > a*c; c*c = a")
  expect assess(facts, "2*c + a*c - 1 - 3*a") fails :contradictory
}

// The first is larger than the second by less than c, which is negligible beside it.
const narrow_gap = "a > b; c << a; b + c > a"

test "a dwarfed term is kept once it's known to outweigh what the kept terms come to" {
  found = assess(given("a > b; c << a"), "a - b - c")
  expect found.signs == :unknown and "{found.kept}" == "a - b"

  facts = given(narrow_gap)
  expect signs_of(facts, "a - b - c") == :negative and signs_of(facts, "a - b + c") == :positive
  expect kept(narrow_gap, "a - b - c") == "a - b - c"
  expect kept(narrow_gap, "a - b + c") == "a + c - b"
}

test "a term that the deciding one dwarfs is still set aside" {
  found = assess(given("{narrow_gap}; d << c"), "a - b - c - d")
  expect found.signs == :negative and "{found.kept}" == "a - b - c"
  expect texts(found.set_aside.map(aside => aside.term)) == ["-d"]
}

test "where dwarfed terms decide the sign together, enough of them are kept to allow it" {
  facts = given("a > b; c << a; d << a; b + c + d > a")
  found = assess(facts, "a - b - c - d")
  expect found.signs == :negative and found.set_aside.size <= 1
  expect facts.assess(found.kept).signs.may_be_negative
}

// Whether the package shows that a term, of positive quantities, is larger in size than a sum.
fn outweighs(facts: Facts, term: Expr, sum: Expr) -> Bool {
  size = "{term}".trim_prefix("-")
  ["+", "-"].all(way => signs_of(facts, "{size} {way} ({sum})") == :positive)
}

fn misleads(facts: Facts, signs: Signs, kept_terms: Expr, set_aside: [Expr]) -> Bool {
  (signs.is_definite() and facts.assess(kept_terms).signs.intersection(signs) is none)
    or set_aside.any(term => outweighs(facts, term, kept_terms))
}

test "what's kept never misleads, and no dwarfed term is kept without need" (seed: u64) {
  var rng = random.new(seed), facts = given("c << a; d << a; e << a")
  small = ["c", "d", "e", "2*c", "c + d", "d + e", "c + d + e"]
  state(edit facts, ["a > b", "a > b", "b > a", ""][rng.below(4)])
  without_gaps = facts
  for _ in 0..=rng.below(4) {
    (first, second) = (small[rng.below(small.size)], small[rng.below(small.size)])
    claims = [
      "b + {first} > a",
      "a + {first} > b",
      "a > b + {first}",
      "{first} > {second}",
      "{first} << {second}",
    ]
    state(edit facts, claims[rng.below(claims.size)]) catch rough.Refusal(_) {}
  }

  counts = List.filled_by(3, _ => rng.below(5) - 2)
  factor = ["1", "-1", "f"][rng.below(3)]
  formula = "{factor}*(a - b + {counts[0]}*c + {counts[1]}*d + {counts[2]}*e)"
  found = assess(facts, formula)
  set_aside = found.set_aside.map(aside => aside.term)
  expect not misleads(facts, found.signs, found.kept, set_aside)

  for dwarfed in assess(without_gaps, formula).set_aside.map(aside => aside.term) {
    if texts(set_aside).has("{dwarfed}") { continue }

    expect misleads(facts, found.signs, (copy found.kept).minus(dwarfed), set_aside + [dwarfed])
  }
}

test "a term is kept for its size, even where its sign or a shared factor's is open" {
  expect kept("{narrow_gap}; d << a", "a - b - c + d") == "a - b - c"

  facts = given("a: positive; b: positive; {narrow_gap}", :nonzero)
  expect assess(facts, each("a - b + c", "f*(a - b - c)")).set_aside.is_empty()
}

test "of the terms that could leave the sign open, the ones that decide it are kept" {
  expect kept("a > b; c << a; d << a; e << a; b + d + e > a", "a - b - c - d - e") == "a - b - e"
}
