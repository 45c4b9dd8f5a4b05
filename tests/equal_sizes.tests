// Large terms that cancel once quantities are replaced by what they're the same size as.

import rough { Facts }
import ./helpers { assess, positive, signs_of, state, texts }

fn stated(names: Str, comparisons: Str) -> Facts {
  var facts = positive(names)
  state(edit facts, comparisons)
  facts
}

fn set_aside(facts: Facts, formula: Str) -> List<Text> {
  texts(assess(facts, formula).set_aside.map(aside => aside.term))
}

fn expect_all_kept(facts: Facts, formula: Str) {
  found = assess(facts, formula)
  expect found.set_aside.is_empty() and found.signs.may_be_positive
}

test "a small term is kept when the large ones are equal by way of a ratio" {
  facts = stated("x y a b n t", "x = (a + b)/n; y = (a + b)/n; t << x")
  expect signs_of(facts, "x - y") == :zero
  expect signs_of(facts, "x + y + t") == :positive and set_aside(facts, "x + y + t") == ["t"]
  expect_all_kept(facts, each("x - y + t", "x^3 - y^3 + t*x*x"))

  expect_all_kept(
    stated("price cost n fee tax tip", "price = cost/n; cost/n = fee + tax; tip << price"),
    each("price - fee - tax + tip", "price^3 - (fee + tax)^3 + tip*price^2"),
  )
}

test "a small term is kept when the large ones are equal inside a power" {
  facts = stated("g r fee", "g = 1 + r; fee << 1")
  expect_all_kept(facts, each("g^3 - (1 + r)^3 + fee", "g^12 - (1 + r)^12 + fee"))
  expect signs_of(facts, "2*g^3 - (1 + r)^3 + fee") == :positive
  expect set_aside(facts, "2*g^3 - (1 + r)^3 + fee") == ["fee"]
}

test "a small term is kept when the large ones are equal by several replacements" {
  expect_all_kept(stated("a b c e", "a = 2*b; b = c; e << a^3"), "a^3 - 4*b^3 - 4*c^3 + e")
  expect_all_kept(
    stated("area w h a b c d e", "area = w*h; w = a + b; h = c + d; e << area"),
    "area - (a + b)*(c + d) + e",
  )
}
