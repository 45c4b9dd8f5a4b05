// Large terms that cancel once quantities are replaced by what they're the same size as.

import random { Rng }
import rough { Facts }
import ./helpers { assess, declare_all, numbered, positive, signs_of, state, texts }

fn set_aside(facts: Facts, formula: Str) -> List<Text> {
  texts(assess(facts, formula).set_aside.map(aside => aside.term))
}

fn expect_all_kept(facts: Facts, formula: Str) {
  found = assess(facts, formula)
  expect found.set_aside.is_empty() and found.signs.may_be_positive
}

test "a small term is kept when the large ones are equal by way of a ratio" {
  facts = positive("x y a b n t", "x = (a + b)/n; y = (a + b)/n; t << x")
  expect signs_of(facts, "x - y") == :zero
  expect signs_of(facts, "x + y + t") == :positive and set_aside(facts, "x + y + t") == ["t"]
  expect_all_kept(facts, each("x - y + t", "x^3 - y^3 + t*x*x"))

  expect_all_kept(
    positive("price cost n fee tax tip", "price = cost/n; cost/n = fee + tax; tip << price"),
    each("price - fee - tax + tip", "price^3 - (fee + tax)^3 + tip*price^2"),
  )
}

test "a small term is kept when the large ones are equal inside a power" {
  facts = positive("g r fee", "g = 1 + r; fee << 1")
  expect_all_kept(facts, each("g^3 - (1 + r)^3 + fee", "g^12 - (1 + r)^12 + fee"))
  expect signs_of(facts, "2*g^3 - (1 + r)^3 + fee") == :positive
  expect set_aside(facts, "2*g^3 - (1 + r)^3 + fee") == ["fee"]
}

test "a small term is kept when the large ones are equal by several replacements" {
  expect_all_kept(positive("a b c e", "a = 2*b; b = c; e << a^3"), "a^3 - 4*b^3 - 4*c^3 + e")
  expect_all_kept(
    positive("area w h a b c d e", "area = w*h; w = a + b; h = c + d; e << area"),
    "area - (a + b)*(c + d) + e",
  )
}

test "what's left is kept, even if it's like one of the terms that cancel" {
  facts = positive("g r t", "g = 1 + r; r << 1; t = r")
  (left, kept) = each(("t", "t"), ("r", "2*r"), ("5*r", "2*r"), ("r*r", "2*r*r"))
  found = assess(facts, "g^3 - (1 + r)^3 + {left}")
  expect "{found.kept}".replace(" - ", " + ").split_text(" + ").has(kept)

  // These large terms only nearly cancel, since r*r isn't all that they come to.
  expect set_aside(facts, "g - 1 + r*r") == ["r*r"]
}

test "what's left when the large terms cancel can dwarf a smaller term" {
  facts = positive("g r fee tip", "g = 1 + r; fee << 1; tip << fee")
  formula = "g^2 - (1 + r)^2 + fee - tip"
  found = assess(facts, formula)
  expect found.signs == :positive and texts(found.relies_on) == ["tip is negligible beside fee"]
  expect "{found.kept}" == "fee + g*g - 1 - 2*r - r*r" and set_aside(facts, formula) == ["-tip"]
}

test "terms cancel by their sizes, where their signs oppose them" {
  var facts = positive("r fee")
  declare_all(edit facts, "g", :negative)
  declare_all(edit facts, "swing", :nonzero)
  state(edit facts, "g = 1 + r; fee << 1")
  expect_all_kept(facts, each("g^3 + (1 + r)^3 + fee", "swing*(g^4 - (1 + r)^4 + fee)"))
  expect set_aside(facts, "g^3 - (1 + r)^3 + fee") == ["fee"]
}

test "a quantity that's declared in terms of itself is replaced too" {
  facts = positive("a b c t", "a = b + c; b = a*a; t << b^3")
  expect_all_kept(facts, "b^3 - (b + c)^6 + t")
}

test "a long run of replacements isn't multiplied out to see that nothing cancels" {
  var facts = positive("t {numbered("x r", 25)}")
  step = each("A = B*B", "A = B*(1 + R)")
  for n in 0..24 {
    state(edit facts, step.replace("A", "x{n}").replace("B", "x{n + 1}").replace("R", "r{n}"))
  }

  state(edit facts, "t << x0")
  expect set_aside(facts, "x0 - x24 + t") == ["t"]
}

test "a small term is kept where the equal sizes are too knotted to tell" {
  facts = positive("g h r s u fee", "g = 1 + r + s; h = 1 + r + s*s; s = 2*r*r; fee << u")
  expect_all_kept(facts, "g^200 - h^200 + u + fee")
}

// P and Q stand for two different quantities.
const forms: List<Text> = [
  "P", "2*P", "P/3", "P + Q", "1 + P", "P*Q", "P/Q", "(P + 1)/Q", "P/(1 + Q)", "P/(P + Q)",
  "P^2 + Q^2", "(1 + P)^2",
]

// These can be any size, so a claim that one is the same size as something can always be true.
const free_forms: List<Text> = ["2*P", "P + Q", "P*Q", "(P + 1)/Q", "P/(1 + Q)", "P^2 + Q^2"]

fn drawn_side(edit rng: Rng, names: [Str], choices: [Text] = forms) -> Text {
  first = rng.below(names.size)
  second = (first + 1 + rng.below(names.size - 1)) % names.size
  "({choices[rng.below(choices.size)].replace("P", names[first]).replace("Q", names[second])})"
}

fn equal(edit rng: Rng, first: Str, second: Str) -> Text {
  if rng.below(2) == 0 { "{first} = {second}" } else { "{second} = {first}" }
}

// Returns facts, a product that dwarfs t, and what that becomes when quantities are replaced.
fn drawn_replacement(edit rng: Rng) -> (Facts, Text, Text) {
  (of_x, of_y) = (drawn_side(edit rng, ["y", "a"]), drawn_side(edit rng, ["a", "b", "c"]))
  var claims: List<Text> = [equal(edit rng, "x", of_x), equal(edit rng, "y", of_y)]
  var replacements: List<Text> = [of_x, of_x.replace("y", of_y)]

  // Something else may be the same size as x too, directly or along a chain.
  if rng.below(2) == 0 {
    other = drawn_side(edit rng, ["u", "v"], free_forms)
    claims.push(equal(edit rng, other, if rng.below(2) == 0 { "x" } else { of_x }))
    replacements.push(other)
  }

  large = ["x", "x*x", "x*y", "x*b"][rng.below(4)]
  var replaced = ""
  for c in large.chars {
    replaced.add(if c == 'x' { replacements[rng.below(replacements.size)] } else { "{c}" })
  }

  claims.push("t << {large}")
  rng.shuffle(edit claims)
  (positive("x y a b c u v t", claims.join("; ")), large, replaced)
}

test "a small term is kept just when the large ones come to zero by replacing" (seed: u64) {
  var rng = random.new(seed)
  (facts, large, replaced) = drawn_replacement(edit rng)
  expect_all_kept(facts, "{large} - {replaced} + t")
  expect not set_aside(facts, "2*{large} - {replaced} + t").is_empty()
}
