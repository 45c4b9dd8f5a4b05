// What a ratio roughly comes to.

import rough { Facts }
import ./helpers { assess, declare_all, given, positive, state, texts }

fn roughly(facts: Facts, formula: Str) -> Text {
  "{assess(facts, formula).rough_form?.form else return "none"}"
}

test "terms cancel before any are dropped" {
  found = assess(given("e << 1"), "1/(1 + e) - (1 - e)")
  expect found.signs == :positive and found.relies_on.is_empty()
  expect roughly(given("e << 1"), "1/(1 + e) - (1 - e)") == "e*e"
}

test "an amplifier's gain is roughly set by its feedback" {
  facts = positive("A b", "1 << A*b")
  expect "{assess(facts, "A/(1 + A*b)")}".lines()
    == ["sign: positive", "kept: A/(1 + A*b)", "roughly: 1/b, as 1 is negligible beside A*b"]
  expect assess(facts, "A/(1 + A*b) - 1/b").signs == :negative
  expect roughly(facts, "A/(1 + A*b) - 1/b") == "-1/(A*b*b)"
}

test "a top or a bottom stays whole if what would be left might nearly cancel" {
  facts = positive("price cost fee rent", "price > cost; fee << price")
  expect assess(facts, "rent/(price - cost + fee)").signs == :positive
  expect roughly(facts, each("rent/(price - cost + fee)", "(price - cost + fee)/rent")) == "none"
  expect roughly(facts, "(price - cost + fee)/(price + fee)") == "(fee + price - cost)/price"

  found = assess(facts, "(price + fee)/(price - cost + fee)")
  expect roughly(facts, "(price + fee)/(price - cost + fee)") == "{found.kept}"
}

test "opposed terms may be left, once they're known to be far enough apart" {
  expect roughly(given("a > b; c << a"), "d/(2*a - b + c)") == "d/(2*a - b)"
  expect roughly(given("a > 1.01*b; c << a"), "d/(b - a - c)") == "d/(b - a)"
  expect roughly(given("a = b; c << a; d << c"), "(a - b + c + d)/e") == "(a + c - b)/e"
  expect roughly(given("a > b; c << a; b + c > a; d << c"), "(a - b - c + d)/e") == "none"
}

test "terms of unknown sign may be left only if they can't offset each other" {
  var facts = given("")
  declare_all(edit facts, "x y", :nonzero)
  state(edit facts, "e << x; f << a")
  expect roughly(facts, "(x + e)/a") == "x/a"
  expect roughly(facts, "c/(x*(a + b + f))") == "c/(a*x + b*x)"
  expect roughly(facts, "(x + y + e)/a") == "none"
  state(edit facts, "x > 2*y")
  expect roughly(facts, "(x + y + e)/a") == "(x + y)/a"
}

test "it lists the negligibilities behind both the top and the bottom, and no others" {
  facts = given("b << a; f << e; d/c << 1; a > 1000*e")
  found = assess(facts, "(a + b + e)/(c - d)").rough_form else panic("there's a rough form")
  expect "{found.form}" == "(a + e)/c"
  expect texts(found.because) == ["b is negligible beside a", "d/c is negligible beside 1"]
}

test "there's none if nothing is dropped, it isn't a ratio, or it may divide by zero" {
  facts = given("b << a; a > 1000*c")
  expect roughly(facts, each("a/(a + c)", "a + b", "(a + b)/(d - e)", "a/b - a/b")) == "none"
  expect roughly(facts, "0.5*a + b") == "a/2"
}

test "a decimal or a division makes a ratio, even if its bottom comes to 1" {
  facts = given("b << a; b << a")
  expect roughly(facts, "3*a + b") == "none"
  expect roughly(facts, each("3.0*a + b", "(3*a + b)/1")) == "3*a"
}
