// What follows from comparisons, and what an answer says that it relies on.

import rough { Facts }
import ./helpers { assess, declare_all, given, numbered, positive, signs_of, state, texts }

test "the larger term decides" {
  expect signs_of(given("a > b; b > c"), "a - c") == :positive
  expect signs_of(given("a > b", :negative), "a - b") == :negative
  expect signs_of(given("a > b; c > d"), "b*d - a*c") == :negative
  expect signs_of(given("a = b"), "a - b") == :zero
  expect signs_of(given("a > b"), "a - 2*b") == :unknown
}

test "large terms cancel first, and leave the small one to decide" {
  found = assess(given("b << a"), "(a - b) - a")
  expect found.signs == :negative and found.relies_on.is_empty()
  expect signs_of(given("a << 1"), "(1 + a)*(1 - a) - 1") == :negative
  expect signs_of(given("a = b; c << a"), "a - c - b") == :negative
}

test "a small term isn't neglected where the large ones may nearly cancel" {
  facts = given("a > b; c << b")
  expect signs_of(facts, "a - b - c") == :unknown
  expect signs_of(facts, "a - b + c") == :positive
  expect signs_of(facts, "2*a - b - c") == :positive
}

test "reliance on negligibility is listed, with the margin that it needs" {
  found = assess(given("b << a; c > d; c << a; f << e"), "a - 1000*b - d")
  expect found.signs == :positive and found.margin.to_int() == 1001
  expect texts(found.relies_on) == ["b is negligible beside a", "c is negligible beside a"]
  expect assess(given("b << a"), "a - b").relies_on.size == 1
  expect assess(given("b*b << a*a"), "a - 3*b").margin.to_int() == 9
}

test "a negligibility that's declared twice is listed once" {
  found = assess(given("b << a; b << a"), "a - 7*b")
  expect found.signs == :positive and found.margin.to_int() == 7
  expect texts(found.relies_on) == ["b is negligible beside a"]
}

test "a sign that needs no negligibility lists none" {
  found = assess(given("b << a; a > c; c > b"), each("a + b", "a - b"))
  expect found.signs == :positive and found.relies_on.is_empty() and found.margin.to_int() == 1
}

test "negligibility is listed even if it only rules out zero" {
  found = assess(given("b << a", :nonnegative), "a")
  expect found.signs == :positive and texts(found.relies_on) == ["b is negligible beside a"]
}

test "what's the same size as something that isn't zero isn't zero either" {
  found = assess(given("a = b*b; b = 2*c; d << c", :nonnegative), "a*a*a + e")
  expect found.signs == :positive and texts(found.relies_on) == ["d is negligible beside c"]
  expect signs_of(given("a = b*c; b > d", :nonnegative), "a*a*a") == :nonnegative
}

test "a term of unknown sign can be outweighed, or can outweigh the rest" {
  var facts = given("")
  declare_all(edit facts, "noise swing", :unknown)
  state(edit facts, "noise << a; swing > a + noise")
  expect signs_of(facts, "a + noise") == :positive
  expect signs_of(facts, "swing + a - noise") == :nonzero
  expect signs_of(facts, "b + noise") == :unknown
}

test "a long chain of squares is checked without being written out" {
  var facts = positive(numbered("x", 81))
  for n in 0..80 { state(edit facts, "x{n} > x{n + 1}*x{n + 1}") }
  state(edit facts, "x80 > 1")
  expect signs_of(facts, "x0 - 1") == :positive
}

// Declares that each quantity, to some power, is larger than the next, and that the last is huge.
fn chain_of_roots(length: Size, power: Size) -> Facts {
  var facts = positive("a {numbered("x", length + 1)}")
  for n in 0..length {
    state(edit facts, "{List.filled(power, "x{n}").join("*")} > x{n + 1}")
  }

  state(edit facts, "1 << x{length}")
  facts
}

test "a long chain of square roots needs no margin to stay above 1" {
  found = assess(chain_of_roots(60, 2), "x0 - 1")
  expect found.signs == :positive and found.margin.to_int() == 1
}

test "however large a margin would have to be, there's an answer or a question" {
  facts = chain_of_roots(each(2, 8, 30, 70), each(2, 7))
  found = assess(facts, each("x0 - 1", "x0 - 3", "(x0 - 3)*(x0 - 1)", "x0*a - 1000*a"))
  expect found.signs == :positive or (found.signs == :unknown and not found.questions.is_empty())
}
