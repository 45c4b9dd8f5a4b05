// What follows from the signs of the ratios that an expression was built from.

import rough
import ./helpers { assess, declare_all, given, positive, signs_of, texts }

const three = "x/(a - b) + y/(c - d) + z/(f - g)"

fn three_gaps() -> rough.Facts {
  positive("a b c d f g p q x y z", "a > b; c > d; f > g; p > q")
}

test "ratios that each push the same way decide their sum, wherever it's used" {
  formula = each(
    three,
    "x/(a - b) - y/(d - c) - (q - p)/(f - g)",
    "-(q - p)*({three})",
    "({three})*({three})/x",
    "1/({three}) + 1/(p - q)",
    "{three} + (1/q - 1/p)",
    "x*p/(p + q) - x*q/(p + q) + {three}",
    "x - x*p/(p + q) + {three}",
    "p + {three} - q",
  )

  found = assess(three_gaps(), formula)
  expect found.signs == :positive and found.relies_on.is_empty()
}

test "ratios that push opposite ways leave a question, which is multiplied through" {
  expect texts(assess(three_gaps(), "x/(a - b) - y").questions)
    == ["Which is larger in size, |b*y| + |x| or a*y?"]
}

test "each ratio may take an argument that their sum has no room for" {
  facts = given("2 > a; 3 > b; 4 > c")
  expect signs_of(facts, "1/(24 - a*b*c) + 1/(6 - a*b)") == :positive
  expect signs_of(facts, "(24 - a*b*c)/d + (6 - a*b)/d") == :positive
}

test "a ratio that's zero needs no sign for its bottom" {
  var facts = given("")
  declare_all(edit facts, "x", :nonzero)
  declare_all(edit facts, "z", :zero)
  expect signs_of(facts, "z/x + a") == :positive
}

test "a sum relies on what its ratios do, unless that cancels" {
  facts = given("b << a; d << c")
  found = assess(facts, "(a - 3*b)/e + f/(c - 7*d)")
  expect found.signs == :positive and found.relies_on.size == 2 and found.margin.to_int() == 7
  expect assess(facts, "(a - 3*b)/e + 3*b/e").relies_on.is_empty()
}

test "a ratio that's built from itself many times over stays small" {
  facts = given("a > b; c > d")
  var level = rough.parse("1/(a - b) + 1/(c - d)")
  for _ in 0..60 { level = level.plus(level) }
  for _ in 0..10 { level = level.plus(rough.parse("e").times(level)) }
  expect facts.assess(level).signs == :positive

  // Each rung of a ladder of resistors uses the rest of it twice.
  (series, shunt) = (rough.parse("e"), rough.parse("f"))
  var ladder = copy series
  for _ in 0..30 {
    ladder = ladder.times(shunt).divided_by(ladder.plus(shunt)).plus(series)
  }

  expect facts.assess(ladder).signs == :positive
}
