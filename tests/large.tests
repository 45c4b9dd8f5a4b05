// Sizes well beyond a first sketch of a design.

import ./helpers { assess, declare_all, numbered, positive, state }

test "a hundred terms are weighed against each other" {
  var facts = positive(numbered("x", 100))
  for n in 1..100 { state(edit facts, "x{n - 1} > x{n}") }
  found = assess(facts, List.filled_by(50, n => "x{2 * n} - x{2 * n + 1}").join(" + "))
  expect found.signs == :positive
}

test "a product of a thousand terms comes down to one" {
  var facts = positive(numbered("x", 20))
  for n in 1..20 { state(edit facts, "x{n} << x{n - 1}") }
  found = assess(facts, List.filled_by(10, n => "(x{2 * n} - x{2 * n + 1})").join("*"))
  expect found.signs == :positive and found.relies_on.size == 10 and found.set_aside.size == 1023
}

test "a circle of three hundred comparisons is refused" {
  var facts = positive(numbered("x", 300))
  for n in 1..300 { state(edit facts, "x{n - 1} > x{n}") }
  expect state(edit facts, "x299 > x0") fails :circular(_)
}

test "a chain of a hundred sums is declared, and can't be closed" {
  var facts = positive(numbered("x", 202), "1 > x0*x1")
  for n in 1..=100 { state(edit facts, "x{2 * n - 2} > x{2 * n} + x{2 * n + 1}") }
  expect state(edit facts, "x200 > x0") fails :circular(_)
}

test "thirty quantities that each lie between two numbers are weighed in a moment" {
  var facts = positive(numbered("x", 30))
  for n in 0..30 { state(edit facts, "x{n} > {n + 2}; {2 * n + 5} > x{n}") }
  found = assess(facts, List.filled_by(15, n => "x{2 * n} - x{2 * n + 1}").join(" + "))
  expect found.signs == :unknown and found.open_comparisons.size > 100
}

test "six claims about sums of products are weighed in a moment" {
  var facts = positive("a b c")
  declare_all(edit facts, "d", :unknown)
  declare_all(edit facts, "e", :negative)
  state(edit facts, "20 + 2*e << b*c; 10*a*a*e + 3*d > 1 + 3*e; e + 10*c > 2*b*c + a + d*e")
  state(edit facts, "a*b + 3*d << 10*c*c + a*b*d + c*d; 10*a*b + 2*b > a; b = e")
  expect assess(facts, "(3*a - 3*d*e + a*b + a*b*e)*(b*d*e - e)*(a*e - d)").signs == :unknown
}

test "thirty bounded quantities are weighed in seconds, with a product among the claims" {
  set_time_limit(90s)

  var facts = positive(numbered("x", 30))
  for n in 0..30 { state(edit facts, "x{n} > {n + 2}; {2 * n + 5} > x{n}") }
  state(edit facts, "x0*x1 > x2")
  found = assess(facts, List.filled_by(15, n => "x{2 * n} - x{2 * n + 1}").join(" + "))
  expect found.signs == :unknown
}

test "the largest powers of a single term are weighed" {
  var facts = positive(numbered("x", 2), "2 > x0; x0 > x1")
  expect assess(facts, each("2^999 - x0^999", "x1^-999 - x0^-999", "1.05^999 - 1")).signs
    == :positive
  expect state(edit facts, "x0^999 > 2^999") fails :circular(_)
}
