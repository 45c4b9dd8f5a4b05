// Comparisons that meet end to end, where the small side of one is the large side of the next.

import ./helpers { assess, given, positive, refusal, signs_of, state }

const shares: List<Text> = ["a/(a + b)", "c/(c + d)", "e/(e + f)"]

test "a chain of ratios settles the difference of its ends, and can't be closed" {
  var facts = given("a/(a + b) > c/(c + d); c/(c + d) > e/(e + f)")
  found = assess(facts, "a/(a + b) - e/(e + f)")
  expect found.signs == :positive and found.relies_on.is_empty()
  expect refusal(facts, "e/(e + f) > a/(a + b)")
    == "circular: e/(|e| + |f|) is larger than a/(|a| + |b|); "
      + "a/(|a| + |b|) is larger than c/(|c| + |d|); c/(|c| + |d|) is larger than e/(|e| + |f|)"

  expect state(edit facts, "e/(e + f) > a/(a + b)") fails :circular(_)
  expect signs_of(facts, "a/(a + b) - e/(e + f)") == :positive
}

test "a ring of three ratios is refused in every order" {
  (sides, symbol) =
    each((copy shares, ">"), (copy shares, "<<"), (["a/(1 + b)", "c/(1 + d)", "e/(1 + f)"], ">"))

  (first, step) = (each(0..3), each(1, 2))
  claims = [first, first + step, first + 2 * step].map(
    at => "{sides[at % 3]} {symbol} {sides[(at + 1) % 3]}"
  )
  var facts = given("{claims[0]}; {claims[1]}")
  expect state(edit facts, claims[2]) fails :circular(_)
}

test "a ring of equal ratios is accepted, and its ends cancel" {
  var facts = given("a/(a + b) = c/(c + d); c/(c + d) = e/(e + f)")
  expect signs_of(facts, "a/(a + b) - e/(e + f)") == :zero
  state(edit facts, "e/(e + f) = a/(a + b)")
  expect signs_of(facts, "a/(a + b) - e/(e + f)") == :zero
}

test "a chain runs through a ratio in its middle" {
  facts = given("a > b + c; b + c > d/e; d/e > 3")
  expect signs_of(facts, "a - 3") == :positive
  expect refusal(facts, "3 > a").starts_with("circular") and refusal(facts, "a > 3") == "accepted"

  var prices = positive("price fee tax cost n rival")
  state(edit prices, "price > fee + tax; fee + tax > cost/n; cost/n > rival")
  found = assess(prices, "price - rival")
  expect found.signs == :positive and found.questions.is_empty()
}
