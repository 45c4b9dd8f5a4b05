// What an answer says is still open.

import ./helpers { assess, declare_all, given, positive, refusal, signs_of, state, texts }

test "the open comparisons are between kept terms that push opposite ways" {
  found = assess(given("a > c; e << a"), "a + b - c - d - e")
  expect texts(found.open_comparisons) == ["a against d", "b against c", "b against d"]
  expect texts(found.questions) == ["Which is larger in size, |a| + |b| or |c| + |d| + |e|?"]
}

test "a question is left even when every two terms are in order, and its answer settles the sign" {
  var facts = given("a > b; a > c")
  found = assess(facts, "a - b - c")
  expect found.open_comparisons.is_empty()
  [:sizes(pair)] = found.questions else panic("there's one question, about sizes")
  facts.larger(pair.second, than: pair.first)
  expect signs_of(facts, "a - b - c") == :negative
}

test "a comparison keeps its counts, and drops common factors" {
  expect texts(assess(given("b > a"), "2*a - b").open_comparisons) == ["2*a against b"]
  expect texts(assess(given(""), "a*c - b*c + a*d").open_comparisons)
    == ["a against b", "a*d against b*c"]
}

test "a product is asked about one factor at a time" {
  expect texts(assess(given("a > b"), "(a - b)*(c - d)*e").questions)
    == ["Which is larger in size, c or d?"]
  expect texts(assess(given(""), "(a - b)*(a - b)").questions)
    == ["Which is larger in size, a or b?"]
}

test "a sign is asked for only where it matters, and a dwarfed term's comes last" {
  var facts = given("")
  declare_all(edit facts, "x y z", :unknown)
  state(edit facts, "y << x")
  expect assess(facts, "x + y + z*z").questions == [:sign("x")]
  state(edit facts, "z << a")
  expect texts(assess(facts, "a - b + z").questions)
    == ["Which is larger in size, a or b?", "What is the sign of z?"]
  expect assess(facts, "z*z + y*y").questions == [:sign("y"), :sign("z")]
  expect texts(assess(facts, "x + z").open_comparisons) == ["x against z"]
}

test "nothing is open about a definite sign" {
  found = assess(given("a > c; b > d"), "a + b - c - d")
  expect found.questions.is_empty() and found.open_comparisons.is_empty()
}

test "a question about terms of opposite signs shows that their sizes are added" {
  var facts = positive("gain fee")
  declare_all(edit facts, "loss", :negative)
  questions = assess(facts, "gain + loss - fee").questions
  expect texts(questions) == ["Which is larger in size, gain or |fee| + |loss|?"]

  [:sizes(pair)] = questions else panic("there's one question, about sizes")
  expect "{pair}" == "gain against |fee| + |loss|" and "{pair.second}" == "fee + loss"
  facts.larger(pair.second, than: pair.first)
  expect signs_of(facts, "gain + loss - fee") == :negative
  expect refusal(facts, "gain > fee + loss")
    == "circular: gain is larger than |fee| + |loss|; |fee| + |loss| is larger than gain"
}

test "only names go inside bars, and only in a side of several terms" {
  expect texts(assess(given(""), "2*c*d - 2*a*b - 3").questions)
    == ["Which is larger in size, 2*c*d or 2*|a*b| + 3?"]
  expect refusal(given("a + b = 2*c"), "a + b > 2*c")
    == "circular: |a| + |b| is larger than 2*c; 2*c is the same size as |a| + |b|"
  expect "{assess(given("c << a + b"), "a + b - c")}".lines() == [
    "sign: positive",
    "relies on: c is negligible beside |a| + |b|",
    "margin: a ratio above 1 is enough",
    "kept: a + b",
    "set aside: -c, as c is negligible beside |a| + |b|",
  ]
}
