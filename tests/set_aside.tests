// Which terms are set aside.

import ./helpers { assess, given, texts }

fn kept(comparisons: Str, formula: Str) -> Text { "{assess(given(comparisons), formula).kept}" }

test "a dwarfed term is set aside, and one that's only smaller is kept" {
  expect kept("b << a; a > c", "a - 1000*b + c") == "a + c"
  expect kept("b << a; c << b", "a + b + c") == "a"
  expect kept("a << 1", "(1 + a)*(1 + a)*b") == "b"
  expect kept("1000*a > b; c << b", "a + c") == "a"
  expect kept("c << a + b", "a + b + c") == "a + b"
  expect kept("a > 1000*b; d << c", "a + b") == "a + b"
}

test "a term isn't set aside for one that has canceled" {
  expect kept("b << a", "(a + b) - a") == "b"
  expect kept("a << 1", "(1 + a)*(1 + a) - 1") == "2*a"
}

test "each term that's set aside comes with its reason" {
  found = assess(given("b << a; c > d"), "a - b")
  expect texts(found.set_aside.map(aside => aside.term)) == ["-b"]
  expect texts(found.set_aside[0].because) == ["b is negligible beside a"]
}
