import ./formula

fn over(top: Str, bottom: Str) -> Fraction {
  formula.parse(top).fraction.over(formula.parse(bottom).fraction)
}

test "numbers and names that divide every term are canceled, and nothing else is" {
  expect "{over("6*a*b + 4*b", "2*b*c")}" == "(2 + 3*a)/c"
  expect "{over("2*a*b", "b")}" == "2*a"
  expect "{over("a", "-2*b - 2*c")}" == "-a/(2*b + 2*c)"
  expect "{over("a - b", "a - b")}" == "(a - b)/(a - b)"
  expect "{over("0", "a - b")}" == "0"
  expect "{over("a", "0")}" == "a/0"
}

test "terms over the same divisor stay over it once, however it's written" {
  first = over("a", "b - c")
  expect "{first.plus(over("d", "b - c"))}" == "(a + d)/(b - c)"
  expect "{first.plus(over("d", "c - b"))}" == "(a - d)/(b - c)"
  expect "{first.minus(over("d", "2*b*e - 2*c*e"))}" == "(2*a*e - d)/(2*b*e - 2*c*e)"
  expect "{first.plus(over("1", "b*b - c*c"))}" == "(1 + a*b + a*c)/(b*b - c*c)"
  expect "{first.plus(over("1", "1 + e")).minus(over("a", "b - c")).bottom.sum}"
    == "b + b*e - c - c*e"
  expect "{first.over(over("d", "b - c"))}" == "a/d"
}

test "the sums that were multiplied are remembered through canceling" {
  top = over("(2*a*e - 2*b*e)*(c - d)", "4*e").top
  expect top.sums().map(sum => "{sum}") == ["a - b", "c - d"]
}
