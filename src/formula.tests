fn expanded(text: Str) -> Text { "{parse(text)}" }

expect expanded("a + b * c - a") == "b*c"
expect expanded("a - b - c") == "a - b - c"
expect expanded(" (1 + e) * (1 - e)\n- 1 ") == "-e*e"
expect expanded("- -a * -2") == "-2*a"
expect expanded("Δt * गति + x_1") == "x_1 + Δt*गति"

test "a quantity minus itself is exactly zero" {
  expect parse("x - x").is_zero() and expanded("x - x") == "0"
  expect parse("(a + b) * (a + b) - a*a - 2*a*b - b*b").is_zero()
}

test "text that isn't a formula is refused" {
  expect parse(
    each("", "a +", "a b", "2a", "(a", "a)", "a / b", "1.5", "a ^ 2", "a − b")
  ) fails scan.ParseError { .. }
}

test "an error says where it is" {
  expect parse("a + * b") fails scan.ParseError { column: 5, .. }
  expect parse("(".repeat(1000)) fails TooDeep {}
}

test "a name is whatever reads back as one quantity" (text: Text) {
  if is_name(text) { expect parse(text) == expr.quantity(text) }
}

expect not ["", "2", "2x", "heat loss", "a-b", "a\u{a0}b"].any(name => is_name(name))

test "what's printed reads back" (terms: List<(i8, Bool, Bool)>) {
  var sum = parse("0")
  for (count, has_a, has_b) in terms {
    sum = sum.plus(parse("{count}{if has_a { "*a" } else { "" }}{if has_b { "*b*b" } else { "" }}"))
  }

  expect parse("{sum}").sum == sum.sum
}
