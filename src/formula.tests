import random

fn expanded(text: Str) -> Text { "{parse(text)}" }

expect expanded("a + b * c - a") == "b*c"
expect expanded("a - b - c") == "a - b - c"
expect expanded(" (1 + e) * (1 - e)\n- 1 ") == "-e*e"
expect expanded("- -a * -2") == "-2*a"
expect expanded("Δt * गति + x_1") == "x_1 + Δt*गति"

expect expanded("1/a + 1/b") == "(a + b)/(a*b)"
expect expanded("a/(b + c) + d/(b + c)") == "(a + d)/(b + c)"
expect expanded("a/b*c") == "a*c/b"
expect expanded("1/a + 0.5/b") == "(a + 2*b)/(2*a*b)"
expect expanded("a/b/c") == "a/(b*c)"
expect expanded("a/-2/b") == "-a/(2*b)"
expect expanded("V*R2/(R1 + R2) - V") == "-R1*V/(R1 + R2)"

test "a quantity minus itself is exactly zero" {
  expect parse("x - x").is_zero() and expanded("x - x") == "0"
  expect parse("(a + b) * (a + b) - a*a - 2*a*b - b*b").is_zero()
}

test "text that isn't a formula is refused" {
  expect parse(
    each("", "a +", "a b", "2a", "(a", "a)", "a/", "a/ /b", "a ** 2", "a − b")
  ) fails scan.ParseError { .. }
}

test "a decimal is exact, and has digits on both sides of its point" {
  expect expanded("0.25*a") == "a/4" and expanded("12.050") == "241/20" and expanded("3.0") == "3"
  expect parse("0.1 + 0.2 - 0.3").is_zero()
  expect expanded("1.{"0".repeat(5999)}1 - 1") == "1/1{"0".repeat(6000)}"
  expect parse(
    each(".5", "5.", "5.*a", "1. 5", "1 .5", "1.-5", "1.5.2", "1.5a", "a.5")
  ) fails scan.ParseError { .. }
}

test "a power binds tighter than anything else, and prints as it's written out" {
  expect expanded("(a + b)^2") == "a*a + 2*a*b + b*b"
  expect expanded("-a^2") == "-a*a" and expanded("(-a)^2") == "a*a" and expanded("-2^2") == "-4"
  expect expanded("2*a^3/b^2") == "2*a*a*a/(b*b)" and expanded("a^-2*b - 3") == "(b - 3*a*a)/(a*a)"
  expect expanded("2 ^ 10") == "1024" and expanded("2^0000000000000000000010") == "1024"
  expect expanded("0.5^2") == "1/4" and expanded(each("10^-3", "10 ^ -3", "10^- 3")) == "1/1000"
  expect expanded("3*x^0 + 2*x^1 + x^2") == "3 + 2*x + x*x"
  expect expanded(each("0^0", "0^-0")) == "1"
  expect parse("a^999 - (a^333)^3").is_zero() and expanded("a^999 * a^-999") == "1"
}

test "an exponent is only digits, with or without a minus" {
  expect parse(each("^2", "a^2b", "a^2 3", "a*^2")) fails scan.ParseError { .. }
  expect parse(
    each("a^", "a^-", "a^b", "a^0.5", "a^2.0", "a^(2)", "a^+2", "a^--2", "a^^2")
  ) fails scan.ParseError { message: "expected a whole number as the exponent", column: 3, .. }
  expect parse(each("a^2^3", "a^2 ^ 3")) fails scan.ParseError {
    message: "a power of a power needs parentheses",
    ..,
  }
}

test "an exponent beyond 999 either way can't be read, and the error says what the limit is" {
  expect parse(
    "a^{each("", "-")}{each("1000", "9223372036854775808", "9".repeat(100))}"
  ) fails scan.ParseError { message: "an exponent runs from -999 to 999", column: 3, .. }
}

test "an error says where it is" {
  expect parse("a + * b") fails scan.ParseError { column: 5, .. }
  expect parse("(".repeat(1000)) fails TooDeep {}
}

test "parentheses can nest 199 deep" {
  expect expanded("{"(".repeat(199)}a{")".repeat(199)}") == "a"
  expect parse("{"(".repeat(200)}a{")".repeat(200)}") fails TooDeep {}
}

test "a name is whatever reads back as one quantity" (text: Text) {
  if is_name(text) { expect parse(text) == expr.quantity(text) }
}

expect not ["", "2", "2x", "heat loss", "a-b", "a\u{a0}b"].any(name => is_name(name))

test "what's printed reads back" (terms: List<(i8, Bool, Bool)>) {
  var sum = parse("0")
  for (count, has_a, has_b) in terms {
    sum = sum.plus(parse("{count}{if has_a { "*a" } else { "" }}{if has_b { "*b*b" } else { "" }}"))
  }

  expect parse("{sum}").fraction.has_terms_of(sum.fraction)
}

type Name = a | b | c

type Tree =
  | name(Name)
  | number(u8)
  | negated(Tree)
  | plus(Tree, Tree)
  | minus(Tree, Tree)
  | times(Tree, Tree)
  | over(Tree, Tree)

// Writes a formula with only the parentheses that it needs. `binding` is how tightly the operator
// beside it binds: 1 for + and -, and 2 for * and /.
fn written(tree: Tree, binding: Int = 0) -> Text {
  (text, own) = match tree {
    :name(name) => ("{name.name}", 3)
    :number(n) => ("{n}", 3)
    :negated(inner) => ("-{written(inner, 2)}", 3)
    :plus(left, right) => ("{written(left)} + {written(right, 1)}", 1)
    :minus(left, right) => ("{written(left)} - {written(right, 1)}", 1)
    :times(left, right) => ("{written(left, 1)}*{written(right, 2)}", 2)
    :over(left, right) => ("{written(left, 1)}/{written(right, 2)}", 2)
  }

  if own <= binding { "({text})" } else { text }
}

// With `is_swapped`, it adds and multiplies in the opposite order.
fn built(tree: Tree, is_swapped: Bool) -> Expr {
  match tree {
    :name(name) => expr.quantity(name.name)
    :number(n) => expr.number(Integer.from_int(n))
    :negated(inner) => built(inner, is_swapped).negated()
    :minus(left, right) => built(left, is_swapped).minus(built(right, is_swapped))
    :over(left, right) => built(left, is_swapped).divided_by(built(right, is_swapped))
    :plus(left, right) | :times(left, right) => {
      var first = built(left, is_swapped), second = built(right, is_swapped)
      if is_swapped { swap(edit first, edit second) }
      if tree is :plus(_, _) { first.plus(second) } else { first.times(second) }
    }
  }
}

test "a formula reads as it's written, and cancels the same terms in any order" (tree: Tree) {
  (from_text, from_calls) = (parse(written(tree)), built(tree, each(false, true)))
  expect divides_by_0(from_text) == divides_by_0(from_calls)
  if not divides_by_0(from_text) { expect from_text.minus(from_calls).is_zero() }
}

// Such an expression has no value to compare, and assessing it is always refused.
fn divides_by_0(expression: Expr) -> Bool {
  expression.divisors.any(divisor => divisor.top.is_zero())
}

test "a ratio that's printed reads back" (tree: Tree) {
  printed = "{built(tree, false)}"
  expect expanded(printed) == printed
}

// So the claim that `power` holds no more steps for a larger exponent covers formulas too.
test "a power in a formula is just what `power` makes" {
  base = each("(1 + r)", "(1/(1 + r))", "(1 + r/12)")
  exponent = each(-100, 100)
  expect parse(base).steps.size <= 2 and parse("{base}^{exponent}") == parse(base).power(exponent)
}

// Only its steps differ. tests/drawn_ratios.tests compares the reports that those lead to.
fn is_same_but_for_steps(first: Str, second: Str) -> Bool {
  (one, other) = (parse(first), parse(second))
  one.fraction == other.fraction and one.divisors == other.divisors
}

test "a power has the terms, the factors and the divisors that it has written out" (seed: u64) {
  var rng = random.new(seed)
  leaves =
    List.filled_by(3, _ => ["a", "-b", "0", "0.5", "(a - b)", "(1 + c)", "a^2"][rng.below(7)])
  signs = List.filled_by(2, _ => ["+", "-", "*", "/"][rng.below(4)])
  base = "({leaves[0]} {signs[0]} {leaves[1]} {signs[1]} {leaves[2]})"
  for count in 1..=4 {
    expect is_same_but_for_steps("{base}^{count}", List.filled(count, base).join("*"))
    expect is_same_but_for_steps("{base}^-{count}", List.filled(count, "(1/{base})").join("*"))
  }
}
