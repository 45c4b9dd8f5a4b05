// Reads an expression from text such as "(price - cost) * volume - 2 * rent".

import big { Integer }
import scan { Scanner }
import system
import unicode
import ./expr { Expr }
import ./refusal { Refusal }

const digits = ascii_set("0123456789")

pub fn parse(text: Str) -> Expr {
  var input = scan.new(text)
  parsed = parse_sum(edit input)
  input.expect_end()
  parsed
}

// A name is made of letters of any script, digits and underscores, and doesn't begin with a digit.
internal fn is_name(text: Str) -> Bool {
  text.get(0) is some(first) and not first.is_digit() and text.char_list().all(is_name_char)
}

fn is_name_char(c: Char) -> Bool {
  c == '_'
    or (unicode.is_printable(c) and not c.is_space() and not unicode.is_punctuation_or_symbol(c))
}

fn parse_sum(edit input: Scanner) -> Expr {
  max_depth 200  // This keeps nested parentheses from overflowing the stack.

  var total = parse_product(edit input)
  loop {
    if input.eat_token("+") {
      total = total.plus(parse_product(edit input))
    } else if input.eat_token("-") {
      total = total.minus(parse_product(edit input))
    } else {
      return total
    }
  }
}

fn parse_product(edit input: Scanner) -> Expr {
  var total = parse_signed(edit input)
  loop {
    if input.eat_token("*") {
      total = total.times(parse_signed(edit input))
    } else if input.eat_token("/") {
      total = total.divided_by(parse_signed(edit input))
    } else {
      return total
    }
  }
}

fn parse_signed(edit input: Scanner) -> Expr {
  var is_negated = false
  while input.eat_token("-") { is_negated = not is_negated }
  factor = parse_power(edit input)
  if is_negated { factor.negated() } else { factor }
}

fn parse_power(edit input: Scanner) -> Expr {
  base = parse_factor(edit input)
  if not input.eat_token("^") { return base }

  _ = input.skip_to_token()
  start = input.offset()
  sign = if input.eat("-") { -1 } else { 1 }
  written = input.eat_word(digits)
  if written.is_empty() or input.peek() == '.' {
    fail input.error_at(start, "expected a whole number as the exponent")
  }

  if input.skip_to_token() == '^' { fail input.error("a power of a power needs parentheses") }

  count = written.to_int() else fail input.error_at(start, "{Refusal.exponent_out_of_range}")
  base.power(sign * count) catch refusal { fail input.error_at(start, "{refusal}") }
}

fn parse_factor(edit input: Scanner) -> Expr {
  if input.eat_token("(") {
    inner = parse_sum(edit input)
    input.expect_token(")")
    return inner
  }

  if parse_number(edit input) is some(number) { return number }

  name = input.eat_chars_while(is_name_char)
  if name.is_empty() { fail input.error("expected a name, a number or \"(\"") }

  expr.quantity(name)
}

// A decimal is exactly its digits over a power of ten.
fn parse_number(edit input: Scanner) -> Expr? {
  whole = try Integer.parse_decimal(input.eat_word(digits), system.no_limit)
  if not input.eat(".") { return expr.number(whole) }

  places = input.eat_while(digits)
  part = Integer.parse_decimal(places, system.no_limit)
    else fail input.error("expected a digit after the point")
  scale = Integer.from_int(10).pow(places.size)
  expr.number(whole.mul(scale).add(part)).divided_by(expr.number(scale))
}
