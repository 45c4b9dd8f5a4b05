// Works out formulas and comparisons on exact figures, without the package.

import big { Integer }
import rough { Relation }
import scan { Scanner }
import ./fractions { Fraction, exceeds, is_equal, whole }
import ./helpers { worded }

// Sizes are either within a few powers of ten of each other, or about a scale apart. So one that's
// over `far` times another dwarfs it.
pub const scale = Integer.from_int(10).pow(60)
pub const far = Integer.from_int(10).pow(40)
pub const tiny = Fraction { ..whole(1), bottom: scale }

// Works out a formula, given the values of a to d. Returns none if it divides by zero anywhere.
pub fn value_of(formula: Str, values: [Fraction]) -> Fraction? {
  var input = scan.new(formula)
  value = try read_sum(edit input, values)
  if input.skip_to_token() is not none { panic("all of a formula is read") }

  value
}

fn read_sum(edit input: Scanner, values: [Fraction]) -> Fraction? {
  var total = whole(0), term = try read_factor(edit input, values)
  loop {
    if input.eat_token("*") {
      term = term.times(try read_factor(edit input, values))
    } else if input.eat_token("/") {
      term = try term.over(try read_factor(edit input, values))
    } else if input.eat_token("+") or input.skip_to_token() == '-' {
      total = total.plus(term)
      term = try read_factor(edit input, values)
    } else {
      return total.plus(term)
    }
  }
}

fn read_factor(edit input: Scanner, values: [Fraction]) -> Fraction? {
  if input.eat_token("-") { return whole(-1).times(try read_factor(edit input, values)) }

  base = try read_base(edit input, values)
  if not input.eat_token("^") { return base }

  exponent = input.eat_word(ascii_set("-0123456789")).to_int() else panic("there's an exponent")
  raised = Fraction { top: base.top.pow(exponent.abs()), bottom: base.bottom.pow(exponent.abs()) }
  if exponent < 0 { whole(1).over(raised) } else { raised }
}

fn read_base(edit input: Scanner, values: [Fraction]) -> Fraction? {
  if input.eat_token("0.5") { return whole(1).over(whole(2)) }
  if input.eat_token("(") {
    inner = try read_sum(edit input, values)
    expect input.eat_token(")")
    return inner
  }

  word = input.eat_word(ascii_set("abcd0123456789"))
  if word.to_int() is some(n) { whole(n) } else { values[word[0] - 'a'] }
}

pub fn exact_value(formula: Str, values: [Fraction]) -> Fraction {
  value_of(formula, values) else panic("it doesn't divide by zero")
}

pub data Claim { large: Text, relation: Relation, small: Text }

pub fn Claim.line(self) -> Text { worded(@large, @relation, @small) }

// Returns the strongest claim that's true of two sides, unless one divides by zero.
pub fn true_claim(first: Str, second: Str, values: [Fraction]) -> Claim? {
  sizes = values.map(value => value.size())
  (large, small) = (try value_of(first, sizes), try value_of(second, sizes))
  if is_equal(large, small) {
    return Claim { large: first, relation: :same_size, small: second }
  }

  if exceeds(small, large, Integer.from_int(1)) { return true_claim(second, first, values) }

  relation: Relation = if exceeds(large, small, far) { :dwarfs } else { :larger }
  Claim { large: first, relation, small: second }
}

// To dwarf something is to be over `margin` times its size. A claim that divides by zero isn't met.
pub fn Claim.is_met(self, values: [Fraction], margin: Integer) -> Bool {
  sizes = values.map(value => value.size())
  large = value_of(@large, sizes) else return false
  small = value_of(@small, sizes) else return false
  match @relation {
    :dwarfs => exceeds(large, small, margin)
    :larger => exceeds(large, small, Integer.from_int(1))
    :same_size => is_equal(large, small)
  }
}

// Returns the comparisons that an answer lists.
pub fn claims_of(listed: [rough.Comparison]) -> List<Claim> {
  listed.map(comparison => Claim {
    large: "{comparison.large_side()}",
    relation: comparison.relation,
    small: "{comparison.small_side()}",
  })
}
