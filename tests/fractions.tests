// Exact fractions, for working out figures without the package. A bottom is always positive.

import big { Integer }
import rough { Signs }

pub data Fraction { top: Integer, bottom: Integer }

pub fn whole(n: Int) -> Fraction {
  Fraction { top: Integer.from_int(n), bottom: Integer.from_int(1) }
}

pub fn Fraction.times(self, other: Fraction) -> Fraction {
  Fraction { top: @top.mul(other.top), bottom: @bottom.mul(other.bottom) }
}

pub fn Fraction.plus(self, other: Fraction) -> Fraction {
  Fraction {
    top: @top.mul(other.bottom).add(other.top.mul(@bottom)),
    bottom: @bottom.mul(other.bottom),
  }
}

pub fn Fraction.minus(self, other: Fraction) -> Fraction { @plus(other.times(whole(-1))) }

pub fn Fraction.size(self) -> Fraction { Fraction { ..self, top: @top.abs() } }

pub fn allows(signs: Signs, value: Fraction) -> Bool {
  match value.top.sign() {
    -1 => signs.may_be_negative
    0 => signs.may_be_zero
    else => signs.may_be_positive
  }
}

pub fn sign_of(value: Fraction) -> Signs {
  [Signs.negative, :zero, :positive][value.top.sign() + 1]
}

pub fn is_equal(first: Fraction, second: Fraction) -> Bool { first.minus(second).top.is_zero() }

pub fn exceeds(large: Fraction, small: Fraction, times: Integer) -> Bool {
  large.minus(small.times(Fraction { ..whole(1), top: times })).top.sign() > 0
}

// Returns none if the divisor is zero.
pub fn Fraction.over(self, other: Fraction) -> Fraction? {
  if other.top.is_zero() { return none }

  @times(Fraction { top: other.bottom.mul_int(other.top.sign()), bottom: other.top.abs() })
}
