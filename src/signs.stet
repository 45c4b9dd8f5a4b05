// The signs that a number may have, and how they combine when nothing is known about sizes.

// Every set of signs but the empty one.
pub table Signs | may_be_negative: Bool | may_be_zero: Bool | may_be_positive: Bool | words: Str {
  negative      | true                  | false             | false                 | "negative"
  zero          | false                 | true              | false                 | "zero"
  positive      | false                 | false             | true                  | "positive"
  nonpositive   | true                  | true              | false                 | "negative or zero"
  nonnegative   | false                 | true              | true                  | "positive or zero"
  nonzero       | true                  | false             | true                  | "positive or negative"
  unknown       | true                  | true              | true                  | "positive, negative or zero"
}

pub spec fn Signs.allows(self, value: Int) -> Bool {
  if value < 0 { @may_be_negative } else if value == 0 { @may_be_zero } else { @may_be_positive }
}

// Whether just one sign is possible.
pub fn Signs.is_definite(self) -> Bool { self is :negative | :zero | :positive }

// Whether both directions are possible.
pub fn Signs.is_two_way(self) -> Bool { @may_be_negative and @may_be_positive }

pub table Signs.negated(self) -> Signs {
  :negative    => :positive
  :positive    => :negative
  :nonpositive => :nonnegative
  :nonnegative => :nonpositive
  else         => self
}

pub table Signs.squared(self) -> Signs {
  :zero                                    => :zero
  :negative or :positive or :nonzero       => :positive
  :nonpositive or :nonnegative or :unknown => :nonnegative
}

pub fn Signs.plus(self, other: Signs) -> Signs {
  negative = @may_be_negative or other.may_be_negative
  positive = @may_be_positive or other.may_be_positive
  may_cancel =
    (@may_be_negative and other.may_be_positive) or (@may_be_positive and other.may_be_negative)

  with_directions(negative, positive, may_cancel or (@may_be_zero and other.may_be_zero))
}

pub fn Signs.times(self, other: Signs) -> Signs {
  negative =
    (@may_be_negative and other.may_be_positive) or (@may_be_positive and other.may_be_negative)
  positive =
    (@may_be_positive and other.may_be_positive) or (@may_be_negative and other.may_be_negative)

  with_directions(negative, positive, @may_be_zero or other.may_be_zero)
}

// Returns the signs that both allow, or none if they contradict each other.
pub fn Signs.intersection(self, other: Signs) -> Signs? {
  negative = @may_be_negative and other.may_be_negative
  positive = @may_be_positive and other.may_be_positive
  zero = @may_be_zero and other.may_be_zero
  if negative or positive or zero { with_directions(negative, positive, zero) } else { none }
}

table with_directions(negative: Bool, positive: Bool, zero: Bool) -> Signs {
  false | false | _     => :zero
  true  | false | false => :negative
  true  | false | true  => :nonpositive
  false | true  | false => :positive
  false | true  | true  => :nonnegative
  true  | true  | false => :nonzero
  true  | true  | true  => :unknown
}

// The arithmetic of signs never rules out the sign of a real result.
pub proof fn arithmetic_is_sound(a: Signs, b: Signs, x: Int, y: Int) {
  require a.allows(x), b.allows(y)

  claim a.negated().allows(-x) and a.squared().allows(x * x)
  claim a.plus(b).allows(x + y) and a.times(b).allows(x * y)
  claim if x == y { a.intersection(b) is some(both) and both.allows(x) }
}

// Each name means what it says, and a definite answer leaves no room for another sign.
pub proof fn names_are_right(signs: Signs, x: Int, y: Int) {
  claim signs.allows(x) == match signs {
    :negative => x < 0
    :zero => x == 0
    :positive => x > 0
    :nonpositive => x <= 0
    :nonnegative => x >= 0
    :nonzero => x != 0
    :unknown => true
  }

  claim if signs.is_definite() and signs.allows(x) and signs.allows(y) { x.sign() == y.sign() }
}
