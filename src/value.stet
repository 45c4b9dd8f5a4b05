// The arithmetic of fractions, for claims about ratios. None of this is compiled.

// What a ratio comes to. Its top and bottom have the same multiplier, so this is the true fraction.
internal spec data Value { top: Int, bottom: Int }

internal spec fn Value.exists(self) -> Bool { @bottom != 0 }

// Whether it's the same number as another, wherever that exists.
internal spec fn Value.can_replace(self, other: Value) -> Bool {
  not other.exists() or (@exists() and @top * other.bottom == other.top * @bottom)
}

internal spec fn Value.plus(self, other: Value) -> Value {
  Value { top: @top * other.bottom + other.top * @bottom, bottom: @bottom * other.bottom }
}

internal spec fn Value.times(self, other: Value) -> Value {
  Value { top: @top * other.top, bottom: @bottom * other.bottom }
}

internal spec fn Value.negated(self) -> Value { Value { top: -@top, bottom: @bottom } }

internal spec fn Value.inverted(self) -> Value { Value { top: @bottom, bottom: @top } }

internal spec fn Value.power(self, exponent: Int) -> Value {
  base = if exponent < 0 { @inverted() } else { self }
  Value { top: base.top.power(exponent.abs()), bottom: base.bottom.power(exponent.abs()) }
}

internal spec fn Value.abs(self) -> Value { Value { top: @top.abs(), bottom: @bottom.abs() } }

// What it becomes when it and another, which it's compared with, are multiplied by both bottoms.
internal spec fn Value.against(self, other: Value) -> Int { @top * other.bottom }

// Returns a number that's above, at or below 0 as one size is above, at or below another.
internal spec fn Value.lead_over(self, other: Value) -> Int {
  @against(other) - other.against(self)
}

// A whole number with the same sign.
internal spec fn Value.signed(self) -> Int { @top * @bottom }

internal proof fn replacing_keeps_the_sign(a: Value, b: Value) {
  require a.can_replace(b), b.exists()

  claim a.signed().sign() == b.signed().sign()
}

// Two terms over one bottom add up over it, however each has been canceled.
internal proof fn adding_shares(a: Value, b: Value, first: Int, second: Int, bottom: Int) {
  require a.can_replace(Value { top: first, bottom }), b.can_replace(Value { top: second, bottom })

  claim a.plus(b).can_replace(Value { top: first + second, bottom })
}

// `rest` is the first one's bottom over the second's, and `one` stands for 1.
internal proof fn adding_across(sum: Value, a: Value, b: Value, rest: Value, one: Int) {
  require one > 0, rest.can_replace(Value { top: a.bottom, bottom: b.bottom })
  require sum.top * one == a.top * rest.bottom + b.top * rest.top
  require sum.bottom * one == a.bottom * rest.bottom

  claim sum.can_replace(a.plus(b))

  if a.exists() and b.exists() {
    spec both = a.plus(b)
    prove sum.top * one * b.bottom == both.top * rest.bottom
  }
}

internal proof fn dividing_across(quotient: Value, a: Value, b: Value, rest: Value, one: Int) {
  require one > 0, b.exists(), rest.can_replace(Value { top: a.bottom, bottom: b.bottom })
  require quotient.top * one == a.top * rest.bottom, quotient.bottom * one == b.top * rest.top

  claim quotient.can_replace(a.times(b.inverted()))

  if a.exists() and b.top != 0 {
    prove quotient.top * (a.bottom * b.top) * one == (a.top * b.bottom) * quotient.bottom * one
  }
}

// Two factors multiply to the same thing, however each has been canceled.
internal proof fn multiplying_alike(product: Value, a: Value, b: Value, x: Value, y: Value) {
  require a.can_replace(x), b.can_replace(y), product.can_replace(a.times(b))

  claim product.can_replace(x.times(y))
}

internal proof fn sign_of_sum(sum: Value, a: Value, b: Value) {
  require a.exists(), b.exists(), sum.can_replace(a.plus(b))

  spec (x, y, z) = (a.signed(), b.signed(), sum.signed())
  claim sum.exists()
  claim if x >= 0 and y >= 0 { z >= 0 and (z == 0) == (x + y == 0) }
  claim if x <= 0 and y <= 0 { z <= 0 and (z == 0) == (x + y == 0) }

  replacing_keeps_the_sign(sum, a.plus(b))

  // Each addend's sign is weighted by a square, which is above zero.
  prove a.plus(b).signed() == x * (b.bottom * b.bottom) + y * (a.bottom * a.bottom)
}

internal proof fn sign_of_product(product: Value, a: Value, b: Value) {
  require a.exists(), b.exists(), product.can_replace(a.times(b))

  claim product.exists() and product.signed().sign() == (a.signed() * b.signed()).sign()

  replacing_keeps_the_sign(product, a.times(b))
}

internal proof fn no_difference(difference: Value, a: Value, b: Value) {
  require a.exists(), b.exists(), difference.can_replace(a.plus(b.negated())), difference.top == 0

  claim a.signed().sign() == b.signed().sign()

  replacing_keeps_the_sign(a, b)
}
