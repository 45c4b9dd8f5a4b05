// A fraction that's kept as powers of whole numbers, since it may be far too long to write out.

import big { Integer }

// No longer number is worked out. This many bits are about a million digits, which take under a
// second.
internal const most_bits = 1 << 22

// Logarithms are estimated as whole numbers, with this many bits after the point.
const places = 40

// Each number above 1, with its exponent. Those with negative exponents are the denominator.
internal type LongNumber { exponents: Map<Integer, Integer> }

internal fn LongNumber.one() -> LongNumber { LongNumber { exponents: Map() } }

internal fn LongNumber.multiply(edit self, number: Integer, exponent: Integer) {
  require number.sign() > 0

  if number.to_int() == 1 { return }

  edit total = @exponents.get_or_insert(number, Integer.from_int(0))
  total = total.add(exponent)
}

// Returns -1, 0 or 1 as the fraction is below, at or above 1. Returns none if it's very close, and
// too long to write out.
internal fn LongNumber.against_one(self) -> Int? {
  var estimate = Integer.from_int(0), error = Integer.from_int(0)
  for number, exponent in @exponents {
    estimate = estimate.add(logarithm(number).mul(exponent))
    error = error.add(exponent.abs().mul_int(2))
  }

  if estimate.abs().compare(error) > 0 { return estimate.sign() }

  (try @numerator()).compare(try @part(-1)).sign()
}

// Returns none if it's too long to write out.
internal fn LongNumber.numerator(self) -> Integer? { @part(1) }

// Multiplies out the numbers whose exponents have a sign, unless that would be too long.
fn LongNumber.part(self, sign: Int) -> Integer? {
  powers = @exponents.entry_list().filter(power => power.value.sign() == sign)
  var length = Integer.from_int(0)
  for power in powers {
    length = length.add(logarithm(power.key).mul(power.value.abs()))
  }

  if length.shr(places).compare(Integer.from_int(most_bits)) > 0 { return none }

  var product = Integer.from_int(1)
  for power in powers {
    product = product.mul(power.key.pow(power.value.abs().to_int() else panic("it's short")))
  }

  product
}

// Returns the logarithm to base 2, to within 2 in the last place.
fn logarithm(number: Integer) -> Integer {
  dropped = max(number.magnitude.bit_length() - 53, 0)
  leading = number.shr(dropped).to_float() else panic("a float holds 53 bits")
  scaled = (leading.log2() * F64(1 << places)).to_int() else panic("the number is above zero")
  Integer.from_int(dropped).shl(places).add_int(scaled)
}
