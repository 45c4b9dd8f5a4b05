fn compared(powers: [(Integer, Int)]) -> Int? {
  var total = LongNumber.one()
  for (number, exponent) in powers { total.multiply(number, Integer.from_int(exponent)) }
  total.against_one()
}

fn whole(n: Int) -> Integer { Integer.from_int(n) }

type Number = Int where 1 <= it <= 12
type Exponent = Int where -3 <= it <= 3

test "a fraction is above 1 just when its numerator is the larger" (
  powers: [(Number, Exponent); 4],
) {
  var top = 1, bottom = 1
  for (number, exponent) in powers {
    if exponent > 0 { top *= number.pow(exponent) } else { bottom *= number.pow(-exponent) }
  }

  expect compared(powers.map(((n, exponent)) => (whole(n), exponent))) == (top - bottom).sign()
}

test "numbers count to their last digit" {
  large = whole(10).pow(each(12, 16, 400))
  expect compared([(large.mul(large).add_int(-1), 1), (large, -2)]) == -1
  expect compared([(large.mul(large), 3), (large, -6)]) == 0
}

test "a fraction that's too long to write out is compared unless it's close" {
  expect compared([(whole(3), 1 << 60), (whole(2), -(1 << 61))]) == -1
  expect compared([(whole(4), 1 << 60), (whole(2), -(1 << 61))]) is none
}
