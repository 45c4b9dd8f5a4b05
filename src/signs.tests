fn samples(signs: Signs) -> List<Int> {
  [-2, -1, 0, 1, 2].filter(n => {
    if n < 0 {
      signs.may_be_negative
    } else if n == 0 {
      signs.may_be_zero
    } else {
      signs.may_be_positive
    }
  })
}

fn signs_among(values: [Int]) -> Signs? {
  Signs.all.first_where(signs => {
    signs.may_be_negative == values.any(n => n < 0)
      and signs.may_be_zero == values.has(0)
      and signs.may_be_positive == values.any(n => n > 0)
  })
}

test "each operation gives just the signs that numbers can reach" {
  a = each(Signs.all)
  b = each(Signs.all)
  expect signs_among(samples(a).map(x => -x)) == a.negated()
  expect signs_among(samples(a).map(x => x * x)) == a.squared()
  expect signs_among(samples(a).flat_map(x => samples(b).map(y => x + y))) == a.plus(b)
  expect signs_among(samples(a).flat_map(x => samples(b).map(y => x * y))) == a.times(b)
  expect signs_among(samples(a).filter(x => samples(b).has(x))) == a.intersection(b)
}

expect Signs.all.filter(signs => signs.is_definite()) == [:negative, :zero, :positive]
