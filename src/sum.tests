fn named(name: Str) -> Sum { Sum.of(Product.of(name)) }

fn number(n: Int) -> Sum { Sum.of(Product.one(), Integer.from_int(n)) }

test "like terms merge and cancel, in whatever order they were multiplied" {
  (a, b) = (named("a"), named("b"))
  expect "{a.plus(b).plus(a)}" == "2*a + b"
  expect "{a.times(b).minus(b.times(a))}" == "0"
  expect "{a.plus(b).times(a.minus(b))}" == "a*a - b*b"
  expect "{a.plus(number(1)).negated()}" == "-1 - a"
  expect a.times(number(0)).is_zero()
}

test "the numbers in front never overflow" {
  large = number(Int.max_value())
  expect "{large.times(large).times(named("a"))}" == "85070591730234615847396907784232501249*a"
}
