import ./helpers { premises_of }
import ./signs { Signs }

fn left_of(lines: [Str], signs: Signs = :positive) -> Int {
  premises = premises_of(lines, signs)
  tangled(premises.quantities, premises.once_each()).size
}

test "a chain comes loose from either end, and a loop doesn't" {
  expect left_of(["a > b+c", "d*e << b", "d > 1"]) == 0
  expect left_of(["1 > a", "a > b+c", "d*e << b"]) == 0
  expect left_of(["2 > a", "a > b", "b > 1"]) == 3
  expect left_of(["a > b", "2*b > a", "c > a", "b > d"]) == 2
}

test "equal sizes come loose only where a side is free to match the other" {
  expect left_of(["a = b*c+d", "b = e*f"]) == 0
  expect left_of(["a = b+c", "b > a"]) == 2
  expect left_of(["a+b = 1", "b > 2"]) == 2
}

test "what may have to be zero isn't free to be large" {
  expect left_of(["a*b > 1", "b = 2*b"], :nonnegative) == 2
  expect left_of(["b > a", "b = 2*b"], :nonnegative) == 2
  expect left_of(["a > 1"], :zero) == 1
  expect left_of(["a = 1"], :zero) == 1
}

test "claims are joined by their quantities, and not by numbers" {
  claims = premises_of(["a > 1", "c > d", "e > 1", "b+c > a"]).once_each()
  expect joined_to(["d"], claims) == [claims[0], claims[1], claims[3]]
}
