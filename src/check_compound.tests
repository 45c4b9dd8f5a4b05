import ./compounds { Compounds }
import ./helpers { premises_of, product_of }

// Finds a compound from the first lines, and checks it against the second.
fn checked(
  found_in: [Str],
  checked_in: [Str],
  factor: Int = 1,
  margin: Int = 1,
  relied_on: [Size] = [0],
) -> Signs {
  (large, small) = (product_of("a"), product_of("b"))
  var compounds = Compounds(premises_of(found_in), premises_of(found_in).positions())
  compound = compounds.find(large, small) else panic("there is one")
  premises = premises_of(checked_in)
  grounds = Grounds { premises, relied_on: copy relied_on, margin: Integer.from_int(margin) }
  link_signs(grounds, once(large), once(small), Integer.from_int(factor), compound)
}

test "a compound holds up only on the comparisons that it was made from" {
  expect checked(["a > c", "c > b"], ["a > c", "c > b"]) == :positive
  expect checked(["a > c", "c > b"], ["a > c", "d > b"]) == :unknown
  expect checked(["a > b"], ["a = b"]) == :nonnegative
  expect checked(["a > b"], ["2*a > b"]) == :unknown
  expect checked(["a > b"], ["a > b"], factor: 2, margin: 2) == :unknown
}

test "a compound can use negligibility only if it's relied on, and by a wide enough margin" {
  expect checked(["b << a"], ["b << a"], factor: 3, margin: 3) == :positive
  expect checked(["b << a"], ["b << a"], relied_on: []) == :unknown
  expect checked(["b*b << a*a"], ["b*b << a*a"], factor: 3, margin: 9) == :positive
  expect checked(["b*b << a*a"], ["b*b << a*a"], factor: 3, margin: 8) == :unknown
}
