import ./helpers { premises_of, product_of }
import ./signs { Signs }

fn compare(lines: [Str], large: Str, small: Str, signs: Signs = :positive) -> Str {
  premises = premises_of(lines, signs)
  var compounds = Compounds(premises, premises.positions())
  compound = compounds.find(product_of(large), product_of(small)) else return "?"
  if compound.dwarfs() { "dwarfs" } else if compound.is_strict { "larger" } else { "at least" }
}

test "a compound is as strong as its strongest component" {
  expect compare(["a = b", "b = c"], "c", "a") == "at least"
  expect compare(["a = b", "b > c"], "a", "c") == "larger"
  expect compare(["a > b", "c << b", "c > d"], "a", "d") == "dwarfs"
  expect compare(["a > c", "a > b", "c << b"], "a", "c") == "dwarfs"
  expect compare(["a > b", "a > c"], "b", "c") == "?"
  expect compare(["a > b"], "b", "a") == "?"
}

test "products are compared factor by factor, and common factors don't matter" {
  expect compare(["a > b", "d << c"], "a*c*e", "b*d*e") == "dwarfs"
  expect compare(["b << a", "d > c"], "a*c", "b*d") == "?"
  expect compare(["a*e > c", "c > b*e"], "a", "b") == "larger"
  expect compare(["a*a > b*b"], "a", "b") == "larger"
}

test "a square is smaller than its root only below 1" {
  expect compare(["a > b"], "a", "b*b") == "?"
  expect compare(["b << 1"], "b", "b*b") == "dwarfs"
}

test "what outweighs a sum outweighs each part, but a sum's parts needn't outweigh anything" {
  expect compare(["a > b+2*c"], "a", "c") == "larger"
  expect compare(["a+b > c"], "a", "c") == "?"
  expect compare(["2*a > c"], "a", "c") == "?"
}

test "a factor that may be zero isn't divided out of equal sizes" {
  expect compare(["a*c = b*c"], "a", "b") == "at least"
  expect compare(["a*c = b*c"], "a", "b", :nonnegative) == "?"
}
