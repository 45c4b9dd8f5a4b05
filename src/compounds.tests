import ./helpers { premises_of, product_of }
import ./signs { Signs }

fn compare(lines: [Str], large: Str, small: Str, signs: Signs = :positive) -> Str {
  premises = premises_of(lines, signs)
  var compounds = Compounds(premises, premises.positions())
  compound = compounds.find(product_of(large), product_of(small)) else return "?"
  if compound.dwarfs() { ">>" } else if compound.is_strict { ">" } else { ">=" }
}

test "a compound is as strong as its strongest component" {
  expect compare(["a = b", "b = c"], "c", "a") == ">="
  expect compare(["a = b", "b > c"], "a", "c") == ">"
  expect compare(["a > b", "b >> c", "c > d"], "a", "d") == ">>"
  expect compare(["a > c", "a > b", "b >> c"], "a", "c") == ">>"
  expect compare(["a > b", "a > c"], "b", "c") == "?"
  expect compare(["a > b"], "b", "a") == "?"
}

test "products are compared factor by factor, and common factors don't matter" {
  expect compare(["a > b", "c >> d"], "a*c*e", "b*d*e") == ">>"
  expect compare(["a >> b", "d > c"], "a*c", "b*d") == "?"
  expect compare(["a*e > c", "c > b*e"], "a", "b") == ">"
  expect compare(["a*a > b*b"], "a", "b") == ">"
}

test "a square is smaller than its root only below 1" {
  expect compare(["a > b"], "a", "b*b") == "?"
  expect compare(["1 >> b"], "b", "b*b") == ">>"
}

test "what outweighs a sum outweighs each part, but a sum's parts needn't outweigh anything" {
  expect compare(["a > b+2*c"], "a", "c") == ">"
  expect compare(["a+b > c"], "a", "c") == "?"
  expect compare(["2*a > c"], "a", "c") == "?"
}

test "a factor that may be zero isn't divided out of equal sizes" {
  expect compare(["a*c = b*c"], "a", "b") == ">="
  expect compare(["a*c = b*c"], "a", "b", :nonnegative) == "?"
}
