import ./comparison { Comparison }
import ./formula
import ./premises { Premises }
import ./product { Product }
import ./signs { Signs }
import ./sum { Sum }

internal fn sum_of(text: Str) -> Sum { formula.parse(text).fraction.top.sum }

internal fn product_of(text: Str) -> Product { sum_of(text).terms.keys()[0] }

// Reads comparisons such as "a > b", "b << a" and "a = b", about the quantities a to f. They're
// written as for `state` in tests/helpers.tests, but none is refused.
internal fn premises_of(lines: [Str], signs: Signs = :positive) -> Premises {
  var premises = Premises {}
  for name in "a b c d e f".words() { premises.quantities.declared[name] = signs }
  for line in lines { premises.add(comparison_of(line)) }
  premises
}

fn comparison_of(line: Str) -> Comparison {
  [left, symbol, right] = line.words().list() else panic("a comparison has three words")
  match symbol {
    ">" => Comparison(sum_of(left), :larger, sum_of(right))
    "<<" => Comparison(sum_of(right), :dwarfs, sum_of(left))
    "=" => Comparison(sum_of(left), :same_size, sum_of(right))
    else => panic("that isn't a relation")
  }
}
