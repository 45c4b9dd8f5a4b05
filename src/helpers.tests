import ./comparison { Comparison, Relation }
import ./formula
import ./premises { Premises }
import ./product { Product }
import ./signs { Signs }
import ./sum { Sum }

internal fn sum_of(text: Str) -> Sum { formula.parse(text).fraction.top.sum }

internal fn product_of(text: Str) -> Product { sum_of(text).terms.keys()[0] }

// Reads comparisons such as "a > b", "a >> b" and "a = b", about the quantities a to f.
internal fn premises_of(lines: [Str], signs: Signs = :positive) -> Premises {
  var premises = Premises {}
  for name in "a b c d e f".words() { premises.quantities.declared[name] = signs }
  for line in lines {
    [large, symbol, small] = line.words().list() else panic("a comparison has three words")
    relation: Relation = if symbol == ">" {
      :larger
    } else if symbol == ">>" {
      :dwarfs
    } else {
      :same_size
    }

    premises.add(Comparison(sum_of(large), relation, sum_of(small)))
  }

  premises
}
