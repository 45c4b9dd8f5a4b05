// Divides one sum by another, where that leaves nothing over.

import big { Integer, Nat }
import ./product { Product }
import ./sum { Sum, Term }
import ./world { World }

// Returns none if the quotient isn't a sum of terms with whole numbers in front.
internal fn exactly(sum: Sum, divisor: Sum) -> Sum? {
  claim if result is some(quotient) {
    every world: World {
      quotient.value(world) * divisor.value(world) == sum.value(world) * world.one()
    }
  }

  quotient = try long_division(sum, divisor)
  if not quotient.times(divisor).minus(sum).is_zero() { panic("a quotient failed its check") }

  quotient
}

// Only the highest term has to be a multiple of the divisor's, since a lower one may yet cancel.
// But taking each one that is saves looking for the highest after every step.
fn long_division(sum: Sum, divisor: Sum) -> Sum? {
  highest = try highest_first(divisor).first()
  var rest = copy sum, quotient = Sum.zero()
  while not rest.is_zero() {
    for at, product in highest_first(rest) {
      count = rest.terms.get(product) else continue
      if term_over(product, count, highest, divisor.terms[highest]) is some(term) {
        quotient.add_term(term.key, term.value)
        rest = rest.minus(divisor.times_term(term.key, term.value))
      } else if at == 0 {
        return none
      }
    }
  }

  quotient
}

// Multiplying all of a sum's products by another leaves them in this order.
fn highest_first(sum: Sum) -> List<Product> {
  sum.terms.keys().sorted_by(product => (-product.names.size, product.names[..]))
}

fn term_over(product: Product, count: Integer, by: Product, by_count: Integer) -> Term? {
  counts = try count.div_rem_floor(by_count)
  if not counts.remainder.is_zero() { return none }

  MapEntry { key: try product.without(by), value: counts.quotient }
}

// Returns the largest term that divides every term of both sums. Its number is positive.
internal fn common_term(first: Sum, second: Sum = Sum.zero()) -> Sum {
  require not first.is_zero()

  var product = copy first.terms.keys()[0], count = Nat.zero()
  narrow_to_divide(edit product, edit count, first)
  narrow_to_divide(edit product, edit count, second)
  Sum.of(product, count.to_integer())
}

fn narrow_to_divide(edit product: Product, edit count: Nat, sum: Sum) {
  for own, own_count in sum.terms {
    if product.names.is_empty() and count.to_u64() == 1 { return }

    (unshared, _) = product.without_common(own)
    product = product.without(unshared) else panic("what's left of a product is a factor of it")
    count = count.gcd(own_count.magnitude)
  }
}

// Returns the largest number that divides every term of both sums.
internal fn common_number(first: Sum, second: Sum = Sum.zero()) -> Integer {
  common_term(first, second).terms.values()[0]
}

internal fn by_number(sum: Sum, number: Integer) -> Sum {
  exactly(sum, Sum.of(Product.one(), number)) else panic("each term has the factor")
}

// Returns a sum with the largest number that divides every term divided out.
internal fn without_number(sum: Sum) -> Sum { by_number(sum, common_number(sum)) }
