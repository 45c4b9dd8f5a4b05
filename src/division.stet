// Divides sums where that leaves nothing over, and finds the factors that their terms share.

import big { Integer, Nat }
import ./product { Product }
import ./sum { Sum, Term }
import ./world { World }

// Returns none if the quotient isn't a sum of terms with whole numbers in front.
internal fn exactly(sum: Sum, divisor: Sum) -> Sum? {
  claim if result is some(quotient) {
    every world: World {
      quotient.value(world) * divisor.value(world) == sum.value(world) * world.one()
    }
  }

  quotient = try long_division(sum, divisor)
  if not quotient.times(divisor).minus(sum).is_zero() { panic("a quotient failed its check") }

  quotient
}

// Only the highest term has to be a multiple of the divisor's, since a lower one may yet cancel.
// But taking each one that is saves looking for the highest after every step.
fn long_division(sum: Sum, divisor: Sum) -> Sum? {
  highest = try highest_first(divisor).first()
  var rest = copy sum, quotient = Sum.zero()
  while not rest.is_zero() {
    for at, product in highest_first(rest) {
      count = rest.terms.get(product) else continue
      if term_over(product, count, highest, divisor.terms[highest]) is some(term) {
        quotient.add_term(term.key, term.value)
        rest = rest.minus(divisor.times_term(term.key, term.value))
      } else if at == 0 {
        return none
      }
    }
  }

  quotient
}

// Multiplying all of a sum's products by another leaves them in this order.
fn highest_first(sum: Sum) -> List<Product> {
  sum.terms.keys().sorted_by(product => (-product.names.size, product.names[..]))
}

fn term_over(product: Product, count: Integer, by: Product, by_count: Integer) -> Term? {
  counts = try count.div_rem_floor(by_count)
  if not counts.remainder.is_zero() { return none }

  MapEntry { key: try product.without(by), value: counts.quotient }
}

// Returns the largest term that divides every term of both sums. Its number is positive.
internal fn common_term(first: Sum, second: Sum = Sum.zero()) -> Term {
  require not first.is_zero()

  MapEntry { key: common_product(first, second), value: common_number(first, second) }
}

// Returns the names that divide every term of both sums. There are none if the first is zero.
internal fn common_product(first: Sum, second: Sum = Sum.zero()) -> Product {
  for product, _ in first.terms { return shared_with(shared_with(product, first), second) }

  Product.one()
}

fn shared_with(take product: Product, sum: Sum) -> Product {
  for own, _ in sum.terms {
    if product.names.is_empty() { break }

    (unshared, _) = product.without_common(own)
    product = product.without(unshared) else panic("what's left of a product is a factor of it")
  }

  product
}

// Returns the largest number that divides every term of both sums.
internal fn common_number(first: Sum, second: Sum = Sum.zero()) -> Integer {
  gcd_with(gcd_with(Nat.zero(), first), second).to_integer()
}

fn gcd_with(take number: Nat, sum: Sum) -> Nat {
  for _, count in sum.terms {
    if number.to_u64() == 1 { break }

    number = number.gcd(count.magnitude)
  }

  number
}

// Divides out a product and a number that divide every term. The terms stay in their order.
internal fn by_term(sum: Sum, product: Product, count: Integer = Integer.from_int(1)) -> Sum {
  var quotient = Sum.zero()
  for own, own_count in sum.terms {
    term = term_over(own, own_count, product, count) else panic("each term has the factor")
    quotient.add_term(term.key, term.value)
  }

  quotient
}

// Returns the same sum with its terms in the order that `exactly` would leave them in. Where
// several arguments would do, the order of a sum's terms decides which is found, and so what an
// answer lists.
internal fn reordered(sum: Sum) -> Sum {
  var ordered = Sum.zero()
  for product in highest_first(sum) { ordered.add_term(product, sum.terms[product]) }
  ordered
}

// Divides one whole number by another, and rounds down.
internal fn whole_quotient(n: Integer, divisor: Integer) -> Integer {
  (n.div_rem_floor(divisor) else panic("the divisor isn't zero")).quotient
}
