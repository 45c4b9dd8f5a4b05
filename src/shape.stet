// Remembers the sums that were multiplied to make an expression. The sign of (a - b) * (c - d) may
// be plain from its factors, and can't be seen by weighing its four terms.
//
// A shape is only a hint. What's concluded from it is checked against the expression's terms.

import big { Integer }
import ./division
import ./product { Product }
import ./sum { Sum, Term }

// One term times some sums.
internal data Factored { count: Integer, product: Product, sums: List<Sum> }

// An expression is one product, or else some products plus loose terms.
internal type Shape = product(Factored) | sum(List<Factored>)

internal fn Factored.expanded(self) -> Sum {
  var expanded = Sum.of(@product, @count)
  for sum in @sums { expanded = expanded.times(sum) }
  expanded
}

fn Factored.times(self, other: Factored) -> Factored {
  Factored {
    count: @count.mul(other.count),
    product: @product.times(other.product),
    sums: (copy @sums) + other.sums,
  }
}

// Returns the products that are worth keeping apart in a larger sum. A term times just one sum does
// better among the loose terms, where it can be weighed against them.
fn Shape.products(self) -> List<Factored> {
  match self {
    :product(factored) => if factored.sums.size > 1 { [factored] } else { [] }
    :sum(products) => products
  }
}

// Like products are merged, or an expression that's added to itself would keep doubling in length.
internal fn Shape.plus(self, other: Shape) -> Shape {
  var products = @products()
  for added in other.products() {
    if edit products.first_where(own => own.product == added.product and own.sums == added.sums)
        is some(own) {
      own.count = own.count.add(added.count)
    } else {
      products.push(added)
    }
  }

  products.retain(factored => not factored.count.is_zero())
  :sum(products)
}

internal fn Shape.negated(self) -> Shape {
  @scaled(Factored { count: Integer.from_int(-1), product: Product.one(), sums: [] })
}

fn Shape.scaled(self, term: Factored) -> Shape {
  match self {
    :product(factored) => :product(factored.times(term))
    :sum(products) => :sum(products.map(factored => factored.times(term)))
  }
}

// Returns the shape of an expression once one of its factors has been divided out. A product that
// doesn't show that factor joins the loose terms.
internal fn Shape.over(self, factor: Sum) -> Shape {
  match self {
    :product(factored) => if factored.over(factor) is some(rest) {
      :product(rest)
    } else {
      :sum([])
    }
    :sum(products) => :sum(products.filter_map(factored => factored.over(factor)))
  }
}

fn Factored.over(self, factor: Sum) -> Factored? {
  var rest = @with_terms_taken_out()
  if division.exactly(Sum.of(rest.product, rest.count), factor) is some(quotient) {
    term = try quotient.only_term()
    return Factored { count: term.value, product: term.key, sums: rest.sums }
  }

  for at, sum in copy rest.sums {
    quotient = division.exactly(sum, factor) else continue
    _ = rest.sums.remove(at)
    return rest.times(as_factored(quotient, :sum([])))
  }

  none
}

// Moves the numbers and names that divide all of a sum out in front.
fn Factored.with_terms_taken_out(self) -> Factored {
  var factored = Factored { count: @count, product: @product, sums: [] }
  for sum in @sums {
    if sum.is_zero() { return self }

    common = division.common_term(sum)
    rest = division.reordered(division.by_term(sum, common.key, common.value))
    factored = factored.times(of_term(common)).times(as_factored(rest, :sum([])))
  }

  factored
}

// Returns an expression as one product, with no number or name that divides all of a sum.
internal fn Shape.factors(self, sum: Sum) -> Factored {
  as_factored(sum, self).with_terms_taken_out()
}

// Returns the shape of the product of two expressions, given the terms and the shape of each.
internal fn of_product(left: Sum, left_shape: Shape, right: Sum, right_shape: Shape) -> Shape {
  (first, second) = (as_factored(left, left_shape), as_factored(right, right_shape))
  if first.sums.is_empty() and not right_shape.products().is_empty() {
    return right_shape.scaled(first)
  }

  if second.sums.is_empty() and not left_shape.products().is_empty() {
    return left_shape.scaled(second)
  }

  :product(first.times(second))
}

fn of_term(term: Term) -> Factored { Factored { count: term.value, product: term.key, sums: [] } }

fn as_factored(sum: Sum, shape: Shape) -> Factored {
  if sum.only_term() is some(term) { return of_term(term) }
  if shape is :product(factored) { return factored }

  Factored { count: Integer.from_int(1), product: Product.one(), sums: [copy sum] }
}

// Returns products that make up some or all of an expression.
internal fn Shape.parts(self, sum: Sum) -> List<Factored> {
  if self is :product(factored) and not factored.sums.is_empty() { return [factored] }
  if not @products().is_empty() { return @products() }
  if with_common_factor(sum) is some(factored) { [factored] } else { [] }
}

// Takes out what all of a sum's terms have in common, if there's anything.
fn with_common_factor(sum: Sum) -> Factored? {
  if sum.terms.size < 2 { return none }

  common = division.common_product(sum)
  if common.names.is_empty() { return none }

  Factored { count: Integer.from_int(1), product: common, sums: [division.by_term(sum, common)] }
}
