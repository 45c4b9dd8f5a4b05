// A sum of terms, each a whole number times a product of quantities.

import big { Integer }
import ./product { Product }
import ./world { World }

// Like terms are merged as they're added, so nothing that could cancel is ever left.
internal type Sum { internal readonly terms: Map<Product, Integer> }
  claim every _, count in @terms { count.value() != 0 }

pub Sum is Equal

internal type Term = MapEntry<Product, Integer>

internal fn once(product: Product) -> Term { MapEntry { key: product, value: Integer.from_int(1) } }

internal spec fn Sum.value(self, world: World) -> Int { total(@terms.entry_list(), world) }

internal spec fn total(terms: [Term], world: World) -> Int {
  terms.sum(term => term.value.value() * term.key.value(world))
}

// The number in front of a product, which is 0 if there's no such term.
internal spec fn Sum.count_of(self, product: Product) -> Int {
  if @terms.get(product) is some(count) { count.value() } else { 0 }
}

internal fn Sum.zero() -> Sum {
  claim result.terms.is_empty()

  Sum { terms: Map() }
}

internal fn Sum.of(product: Product, count: Integer = Integer.from_int(1)) -> Sum {
  claim every world: World { result.value(world) == count.value() * product.value(world) }

  var sum = Sum.zero()
  sum.add_term(product, count)
  sum
}

internal fn Sum.is_zero(self) -> Bool { @terms.is_empty() }

// Whether it's one product, with no number in front.
internal fn Sum.is_product(self) -> Bool { @only_term() is some(term) and term.value.to_int() == 1 }

internal fn Sum.is_one(self) -> Bool { @is_product() and @terms.has(Product.one()) }

// Whether no term multiplies quantities together.
internal fn Sum.is_linear(self) -> Bool { @terms.all((product, _) => product.names.size <= 1) }

// The quantities in its terms, with repeats.
internal fn Sum.names(self) -> List<Text> { @terms.keys().flat_map(product => product.names) }

// The most times that a name is a factor of one term.
internal fn Sum.degree(self, name: Str) -> Size {
  @terms.map((product, _) => product.degree(name)).max() else 0
}

// Returns the term, if there's just one.
internal fn Sum.only_term(self) -> Term? {
  claim if result is some(term) { @terms.entry_list() == [term] }

  if @terms.size == 1 { @terms.entry_list()[0] } else { none }
}

internal fn Sum.added_terms(self) -> List<Term> {
  @terms.entry_list().filter(term => not term.value.negative)
}

internal fn Sum.add_term(edit self, product: Product, count: Integer) {
  claim every world: World {
    @value(world) == (old self).value(world) + count.value() * product.value(world)
  }

  claim every other: Product {
    @count_of(other)
      == (old self).count_of(other) + if other == product { count.value() } else { 0 }
  }

  total = if @terms.get(product) is some(before) { before.add(count) } else { count }
  if total.is_zero() { _ = @terms.swap_remove(product) } else { @terms[product] = total }
}

internal fn Sum.plus(take self, other: Sum) -> Sum {
  claim every world: World {
    result.value(world) == (old self).value(world) + other.value(world)
  }

  var sum = self
  for product, count in other.terms { sum.add_term(product, count) }
  sum
}

internal fn Sum.minus(take self, other: Sum) -> Sum {
  claim every world: World {
    result.value(world) == (old self).value(world) - other.value(world)
  }

  claim if old self == other { result.is_zero() }

  var sum = self
  for product, count in other.terms {
    invariant every like: Product {
      sum.count_of(like)
        == (old self).count_of(like) - if _rest.has(like) { 0 } else { other.count_of(like) }
    }

    sum.add_term(product, count.neg())
  }

  prove if old self == other {
    every product, _ in sum.terms { sum.count_of(product) == 0 }
  }

  sum
}

internal fn Sum.negated(self) -> Sum {
  claim every world: World { result.value(world) == -@value(world) }

  Sum.zero().minus(self)
}

internal fn Sum.times_term(self, product: Product, count: Integer) -> Sum {
  claim every world: World {
    result.value(world) * world.one() == @value(world) * (count.value() * product.value(world))
  }

  var sum = Sum.zero()
  terms = @terms.entry_list()
  for done, term in terms {
    invariant every world: World {
      sum.value(world) * world.one()
        == total(terms[..done], world) * (count.value() * product.value(world))
    }

    sum.add_term(term.key.times(product), term.value.mul(count))
  }

  sum
}

internal fn Sum.times_number(self, count: Integer) -> Sum {
  claim every world: World { result.value(world) == @value(world) * count.value() }

  @times_term(Product.one(), count)
}

internal fn Sum.times(self, other: Sum) -> Sum {
  claim every world: World {
    result.value(world) * world.one() == @value(world) * other.value(world)
  }

  var sum = Sum.zero()
  terms = other.terms.entry_list()
  for done, term in terms {
    invariant every world: World {
      sum.value(world) * world.one() == @value(world) * total(terms[..done], world)
    }

    sum = sum.plus(@times_term(term.key, term.value))
  }

  sum
}

// Terms that are added come before those that are subtracted, as in "3*a + b*c - 1".
internal fn Sum.ordered_terms(self) -> List<Term> {
  claim every world: World { total(result, world) == @value(world) }

  @terms.entry_list().sorted_by(term => (term.value.negative, term.key.names))
}

pub Sum is Shown {
  fn text(self) -> Text { written(@ordered_terms(), bar: "") }
}

// Writes the sum as a side of a comparison, as in "2*|a*b| + 3". Without the bars, a reader would
// take terms of opposite signs to offset each other.
internal fn Sum.side_text(self) -> Text {
  if @terms.size < 2 { return "{self}" }

  written(@ordered_terms().sorted_by(term => term.key.names.is_empty()), bar: "|")
}

fn written(terms: [Term], bar: Str) -> Text {
  if terms.is_empty() { return "0" }

  var text = ""
  for term in terms {
    if term.value.negative {
      text.add(if text.is_empty() { "-" } else { " - " })
    } else if not text.is_empty() {
      text.add(" + ")
    }

    (count, names) = (term.value.abs(), term.key.names.join("*"))
    if names.is_empty() {
      text.add("{count}")
    } else {
      if count.to_int() != 1 { text.add("{count}*") }
      text.add("{bar}{names}{bar}")
    }
  }

  text
}

// Sums that are `==` may have their terms in different orders.
internal proof fn equal_sums_agree(a: Sum, b: Sum, world: World) {
  require a == b

  claim a.value(world) == b.value(world)

  permutation_of_equal_maps(a.terms, b.terms)
}
