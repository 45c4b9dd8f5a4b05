// Sorts the comparisons that a search may use, so that it can tell what kind of argument a goal
// needs. A comparison bears on a sum if it has one of the sum's quantities, or other comparisons
// join it to one.

import big { Integer }
import ./comparison { Comparison }
import ./grounds { Grounds, Nonzero }
import ./premises { Premises }
import ./product { Product }
import ./sum { Sum }
import ./tangle

internal type Survey {
  internal readonly premises: read Premises,

  // The positions of the comparisons that may be used, and the quantities that they keep from zero.
  internal readonly usable: List<Size>,
  internal readonly nonzero: Nonzero,

  // The usable comparisons that aren't plain, and the quantities that those bear on.
  internal readonly not_plain: List<Size>,
  near_not_plain: Set<Text>,

  // The quantities that a product of several bears on, and the usable comparisons of the rest.
  near_products: Set<Text>,
  internal readonly linear: List<Size>,
}

internal fn Survey.new(premises: Premises, usable: [Size]) -> Survey {
  claims = usable.map(at => premises.comparisons[at])
  not_plain = usable.filter(at => not premises.comparisons[at].is_plain(premises.quantities))
  near_not_plain = names_near(not_plain.flat_map(at => premises.comparisons[at].names()), claims)
  in_products = claims.filter(stated => not stated.is_linear()).flat_map(stated => stated.names())
  near_products = names_near(in_products, claims)
  linear =
    usable.filter(at => not premises.comparisons[at].names().any(name => near_products.has(name)))

  Survey {
    premises,
    usable: copy usable,
    nonzero: grounds_of(premises, usable).nonzero(Product.one()),
    not_plain,
    near_not_plain,
    near_products,
    linear,
  }
}

// Returns the quantities of the claims that bear on some names.
fn names_near(take names: List<Text>, claims: [Comparison]) -> Set<Text> {
  Set.of(tangle.joined_to(names, claims).flat_map(stated => stated.names()))
}

// Returns grounds that rely on every usable negligibility, by no particular margin.
internal fn Survey.grounds(self) -> Grounds { grounds_of(@premises, @usable) }

fn grounds_of(premises: Premises, usable: [Size]) -> Grounds {
  Grounds { premises, relied_on: copy usable, margin: Integer.from_int(1) }
}

internal fn Survey.is_nonzero(self, name: Str) -> Bool { @nonzero.shown_by.has(name) }

// Whether no quantities are multiplied together in a sum, or in any comparison that bears on it.
// Then all that follows can be had by adding up the comparisons as they stand.
internal fn Survey.is_all_linear(self, sum: Sum) -> Bool {
  sum.is_linear() and not sum.names().any(name => @near_products.has(name))
}

// Whether each comparison that bears on a sum is plain. Then compounds miss nothing about it.
internal fn Survey.is_all_plain(self, sum: Sum) -> Bool {
  not sum.names().any(name => @near_not_plain.has(name))
}

// Whether a declaration of negligibility bears on a sum, even one that isn't usable.
internal fn Survey.is_near_negligibility(self, sum: Sum) -> Bool {
  comparisons = @premises.comparisons
  comparisons.any(comparison => comparison.relation is :dwarfs)
    and tangle.positions_joined_to(sum.names(), comparisons)
      .any(at => comparisons[at].relation is :dwarfs)
}

// Whether any usable comparison multiplies quantities together.
internal fn Survey.has_products(self) -> Bool { not @near_products.is_empty() }
