// An argument that a sum of sizes isn't negative.

import big { Integer }
import ./chains { Chain }
import ./check_compound { share_of }
import ./comparison { Comparison }
import ./compounds { Compound }
import ./long_number { most_bits }
import ./premises { Premises }
import ./product { Product }
import ./sum { Sum, Term }

// Each reason says that some sum of sizes, its gap, isn't negative.
internal type Reason =
  | size(Product)               // No size is negative.
  | zero(Product)               // This product has a factor that's declared to be zero.
  | multiple(Size, Product)     // The comparison at this position, times a product.
  | chain(Chain, Product)       // What a chain says of its ends, times a product.
  | link(Term, Term, Compound)  // The first term is at least as large as the second.

// Shows that a goal isn't negative, because `goal_weight` times the goal is the sum of the reasons'
// gaps, each times its weight. If it's strict, one of those gaps is above zero.
internal data Argument {
  reasons: List<(Reason, Integer)>,
  goal_weight: Integer,
  is_strict: Bool,

  // Wherever one thing dwarfs another, the argument takes it to be this many times as large.
  factor: Integer,
}

// Returns the ratio by which each negligible thing has to be dwarfed. It's more than the factor if
// a compound needs leeway, or takes a root: a is 3 times b only if a*a is 9 times b*b.
// Returns none if it's too long to write out, since each root doubles its length.
internal fn Argument.margin(self) -> Integer? {
  var power = 1, leeway = Integer.from_int(1)
  for (reason, _) in @reasons {
    if reason is :link(_, _, compound) and compound.dwarfs() {
      if compound.leeway().compare(leeway) > 0 { leeway = compound.leeway() }
      if @factor.to_int() != 1 {
        power = max(power, try share_of(compound.root, compound.margins))
      }
    }
  }

  if power > 1 and power > most_bits / @factor.magnitude.bit_length() { return none }

  @factor.pow(power).mul(leeway)
}

// Returns the declarations of negligibility that its reasons use, in the order that they were made.
internal fn Argument.negligibilities(self, premises: Premises) -> List<Comparison> {
  claim every used in result { used.relation is :dwarfs and premises.comparisons.has(used) }

  positions = Set.of(@reasons.flat_map(((reason, _)) => reason.comparisons())).keys().sorted()
  positions.map(at => premises.comparisons[at]).filter(used => used.relation is :dwarfs)
}

internal fn Reason.gap(self, premises: Premises, factor: Integer) -> Sum {
  match self {
    :size(product) => Sum.of(product)
    :zero(product) => Sum.of(product).negated()
    :multiple(at, by) => premises.comparisons[at].gap(by, factor)
    :chain(chain, by) => chain.ends.gap(by, factor)
    :link(large, small, compound) => {
      count = if compound.dwarfs() { small.value.mul(factor) } else { small.value }
      Sum.of(large.key, large.value).minus(Sum.of(small.key, count))
    }
  }
}

// Whether it takes a root of some negligibilities, as in finding that a dwarfs b if a*a dwarfs b*b.
internal fn Reason.takes_root(self) -> Bool {
  self is :link(_, _, compound)
    and compound.dwarfs()
    and compound.root.compare(compound.margins) > 0
}

// The positions of the comparisons that the reason rests on.
internal fn Reason.comparisons(self) -> List<Size> {
  match self {
    :size(_) | :zero(_) => []
    :multiple(at, _) => [at]
    :chain(chain, _) => chain.positions
    :link(_, _, compound) => compound.components.map(((component, _)) => component.comparison)
  }
}

// If the reason's gap is above zero as long as some product is, returns that product.
internal fn Reason.strict_unless_zero(self, premises: Premises) -> Product? {
  match self {
    :size(product) => product
    :zero(_) => none
    :multiple(at, by) => if premises.comparisons[at].is_strict() { by } else { none }
    :chain(chain, by) => if chain.ends.is_strict() { by } else { none }
    :link(large, _, compound) => if compound.is_strict and not large.value.is_zero() {
      large.key
    } else {
      none
    }
  }
}
