// A claim about the sizes of two things, whatever their signs.

import big { Integer }
import ./expr { Expr }
import ./fraction { Fraction }
import ./polynomial { Polynomial }
import ./product { Product }
import ./quantities { Quantities }
import ./sum { Sum }
import ./world { World, scale_clears }

pub type Relation = larger | same_size | dwarfs

// This is also how the ends compare, where two comparisons meet end to end.
internal table Relation.stronger(self, other: Relation) -> Relation {
  :dwarfs    | _          => :dwarfs
  _          | :dwarfs    => :dwarfs
  :same_size | :same_size => :same_size
  _          | _          => :larger
}

// Says that `large` is larger than, the same size as, or dwarfs `small`. On each side a name stands
// for its quantity's size, so `b + c` is the size of b plus the size of c.
pub type Comparison {
  internal readonly large: Sum,
  pub readonly relation: Relation,
  internal readonly small: Sum,

  // The sides as they were stated, if either has a bottom. Each of the sums above is then one
  // side's top times the other's bottom. It's shared, since comparisons are often copied.
  internal readonly ratios: Frozen<Sides>? = none,
}
  claim is_size(@large) and is_size(@small)

pub Comparison is Equal

// The two sides of a comparison, before they're multiplied by their bottoms.
internal data Sides { large: Fraction, small: Fraction }

// Whether the comparison is true, if to dwarf something is to be over `margin` times its size.
internal spec fn Comparison.holds(self, world: World, margin: Int) -> Bool {
  @relation.holds(@large.value(world.sizes()), @small.value(world.sizes()), margin)
}

internal spec fn Relation.holds(self, large: Int, small: Int, margin: Int) -> Bool {
  match self {
    :larger => large > small
    :same_size => large == small
    :dwarfs => large > margin * small
  }
}

// Whether this is the comparison that a caller stated, with both sides multiplied by their bottoms.
internal spec fn Comparison.says(self, large: Expr, relation: Relation, small: Expr) -> Bool {
  @relation == relation and every world: World {
    @large.value(world.sizes()) * world.one() == large.size(world).against(small.size(world))
      and @small.value(world.sizes()) * world.one() == small.size(world).against(large.size(world))
  }
}

// Whether a sum can be a side. With a minus in it, it could be negative, and so not a size.
internal fn is_size(sum: Sum) -> Bool {
  not sum.is_zero() and sum.terms.all((_, count) => not count.negative)
}

internal fn Comparison.new(large: Sum, relation: Relation, small: Sum) -> Comparison {
  require is_size(large) and is_size(small)

  Comparison { large, relation, small }
}

// Multiplies both sides by their bottoms.
internal fn Comparison.of_ratios(
  large: Fraction,
  relation: Relation,
  small: Fraction,
) -> Comparison {
  require is_size(large.top.sum) and is_size(large.bottom.sum)
  require is_size(small.top.sum) and is_size(small.bottom.sum)
  claim result.relation == relation
  claim every world: World {
    result.large.value(world) * world.one() == large.value(world).against(small.value(world))
      and result.small.value(world) * world.one() == small.value(world).against(large.value(world))
  }

  if large.bottom.sum.is_one() and small.bottom.sum.is_one() {
    return Comparison(large.top.sum, relation, small.top.sum)
  }

  multiplied = Comparison(
    large.top.sum.times(small.bottom.sum),
    relation,
    small.top.sum.times(large.bottom.sum),
  )
  Comparison { ..multiplied, ratios: Frozen.of(Sides { large, small }) }
}

// Returns the large side less the small one.
internal fn Comparison.difference(self) -> Sum { (copy @large).minus(@small) }

// Returns the large side less the small one, times a product. If the small side is negligible, it's
// first multiplied by `factor`.
internal fn Comparison.gap(self, by: Product, factor: Integer) -> Sum {
  claim every world: World {
    spec times = if @relation is :dwarfs { factor.value() } else { 1 }
    result.value(world) * world.one()
      == (@large.value(world) - times * @small.value(world)) * by.value(world)
  }

  one = Integer.from_int(1)
  times = if @relation is :dwarfs { factor } else { one }
  @large.times_term(by, one).minus(@small.times_term(by, times))
}

pub fn Comparison.large_side(self) -> Expr { expr.of_fraction(@sides().large) }

pub fn Comparison.small_side(self) -> Expr { expr.of_fraction(@sides().small) }

internal fn Comparison.sides(self) -> Sides {
  @ratios?.value else Sides { large: Fraction.of(@large), small: Fraction.of(@small) }
}

internal fn Comparison.divides_by_quantity(self) -> Bool {
  @ratios is some(ratios)
    and (ratios.large.divides_by_quantity() or ratios.small.divides_by_quantity())
}

// Returns the product of those factors of a bottom that both sides were divided by, if there are
// any.
internal fn Comparison.shared_divisor(self, bottom: Polynomial) -> Sum? {
  ratios = try @ratios
  var shared = Polynomial.one().sum
  for factor in bottom.factors() {
    wider = shared.times(factor)
    if ratios.large.bottom.over(wider) is not none and ratios.small.bottom.over(wider) is not none {
      shared = wider
    }
  }

  if shared.is_one() { none } else { shared }
}

internal fn Comparison.turned_round(self) -> Comparison {
  claim identical(result.large, @small)
    and identical(result.small, @large)
    and result.relation == @relation

  Comparison {
    large: @small,
    relation: @relation,
    small: @large,
    ratios: @ratios.map(ratios => Frozen.of(Sides { large: ratios.small, small: ratios.large })),
  }
}

// The quantities on both sides, with repeats.
internal fn Comparison.names(self) -> List<Text> { @large.names() + @small.names() }

internal fn Comparison.is_linear(self) -> Bool { @large.is_linear() and @small.is_linear() }

// Whether it's between two products with no numbers in front, and its large side can't be zero. A
// compound can then use all that it says.
internal fn Comparison.is_plain(self, quantities: Quantities) -> Bool {
  @large.is_product()
    and @small.is_product()
    and (@is_strict() or not quantities.side_may_be_zero(@large))
}

internal fn Comparison.is_strict(self) -> Bool { @relation is not :same_size }

pub Comparison is Shown {
  fn text(self) -> Text {
    sides = @sides()
    (large, small) = (sides.large.side_text(), sides.small.side_text())
    match @relation {
      :larger => "{large} is larger than {small}"
      :same_size => "{large} is the same size as {small}"
      :dwarfs => "{small} is negligible beside {large}"
    }
  }
}

// The claims do cover tiny quantities. At any margin m, the positive fraction 1 / (m + 1) is
// negligible beside 1.
pub proof fn a_fraction_can_be_tiny(name: Text, margin: Integer) {
  require margin.value() > 0

  spec world = World {
    numerators: SpecMap<Text, Int>().with_entry(name, 1),
    denominator: margin.value() + 1,
    drops_signs: false,
  }

  claim expr.quantity(name).value(world).top > 0
  claim expr.number(Integer.from_int(1)).size(world).top
    > margin.value() * expr.quantity(name).size(world).top

  scale_clears(world, 1)
}
