// Checks a compound, without trusting the search that found it.

import big { Integer }
import ./compounds { Compound, Component }
import ./grounds { Grounds, Nonzero, side_is_a_size, sizes_multiply }
import ./long_product { LongProduct, one_stays_one }
import ./signs { Signs }
import ./sum { Term, once }
import ./world { World }

// What multiplying some components together has shown: `large` is above zero, and is at least
// `small` times the margin to the power `margins`.
data Multiplied { large: LongTerm, small: LongTerm, margins: Integer, is_strict: Bool }

data LongTerm { number: Integer = Integer.from_int(1), product: LongProduct = LongProduct.one() }

spec fn LongTerm.value(self, world: World) -> Int { @number.value() * @product.value(world) }

spec fn size_of(term: Term, world: World) -> Int {
  term.value.value() * term.key.value(world.sizes())
}

spec fn Multiplied.holds(self, world: World, margin: Int) -> Bool {
  @margins.value() >= 0
    and outweighs(
      @large.value(world.sizes()),
      @small.value(world.sizes()),
      margin.power(@margins.value()),
      @is_strict,
    )
}

spec fn outweighs(large: Int, small: Int, factor: Int, is_strict: Bool) -> Bool {
  large > 0
    and small >= 0
    and factor >= 1
    and large >= factor * small
    and (large > factor * small or not is_strict)
}

// Returns the signs that the compound leaves for the size of `large` less `factor` times that of
// `small`. A compound that doesn't hold up leaves them unknown.
internal fn link_signs(
  grounds: Grounds,
  large: Term,
  small: Term,
  factor: Integer,
  compound: Compound,
) -> Signs {
  claim every world: World {
    if grounds.allow(world) {
      result.allows(size_of(large, world) - factor.value() * size_of(small, world))
    }
  }

  if large.value.negative or small.value.sign() <= 0 or factor.sign() <= 0 { return :unknown }

  prove every world: World { size_of(large, world) >= 0 and size_of(small, world) >= 0 } by {
    sizes_multiply(large.key.names, world)
    sizes_multiply(small.key.names, world)
  }

  // If the small term is zero, there's nothing to show.
  is_strict = read_compound(grounds, large, small, factor, compound) else return :unknown
  is_positive = not large.value.is_zero() and grounds.size_signs(large.key) is :positive
  if is_strict and is_positive { :positive } else { :nonnegative }
}

// Supposes that the small term isn't zero, and returns whether the compound shows that the large
// one is over `factor` times as large, or just at least that. Returns none if it shows neither.
fn read_compound(
  grounds: Grounds,
  large: Term,
  small: Term,
  factor: Integer,
  compound: Compound,
) -> Bool? {
  require factor.sign() > 0
  claim if result is some(is_strict) {
    every world: World {
      if grounds.allow(world) and size_of(large, world) >= 0 and size_of(small, world) > 0 {
        outweighs(size_of(large, world), size_of(small, world), factor.value(), is_strict)
      }
    }
  }

  nonzero = grounds.nonzero(small.key)
  if nonzero.declared_zero(grounds.premises.quantities) is not none { return true }
  if compound.root.negative { return none }

  multiplied = try multiply_components(grounds, nonzero, compound)
  left = try multiplied.small.times(large, compound.root)
  right = try multiplied.large.times(small, compound.root)
  if left.product != right.product or right.number.sign() <= 0 { return none }

  slack = try slack_of(grounds.margin, multiplied.margins, factor, compound, right.number)
  order = slack.mul(left.number).compare(right.number)
  is_strict = multiplied.is_strict or order > 0
  if order < 0 or (compound.root.is_zero() and not is_strict) { return none }

  prove every world: World {
    if grounds.allow(world) and size_of(large, world) >= 0 and size_of(small, world) > 0 {
      outweighs(size_of(large, world), size_of(small, world), factor.value(), is_strict)
    }
  } by {
    spec shared = left.product.value(world.sizes())
    take_root(
      multiplied.large.value(world.sizes()),
      multiplied.small.value(world.sizes()),
      grounds.margin.value().power(multiplied.margins.value()),
      multiplied.is_strict,
      size_of(large, world),
      size_of(small, world),
      factor.value(),
      compound.root.value(),
      slack.value(),
      left.number.value(),
      right.number.value(),
      shared,
    )
  }

  is_strict
}

// Returns this times a power of a term, unless the exponent is too large for its number.
fn LongTerm.times(self, term: Term, exponent: Integer) -> LongTerm? {
  require not exponent.negative
  claim if result is some(both) {
    every world: World {
      both.value(world.sizes())
        == @value(world.sizes()) * size_of(term, world).power(exponent.value())
    }
  }

  // A name with an exponent of 0 would keep equal products from being `==`.
  if exponent.is_zero() { return self }

  var both = copy self
  both.number = both.number.mul(try raised(term.value, exponent))
  both.product.multiply(term.key, exponent)
  prove every world: World {
    size_of(term, world).power(exponent.value())
      == term.value.value().power(exponent.value())
        * term.key.value(world.sizes()).power(exponent.value())
  } by {
    power_of_product(term.value.value(), term.key.value(world.sizes()), exponent.value())
  }

  both
}

fn raised(number: Integer, exponent: Integer) -> Integer? {
  require not exponent.negative
  claim if result is some(power) { power.value() == number.value().power(exponent.value()) }

  proof one_stays_one(exponent.value())
  if number.to_int() == 1 { return number }

  times = try Size.of(try exponent.to_int())
  proof powers_agree(number.value(), times)
  number.pow(times)
}

fn multiply_components(grounds: Grounds, nonzero: Nonzero, compound: Compound) -> Multiplied? {
  claim if result is some(all) {
    not all.margins.negative and every world: World {
      if grounds.allow(world) and nonzero.holds(world) { all.holds(world, grounds.margin.value()) }
    }
  }

  var so_far = Multiplied {
    large: LongTerm {},
    small: LongTerm {},
    margins: Integer.from_int(0),
    is_strict: false,
  }

  for (component, exponent) in compound.components {
    // Each component is an inequality between sizes, so their product is one too.
    invariant every world: World {
      if grounds.allow(world) and nonzero.holds(world) {
        so_far.holds(world, grounds.margin.value())
      }
    }

    invariant not so_far.margins.negative

    if exponent.sign() <= 0 { return none }

    (large, small, is_strict, dwarfs) =
      try read_component(grounds, nonzero, component, compound.numbers is none)
    spec before = so_far
    so_far.large = try so_far.large.times(large, exponent)
    so_far.small = try so_far.small.times(small, exponent)
    if dwarfs { so_far.margins = so_far.margins.add(exponent) }
    if is_strict { so_far.is_strict = true }

    prove every world: World {
      if grounds.allow(world) and nonzero.holds(world) {
        so_far.holds(world, grounds.margin.value())
      }
    } by {
      spec margin = grounds.margin.value()
      spec factor = if dwarfs { margin } else { 1 }
      raise(size_of(large, world), size_of(small, world), factor, is_strict, exponent.value())
      multiply(
        before.large.value(world.sizes()),
        before.small.value(world.sizes()),
        margin.power(before.margins.value()),
        before.is_strict,
        size_of(large, world).power(exponent.value()),
        size_of(small, world).power(exponent.value()),
        factor.power(exponent.value()),
        is_strict,
      )
      power_of_sum(margin, before.margins.value(), exponent.value())
    }
  }

  so_far
}

// Returns a component's large and small terms, whether the first is strictly larger, and whether it
// dwarfs the second.
fn read_component(
  grounds: Grounds,
  nonzero: Nonzero,
  component: Component,
  drops_numbers: Bool,
) -> (Term, Term, Bool, Bool)? {
  claim if result is some((large, small, is_strict, dwarfs)) {
    every world: World {
      if grounds.allow(world) and nonzero.holds(world) {
        outweighs(
          size_of(large, world),
          size_of(small, world),
          if dwarfs { grounds.margin.value() } else { 1 },
          is_strict,
        )
      }
    }
  }

  comparison = try grounds.comparison(component.comparison)
  large = try comparison.large.only_term()
  small: Term = MapEntry {
    key: component.small,
    value: try comparison.small.terms.get(component.small),
  }

  if not nonzero.covers(large.key) { return none }

  (is_strict, dwarfs) = (comparison.is_strict(), comparison.relation is :dwarfs)
  spec factor = if dwarfs { grounds.margin.value() } else { 1 }
  prove every world: World {
    if grounds.allow(world) and nonzero.holds(world) {
      outweighs(size_of(large, world), size_of(small, world), factor, is_strict)
    }
  } by {
    side_is_a_size(comparison.small, world)
    prove comparison.large.value(world.sizes()) == size_of(large, world)
  }

  if not drops_numbers { return (large, small, is_strict, dwarfs) }
  if small.value.compare(large.value) < 0 { return none }

  prove every world: World {
    if grounds.allow(world) and nonzero.holds(world) {
      outweighs(large.key.value(world.sizes()), small.key.value(world.sizes()), factor, is_strict)
    }
  } by {
    drop_count(
      large.value.value(),
      large.key.value(world.sizes()),
      small.key.value(world.sizes()),
      size_of(small, world),
      factor,
    )
  }

  (once(large.key), once(small.key), is_strict, dwarfs)
}

// Returns a number by which margin^margins exceeds factor^root, if it allows for the compound's
// leeway. It needn't be more than `enough`, and the most that it could be may be too large to work
// out.
fn slack_of(
  margin: Integer,
  margins: Integer,
  factor: Integer,
  compound: Compound,
  enough: Integer,
) -> Integer? {
  require factor.sign() > 0 and not margins.negative and not compound.root.negative
  claim if result is some(slack) {
    slack.value() >= 1
      and margin.value().power(margins.value())
        >= slack.value() * factor.value().power(compound.root.value())
  }

  leeway = compound.leeway()
  rest = (try margin.div_rem_floor(leeway)).quotient
  if leeway.sign() <= 0 or rest.sign() <= 0 { return none }
  if not margin_covers(rest, margins, factor, compound.root) { return none }

  doublings = Integer.from_int(enough.magnitude.bit_length())
  used = if margins.compare(doublings) < 0 { margins } else { doublings }
  proof sharing(margin.value(), leeway.value(), rest.value(), margins.value(), used.value())
  raised(leeway, used)
}

// Whether margin^margins is at least factor^root. Those may be too large to work out.
fn margin_covers(margin: Integer, margins: Integer, factor: Integer, root: Integer) -> Bool {
  require margin.sign() > 0 and factor.sign() > 0 and not root.negative and not margins.negative
  claim if result {
    margin.value().power(margins.value()) >= factor.value().power(root.value())
  }

  proof one_stays_one(root.value())
  if factor.to_int() == 1 { return true }

  share = share_of(root, margins) else return false
  if margins.mul_int(share).compare(root) < 0 or margin.compare(factor.pow(share)) < 0 {
    return false
  }

  proof covering(margin.value(), margins.value(), factor.value(), root.value(), share)
  true
}

// Returns how many factors each of a compound's margins has to stand for, once the root is taken.
internal fn share_of(root: Integer, margins: Integer) -> Size? {
  Size.of(try (try root.div_rounded(margins, :ceiling)).to_int())
}

proof fn powers_agree(base: Int, n: Int) {
  require n >= 0

  claim big.power(base, n) == base.power(n)

  if n > 0 { powers_agree(base, n - 1) }
}

proof fn powers_keep_order(a: Int, b: Int, n: Int) {
  require 0 <= a <= b, n >= 1

  claim 0 <= a.power(n) <= b.power(n)
  claim if a < b { a.power(n) < b.power(n) }
}

proof fn raise(large: Int, small: Int, factor: Int, is_strict: Bool, n: Int) {
  require outweighs(large, small, factor, is_strict), n >= 1

  claim outweighs(large.power(n), small.power(n), factor.power(n), is_strict)

  power_of_product(factor, small, n)
  powers_keep_order(factor * small, large, n)
}

proof fn multiply(
  a: Int,
  b: Int,
  f: Int,
  is_strict: Bool,
  c: Int,
  d: Int,
  g: Int,
  is_also_strict: Bool,
) {
  require outweighs(a, b, f, is_strict), outweighs(c, d, g, is_also_strict)

  claim outweighs(a * c, b * d, f * g, is_strict or is_also_strict)
}

proof fn drop_count(count: Int, large: Int, small: Int, side: Int, factor: Int) {
  require count > 0, factor >= 1, count * small <= side

  claim if count * large >= factor * side { large >= factor * small }
  claim if count * large > factor * side { large > factor * small }
}

proof fn covering(margin: Int, margins: Int, factor: Int, root: Int, share: Int) {
  require factor >= 1,
    root >= 0,
    margins >= 0,
    share >= 0,
    margins * share >= root,
    margin >= big.power(factor, share)

  claim margin.power(margins) >= factor.power(root)

  powers_agree(factor, share)
  if margins > 0 { powers_keep_order(factor.power(share), margin, margins) }
  power_of_power(factor, share, margins)
}

proof fn sharing(margin: Int, leeway: Int, rest: Int, margins: Int, used: Int) {
  require leeway >= 1, rest >= 1, margin >= leeway * rest, 0 <= used <= margins

  claim leeway.power(used) >= 1
  claim margin.power(margins) >= leeway.power(used) * rest.power(margins)

  if margins > 0 { powers_keep_order(leeway * rest, margin, margins) }
  power_of_product(leeway, rest, margins)
  power_of_sum(leeway, used, margins - used)
}

// Divides out what the components have in common with the conclusion, and takes the root.
proof fn take_root(
  a: Int,
  b: Int,
  margins: Int,
  is_strict: Bool,
  large: Int,
  small: Int,
  factor: Int,
  root: Int,
  slack: Int,
  left: Int,
  right: Int,
  shared: Int,
) {
  spec has_spare = slack * left > right

  require outweighs(a, b, margins, is_strict), large >= 0, small > 0, factor >= 1, slack >= 1
  require margins >= slack * factor.power(root), root >= 0, root >= 1 or is_strict or has_spare
  require b * large.power(root) == left * shared, a * small.power(root) == right * shared
  require right > 0, slack * left >= right

  claim outweighs(large, small, factor, is_strict or has_spare)

  spec (x, y, f) = (large.power(root), small.power(root), factor.power(root))
  prove slack * b * x >= a * y and (slack * b * x > a * y or not has_spare)
  prove a * x >= f * (slack * b * x) and (a * x > f * (slack * b * x) or not is_strict)

  // With `a` divided out, this is the conclusion raised to the root.
  prove x >= f * y and (x > f * y or not (is_strict or has_spare))
  power_of_product(factor, small, root)
  if large <= factor * small and root >= 1 { powers_keep_order(large, factor * small, root) }
}
