// Checks a chain, without trusting the search that found it.

import big { Integer }
import ./chains { Chain, Step }
import ./grounds { Grounds, side_is_a_size, sizes_multiply }
import ./powers { Powers }
import ./product { Product }
import ./signs { Signs }
import ./world { World }

// What multiplying some steps together has shown: `large` is above zero, and is at least `small`
// times the margin to the power `margins`.
data Multiplied { large: Powers, small: Powers, margins: Integer, is_strict: Bool }

spec fn Multiplied.holds(self, world: World, margin: Int) -> Bool {
  @margins.value() >= 0
    and outweighs(
      @large.value(world.sizes()),
      @small.value(world.sizes()),
      margin.power(@margins.value()),
      @is_strict,
    )
}

spec fn outweighs(large: Int, small: Int, factor: Int, is_strict: Bool) -> Bool {
  large > 0
    and small >= 0
    and factor >= 1
    and large >= factor * small
    and (large > factor * small or not is_strict)
}

// Returns the signs that the chain leaves for the size of `large` less `factor` times that of
// `small`. A chain that doesn't hold up leaves them unknown.
internal fn link_signs(
  grounds: Grounds,
  large: Product,
  small: Product,
  factor: Integer,
  chain: Chain,
) -> Signs {
  claim every world: World {
    if grounds.allow(world) {
      result.allows(large.value(world.sizes()) - factor.value() * small.value(world.sizes()))
    }
  }

  if chain.root.sign() <= 0 or factor.sign() <= 0 { return :unknown }

  steps = multiply_steps(grounds, chain) else return :unknown
  if not margin_covers(grounds.margin, steps.margins, factor, chain.root) { return :unknown }

  var left = copy steps.small, right = copy steps.large
  left.multiply(large, chain.root)
  right.multiply(small, chain.root)
  if left != right { return :unknown }

  is_strict = steps.is_strict and grounds.size_signs(large) is :positive
  prove every world: World {
    if grounds.allow(world) {
      large.value(world.sizes()) >= factor.value() * small.value(world.sizes())
        and (large.value(world.sizes()) > factor.value() * small.value(world.sizes())
          or not is_strict)
    }
  } by {
    sizes_multiply(large.names, world)
    take_root(
      steps.large.value(world.sizes()),
      steps.small.value(world.sizes()),
      grounds.margin.value().power(steps.margins.value()),
      steps.is_strict,
      large.value(world.sizes()),
      small.value(world.sizes()),
      factor.value(),
      chain.root.value(),
    )
  }

  if is_strict { :positive } else { :nonnegative }
}

fn multiply_steps(grounds: Grounds, chain: Chain) -> Multiplied? {
  claim if result is some(steps) {
    every world: World {
      if grounds.allow(world) { steps.holds(world, grounds.margin.value()) }
    }
  }

  var steps = Multiplied {
    large: Powers.one(),
    small: Powers.one(),
    margins: Integer.from_int(0),
    is_strict: false,
  }

  for (step, exponent) in chain.steps {
    // Each step is an inequality between sizes, so their product is one too.
    invariant every world: World {
      if grounds.allow(world) { steps.holds(world, grounds.margin.value()) }
    }

    if exponent.sign() <= 0 { return none }

    (large, is_strict, dwarfs) = try read_step(grounds, step)
    spec before = steps
    steps.large.multiply(large, exponent)
    steps.small.multiply(step.small, exponent)
    if dwarfs { steps.margins = steps.margins.add(exponent) }
    if is_strict { steps.is_strict = true }

    prove every world: World {
      if grounds.allow(world) { steps.holds(world, grounds.margin.value()) }
    } by {
      spec margin = grounds.margin.value()
      spec factor = if dwarfs { margin } else { 1 }
      raise(
        large.value(world.sizes()),
        step.small.value(world.sizes()),
        factor,
        is_strict,
        exponent.value(),
      )
      multiply(
        before.large.value(world.sizes()),
        before.small.value(world.sizes()),
        margin.power(before.margins.value()),
        before.is_strict,
        large.value(world.sizes()).power(exponent.value()),
        step.small.value(world.sizes()).power(exponent.value()),
        factor.power(exponent.value()),
        is_strict,
      )
      power_of_sum(margin, before.margins.value(), exponent.value())
    }
  }

  steps
}

// Returns a step's large product, whether it's strictly larger than the small one, and whether it
// dwarfs it.
fn read_step(grounds: Grounds, step: Step) -> (Product, Bool, Bool)? {
  claim if result is some((large, is_strict, dwarfs)) {
    every world: World {
      if grounds.allow(world) {
        outweighs(
          large.value(world.sizes()),
          step.small.value(world.sizes()),
          if dwarfs { grounds.margin.value() } else { 1 },
          is_strict,
        )
      }
    }
  }

  comparison = try grounds.comparison(step.comparison)
  large = try grounds.premises.nonzero_large_side(comparison)
  count = try comparison.small.terms.get(step.small)
  if count.compare(large.value) < 0 { return none }

  dwarfs = comparison.relation is :dwarfs
  prove every world: World {
    if grounds.allow(world) {
      outweighs(
        large.key.value(world.sizes()),
        step.small.value(world.sizes()),
        if dwarfs { grounds.margin.value() } else { 1 },
        comparison.is_strict(),
      )
    }
  } by {
    side_is_a_size(comparison.small, world)
    sizes_multiply(large.key.names, world)
    prove comparison.large.value(world.sizes())
      == large.value.value() * large.key.value(world.sizes())
    drop_count(
      large.value.value(),
      large.key.value(world.sizes()),
      step.small.value(world.sizes()),
      comparison.small.value(world.sizes()),
      if dwarfs { grounds.margin.value() } else { 1 },
    )
  }

  (large.key, comparison.is_strict(), dwarfs)
}

// Whether margin^margins is at least factor^root. Those may be too large to work out.
fn margin_covers(margin: Integer, margins: Integer, factor: Integer, root: Integer) -> Bool {
  require margin.sign() > 0 and factor.sign() > 0 and root.sign() > 0
  claim if result and margins.value() >= 0 {
    margin.value().power(margins.value()) >= factor.value().power(root.value())
  }

  if factor.to_int() == 1 { return true }

  share = share_of(root, margins) else return false
  if margins.mul_int(share).compare(root) < 0 or margin.compare(factor.pow(share)) < 0 {
    return false
  }

  proof covering(margin.value(), margins.value(), factor.value(), root.value(), share)
  true
}

// Returns how many factors each of a chain's margins has to stand for, once the root is taken.
internal fn share_of(root: Integer, margins: Integer) -> Size? {
  Size.of(try (try root.div_rounded(margins, :ceiling)).to_int())
}

proof fn powers_keep_order(a: Int, b: Int, n: Int) {
  require 0 <= a <= b, n >= 1

  claim 0 <= a.power(n) <= b.power(n)
  claim if a < b { a.power(n) < b.power(n) }
}

proof fn raise(large: Int, small: Int, factor: Int, is_strict: Bool, n: Int) {
  require outweighs(large, small, factor, is_strict), n >= 1

  claim outweighs(large.power(n), small.power(n), factor.power(n), is_strict)

  power_of_product(factor, small, n)
  powers_keep_order(factor * small, large, n)
}

proof fn multiply(
  a: Int,
  b: Int,
  f: Int,
  is_strict: Bool,
  c: Int,
  d: Int,
  g: Int,
  is_also_strict: Bool,
) {
  require outweighs(a, b, f, is_strict), outweighs(c, d, g, is_also_strict)

  claim outweighs(a * c, b * d, f * g, is_strict or is_also_strict)
}

proof fn drop_count(count: Int, large: Int, small: Int, side: Int, factor: Int) {
  require count > 0, factor >= 1, count * small <= side

  claim if count * large >= factor * side { large >= factor * small }
  claim if count * large > factor * side { large > factor * small }
}

proof fn covering(margin: Int, margins: Int, factor: Int, root: Int, share: Int) {
  require factor >= 1,
    root >= 1,
    share >= 0,
    margins * share >= root,
    margin >= big.power(factor, share)

  claim margin.power(margins) >= factor.power(root)

  prove big.power(factor, share) == factor.power(share)

  powers_keep_order(factor.power(share), margin, margins)
  power_of_power(factor, share, margins)
}

// Divides out what the steps have in common with the conclusion, and takes the root.
proof fn take_root(
  a: Int,
  b: Int,
  margins: Int,
  is_strict: Bool,
  large: Int,
  small: Int,
  factor: Int,
  root: Int,
) {
  require outweighs(a, b, margins, is_strict), large >= 0, small >= 0, factor >= 1, root >= 1
  require b * large.power(root) == a * small.power(root), margins >= factor.power(root)

  claim large >= factor * small
  claim if is_strict and large > 0 { large > factor * small }

  if small > 0 {
    // Neither side of the equation is zero, so `b` can be divided out.
    prove small.power(root) > 0 and b > 0
    power_of_product(factor, small, root)
    if large <= factor * small { powers_keep_order(large, factor * small, root) }
  }
}
