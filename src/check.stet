// Works out what the search's findings really show, without trusting the search.

import big { Integer }
import ./argument { Argument, Reason }
import ./check_compound
import ./check_chain
import ./comparison { Comparison }
import ./grounds { Grounds, side_is_a_size, sizes_multiply }
import ./product { Product }
import ./quantities { Quantities, signs_of_number }
import ./signs { Signs }
import ./sum { Sum, Term, total }
import ./world { World }

// Something that may be shown of a sum of signed terms, by arguing about their sizes.
internal type Aim =
  | not_negative
  | not_positive
  | not_zero(Term)  // This term outweighs all the others together.
  | zero            // Its square isn't positive, which may show where its terms' signs are open.

// `cited` has the positions of the comparisons that the argument rests on.
internal data Finding { aim: Aim, argument: Argument, cited: Set<Size> }

// The signs that the search takes its finding to leave.
internal fn Finding.expected_signs(self) -> Signs {
  @aim.signs(if @argument.is_strict { :positive } else { :nonnegative })
}

// Returns the sum of sizes that an argument for the aim has to show isn't negative.
internal fn Aim.goal(self, quantities: Quantities, sum: Sum) -> Sum {
  match self {
    :not_negative => lowest(quantities, sum)
    :not_positive => lowest(quantities, sum.negated())
    :not_zero(term) => lead(sum, term)
    :zero => lowest(quantities, sum.times(sum).negated())
  }
}

// Returns the signs that are left for a sum, given the signs of the aim's goal.
internal table Aim.signs(self, goal: Signs) -> Signs {
  :not_negative | :positive             => :positive
  :not_negative | :nonnegative or :zero => :nonnegative
  :not_positive | :positive             => :negative
  :not_positive | :nonnegative or :zero => :nonpositive
  :not_zero(_)  | :positive             => :nonzero
  :zero         | :nonnegative or :zero => :zero
  _             | _                     => :unknown
}

// Returns the signs that a finding leaves for a sum. One that doesn't hold up leaves them unknown.
internal fn finding_signs(grounds: Grounds, sum: Sum, finding: Finding) -> Signs {
  claim every world: World {
    if grounds.allow(world) { result.allows(sum.value(world)) }
  }

  goal = finding.aim.goal(grounds.premises.quantities, sum)
  finding.aim.signs(goal_signs(grounds, goal, finding.argument))
}

// Returns the least that a sum can be, as a sum of sizes. A term that may be negative is taken to
// be.
fn lowest(quantities: Quantities, sum: Sum) -> Sum {
  claim every world: World {
    if quantities.allow(world) { result.value(world.sizes()) <= sum.value(world) }
  }

  var sizes = Sum.zero()
  terms = sum.terms.entry_list()
  for done, term in terms {
    // What's been added so far is no more than the terms that it stands for.
    invariant every world: World {
      if quantities.allow(world) { sizes.value(world.sizes()) <= total(terms[..done], world) }
    }

    may_be_negative = quantities.term_signs(term.key, term.value).may_be_negative
    count = if may_be_negative { term.value.abs().neg() } else { term.value.abs() }
    prove every world: World {
      if quantities.allow(world) {
        count.value() * term.key.value(world.sizes()) <= term.value.value() * term.key.value(world)
      }
    } by {
      sizes_multiply(term.key.names, world)
    }

    sizes.add_term(term.key, count)
  }

  sizes
}

// Returns a term's size, less the sizes of all the rest of a sum's terms.
internal fn lead(sum: Sum, term: Term) -> Sum {
  claim every world: World {
    if result.value(world.sizes()) > 0 { sum.value(world) != 0 }
  }

  prove every world: World {
    term.value.value().abs() * term.key.value(world.sizes())
      == (term.value.value() * term.key.value(world)).abs()
  } by {
    sizes_multiply(term.key.names, world)
  }

  Sum.of(term.key, term.value.abs()).minus(sizes_of(sum.minus(Sum.of(term.key, term.value))))
}

// Returns the sizes of a sum's terms, added up.
internal fn sizes_of(sum: Sum) -> Sum {
  claim every world: World { result.value(world.sizes()) >= sum.value(world).abs() }

  var sizes = Sum.zero()
  terms = sum.terms.entry_list()
  for done, term in terms {
    invariant every world: World {
      sizes.value(world.sizes()) >= total(terms[..done], world).abs()
    }

    prove every world: World {
      term.value.value().abs() * term.key.value(world.sizes())
        == (term.value.value() * term.key.value(world)).abs()
    } by {
      sizes_multiply(term.key.names, world)
    }

    sizes.add_term(term.key, term.value.abs())
  }

  sizes
}

// Adds up an argument's reasons, and returns the signs of that total if it's a multiple of the
// goal.
fn goal_signs(grounds: Grounds, goal: Sum, argument: Argument) -> Signs {
  claim every world: World {
    if grounds.allow(world) { result.allows(goal.value(world.sizes())) }
  }

  if argument.goal_weight.sign() <= 0 or argument.factor.sign() <= 0 { return :unknown }

  var gaps = Sum.zero(), signs = Signs.zero
  for (reason, weight) in argument.reasons {
    invariant every world: World {
      if grounds.allow(world) { signs.allows(gaps.value(world.sizes())) }
    }

    (gap, gap_signs) = read_reason(grounds, reason, argument.factor) else return :unknown
    gaps = gaps.plus(gap.times_number(weight))
    signs = signs.plus(gap_signs.times(signs_of_number(weight)))
  }

  if gaps.minus(goal.times_number(argument.goal_weight)).is_zero() { signs } else { :unknown }
}

// Returns a reason's gap and the signs that it may have, or none if it mustn't be relied on.
fn read_reason(grounds: Grounds, reason: Reason, factor: Integer) -> (Sum, Signs)? {
  require factor.sign() > 0
  claim if result is some((gap, signs)) {
    every world: World {
      if grounds.allow(world) { signs.allows(gap.value(world.sizes())) }
    }
  }

  signs = match reason {
    :size(product) => grounds.size_signs(product)
    :zero(product) => grounds.size_signs(product).negated()
    :multiple(at, by) => return read_multiple(grounds, try grounds.comparison(at), by, factor)
    :chain(chain, by) =>
      return read_multiple(grounds, try check_chain.ends(grounds, chain.positions), by, factor)
    :link(large, small, compound) => {
      times = if compound.dwarfs() { factor } else { Integer.from_int(1) }
      check_compound.link_signs(grounds, large, small, times, compound)
    }
  }

  (reason.gap(grounds.premises, factor), signs)
}

// The same for a comparison that's known to hold, times a product.
fn read_multiple(
  grounds: Grounds,
  comparison: Comparison,
  by: Product,
  factor: Integer,
) -> (Sum, Signs)? {
  claim if result is some((gap, signs)) {
    every world: World {
      if grounds.allow(world) and comparison.holds(world, grounds.margin.value()) {
        signs.allows(gap.value(world.sizes()))
      }
    }
  }

  signs = (try comparison_signs(comparison, grounds.margin, factor)).times(grounds.size_signs(by))
  gap = comparison.gap(by, factor)
  prove every world: World {
    if grounds.allow(world) and comparison.holds(world, grounds.margin.value()) {
      signs.allows(gap.value(world.sizes()) * world.sizes().one())
    }
  }

  (gap, signs)
}

// Returns the sign of a comparison's large side less its small one, which is first multiplied by
// `factor` if it's negligible.
fn comparison_signs(comparison: Comparison, margin: Integer, factor: Integer) -> Signs? {
  claim if result is some(signs) {
    every world: World {
      spec times = if comparison.relation is :dwarfs { factor.value() } else { 1 }
      if comparison.holds(world, margin.value()) {
        signs.allows(
          comparison.large.value(world.sizes()) - times * comparison.small.value(world.sizes())
        )
      }
    }
  }

  prove every world: World { comparison.small.value(world.sizes()) >= 0 } by {
    side_is_a_size(comparison.small, world)
  }

  match comparison.relation {
    :larger => :positive
    :same_size => :zero
    :dwarfs => if factor.compare(margin) <= 0 { :positive } else { none }
  }
}
