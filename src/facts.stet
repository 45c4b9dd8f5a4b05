// What a user has declared, and the questions that they can ask of it.

import ./assessment { Assessment }
import ./breakdown
import ./circles
import ./comparison { Comparison, Relation }
import ./dwarfed { explains, total_set_aside }
import ./expr { Expr }
import ./formula
import ./ledger
import ./premises { Premises }
import ./refusal { Refusal }
import ./search { Search }
import ./sides
import ./signs { Signs }
import ./sum { equal_sums_agree }
import ./verdict { Verdict }
import ./world { World }

// Named quantities, the signs that they may have, and how their sizes compare. It's a plain value,
// so to try out a supposition, declare it in a copy.
pub type Facts { premises: Premises }

// Whether values have the declared signs, and meet every comparison that isn't of negligibility.
spec fn Facts.allow(self, world: World) -> Bool {
  @premises.quantities.allow(world) and every comparison in @premises.comparisons {
    comparison.relation is :dwarfs or comparison.holds(world, 1)
  }
}

// Whether the facts are those from before and one comparison, which says just what the caller did.
// It isn't listed again if it was there already.
spec fn Facts.adds_to(self, before: Facts, large: Expr, relation: Relation, small: Expr) -> Bool {
  (earlier, comparisons) = (before.premises.comparisons, @premises.comparisons)
  identical(@premises.quantities, before.premises.quantities)
    and earlier.size <= comparisons.size
    and identical(comparisons[..earlier.size], earlier)
    and (any comparison in comparisons { comparison.says(large, relation, small) })
    and every at in earlier.size..comparisons.size {
      comparisons[at].says(large, relation, small)
        or (relation is :same_size and comparisons[at].says(small, relation, large))
    }
}

// Whether the facts are those from before, apart from the signs of one quantity.
spec fn Facts.differ_only_in(self, before: Facts, name: Text) -> Bool {
  identical(@premises.comparisons, before.premises.comparisons)
    and every other: Text { other == name or @declared(other) == before.declared(other) }
}

spec fn Facts.declared(self, name: Text) -> Signs? { @premises.quantities.declared.get(name) }

pub fn Facts.new() -> Facts {
  claim result.premises.comparisons.is_empty()
    and every name: Text { result.declared(name) is none }

  Facts { premises: Premises {} }
}

// Declares a quantity and the signs that it may have, and returns it as an expression.
pub fn Facts.declare(edit self, name: Str, signs: Signs) -> Expr fails Refusal {
  claim fails == (not formula.is_name(name) or (old self).declared(name) is not none)
  claim if fails { identical(self, old self) }
  claim if succeeds { @declared(name) == signs and @differ_only_in(old self, name) }
  claim if succeeds {
    every world: World {
      result.value(world) == world.whole(world.numerator(name) * world.scale(1))
        and not result.divides_by_zero(world)
        and @allow(world) == ((old self).allow(world) and signs.allows(result.value(world).top))
    }
  }

  if not formula.is_name(name) { fail :bad_name(name) }
  if @premises.quantities.declared.has(name) { fail :already_declared(name) }

  @premises.quantities.declared[name] = signs
  expr.quantity(name)
}

// Says more about a declared quantity's sign. It keeps the signs that both declarations allow.
pub fn Facts.narrow(edit self, name: Str, signs: Signs) fails Refusal {
  claim if fails { identical(self, old self) }
  claim if succeeds {
    (old self).declared(name) is some(before)
      and @declared(name) is some(after)
      and before.intersection(signs) == after
      and @differ_only_in(old self, name)
  }

  claim if succeeds {
    every world: World {
      @allow(world) == ((old self).allow(world) and signs.allows(world.numerator(name)))
    }
  }

  before = @premises.quantities.declared.get(name) else fail :not_declared(name)
  after = before.intersection(signs) else fail :no_sign_left(name)

  var narrowed = @premises.quantities
  narrowed.declared[name] = after
  if circles.refusal_to_narrow(@premises, narrowed) is some(refusal) { fail refusal }

  @premises.quantities = narrowed
}

// Declares that the first is greater in size than the second, whatever their signs.
//
// In this and the other comparisons, a side may be a quantity, a product, a sum of products, or a
// ratio of those. Each name in it stands for its quantity's size, so `b + c` is the size of b plus
// the size of c. A divisor has to be known not to be zero already.
pub fn Facts.larger(edit self, large: Expr, than: Expr) fails Refusal {
  claim if fails { identical(self, old self) }
  claim if succeeds { @adds_to(old self, large, :larger, than) }
  claim if succeeds {
    every world: World {
      @allow(world)
        == ((old self).allow(world) and large.size(world).lead_over(than.size(world)) > 0)
    }
  }

  @add(large, :larger, than)
}

// Declares that no multiple of `small` reaches the size of `beside`.
pub fn Facts.negligible(edit self, small: Expr, beside: Expr) fails Refusal {
  claim if fails { identical(self, old self) }
  claim if succeeds { @adds_to(old self, beside, :dwarfs, small) }

  // Nothing is taken as true for it, unless an answer lists it.
  claim if succeeds {
    every world: World { @allow(world) == (old self).allow(world) }
  }

  @add(beside, :dwarfs, small)
}

// Declares that two sizes are exactly equal, whatever their signs.
pub fn Facts.same_size(edit self, first: Expr, second: Expr) fails Refusal {
  claim if fails { identical(self, old self) }
  claim if succeeds { @adds_to(old self, first, :same_size, second) }
  claim if succeeds {
    every world: World {
      @allow(world)
        == ((old self).allow(world) and first.size(world).lead_over(second.size(world)) == 0)
    }
  }

  @add(first, :same_size, second)
}

// Works out which way an expression goes.
pub fn Facts.assess(self, expression: Expr) -> Assessment fails Refusal {
  // The true sign is among those given, even if nothing is negligible but what's listed. And it
  // doesn't divide by zero, unless the answer says that it may.
  claim if succeeds {
    every world: World {
      if @allow(world)
          and every relied in result.relies_on { relied.holds(world, result.margin.value()) } {
        result.signs.allows(expression.value(world).signed())
          and (not result.doubtful_divisors.is_empty() or not expression.divides_by_zero(world))
      }
    }
  }

  claim if succeeds and not result.doubtful_divisors.is_empty() {
    result.signs is :unknown and result.set_aside.is_empty() and result.rough_form is none
  }

  claim if succeeds {
    every relied in result.relies_on {
      relied.relation is :dwarfs and @premises.comparisons.has(relied)
    }
  }

  // What has canceled is exactly zero, whatever the facts, unless it may divide by zero.
  claim if expression.is_zero() and not expression.is_ratio() {
    succeeds and result.signs is :zero and result.relies_on.is_empty()
  }

  claim if expression.is_zero() and succeeds and result.doubtful_divisors.is_empty() {
    result.signs is :zero
  }

  // Setting terms aside loses none of them, and never leaves nothing.
  claim if succeeds {
    every world: World {
      result.kept.value(world)
        .plus(total_set_aside(result.set_aside, world))
        .can_replace(expression.value(world))
    }
  }

  claim if succeeds and not result.set_aside.is_empty() { not result.kept.is_zero() }
  claim if succeeds {
    every aside in result.set_aside { aside.is_explained_by(@premises.comparisons) }
  }

  claim if succeeds and result.rough_form is some(rough) {
    expression.is_ratio() and explains(rough.because, @premises.comparisons)
  }

  @check_declared(expression)
  judgment = ledger.judge(@premises, expression)
  Verdict { signs, reliance } = judgment.verdict
  var search = Search(@premises, @premises.positions())
  terms = if judgment.doubtful.is_empty() {
    breakdown.of(edit search, expression, signs)
  } else {
    breakdown.of_doubtful(edit search, expression, judgment.doubtful)
  }

  Assessment {
    signs,
    doubtful_divisors: judgment.doubtful.map(expr.of_fraction),
    relies_on: reliance.listed(@premises),
    margin: reliance.margin,
    kept: terms.kept,
    set_aside: terms.set_aside,
    rough_form: terms.rough_form,
    open_comparisons: terms.open.pairs,
    questions: terms.open.questions,
  }
}

fn Facts.add(edit self, large: Expr, relation: Relation, small: Expr) fails Refusal {
  claim if fails { identical(self, old self) }
  claim if succeeds { @adds_to(old self, large, relation, small) }

  @check_declared(large)
  large_side = sides.of(@premises, large)
  @check_declared(small)
  small_side = sides.of(@premises, small)
  comparison = Comparison.of_ratios(large_side, relation, small_side)
  prove comparison.says(large, relation, small)
  if @premises.comparisons.first_where(earlier => earlier == comparison) is some(earlier) {
    // The earlier one may have its terms in another order, but both its sides mean the same.
    prove every world: World {
      earlier.large.value(world) == comparison.large.value(world)
        and earlier.small.value(world) == comparison.small.value(world)
    } by {
      // Each side is the same sum as before.
      equal_sums_agree(earlier.large, comparison.large, world)
      equal_sums_agree(earlier.small, comparison.small, world)
    }

    return
  }

  if circles.refusal_to_add(@premises, comparison) is some(refusal) { fail refusal }

  @premises.add(comparison)
}

fn Facts.check_declared(self, expression: Expr) fails Refusal {
  in_divisors = expression.divisors.flat_map(divisor => divisor.top.sum.names())
  for name in expression.fraction.top.sum.names() + in_divisors {
    if not @premises.quantities.declared.has(name) { fail :not_declared(name) }
  }
}
