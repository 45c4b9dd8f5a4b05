// The findings about an expression, and the checked conclusion that they lead to.

import big { Integer }
import ./check { Finding }
import ./grounds { Grounds }
import ./premises { Premises }
import ./product { Product }
import ./signs { Signs }
import ./sum { Sum }
import ./world { World }

// `findings` are about the whole expression. If there are parts, they add up to it.
internal data Evidence { findings: List<Finding> = [], parts: List<Part> = [] }

internal spec fn Evidence.is_empty(self) -> Bool { @findings.is_empty() and @parts.is_empty() }

internal data Part { factors: List<Factor> }

internal data Factor { sum: Sum, is_squared: Bool = false, findings: List<Finding> = [] }

// Returns the least that has to be taken as true for all the findings to hold.
internal fn Evidence.grounds(self, premises: Premises) -> Grounds {
  claim identical(result.premises, premises)
  claim every at in result.relied_on {
    at < premises.comparisons.size and premises.comparisons[at].relation is :dwarfs
  }

  claim if @is_empty() { result.relied_on.is_empty() }

  var cited = Set<Size>(), margin = Integer.from_int(1)
  for finding in @findings
      + @parts.flat_map(part => part.factors.flat_map(factor => factor.findings)) {
    cited.add_all(finding.cited)
    needed = finding.argument.margin() else panic("a finding has a margin")
    if needed.compare(margin) > 0 { margin = needed }
  }

  relied_on = premises.positions()
    .filter(at => cited.has(at) and premises.comparisons[at].relation is :dwarfs)
  Grounds { premises, relied_on, margin }
}

// Returns the signs that are left for the expression, or none if the grounds contradict themselves.
internal fn Evidence.signs(self, grounds: Grounds, sum: Sum) -> Signs? {
  claim every world: World {
    if grounds.allow(world) { result is some(signs) and signs.allows(sum.value(world)) }
  }

  claim if @is_empty() and sum.is_zero() { result == :zero }

  whole = try checked_signs(grounds, sum, @findings)
  if @parts.is_empty() { return whole }

  var total = Sum.zero(), signs = Signs.zero
  for part in @parts {
    invariant every world: World {
      if grounds.allow(world) { signs.allows(total.value(world)) }
    }

    (expanded, part_signs) = try part.multiply_out(grounds)
    total = total.plus(expanded)
    signs = signs.plus(part_signs)
  }

  if not total.minus(sum).is_zero() { panic("an expression's parts don't add up to it") }

  whole.intersection(signs)
}

fn Part.multiply_out(self, grounds: Grounds) -> (Sum, Signs)? {
  claim every world: World {
    if grounds.allow(world) {
      result is some((sum, signs)) and signs.allows(sum.value(world))
    }
  }

  var expanded = Sum.of(Product.one()), signs = Signs.positive
  for factor in @factors {
    invariant every world: World {
      if grounds.allow(world) { signs.allows(expanded.value(world)) }
    }

    factor_signs = try checked_signs(grounds, factor.sum, factor.findings)
    if factor.is_squared {
      expanded = expanded.times(factor.sum.times(factor.sum))
      signs = signs.times(factor_signs.squared())
    } else {
      expanded = expanded.times(factor.sum)
      signs = signs.times(factor_signs)
    }
  }

  (expanded, signs)
}

fn checked_signs(grounds: Grounds, sum: Sum, findings: [Finding]) -> Signs? {
  claim every world: World {
    if grounds.allow(world) { result is some(signs) and signs.allows(sum.value(world)) }
  }

  claim if findings.is_empty() and sum.is_zero() { result == :zero }

  var signs = grounds.premises.quantities.sum_signs(sum)
  for finding in findings {
    invariant every world: World {
      if grounds.allow(world) { signs.allows(sum.value(world)) }
    }

    shown = check.finding_signs(grounds, sum, finding)
    if shown.intersection(finding.expected_signs()) != shown {
      panic("an argument failed its check")
    }

    signs = try signs.intersection(shown)
  }

  signs
}
