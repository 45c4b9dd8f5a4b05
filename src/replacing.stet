// Finds the terms that come to zero when quantities are replaced by what they're the same size as.
//
// Each claim of equal sizes is an equation: a sum of sizes that's zero. One quantity at a time is
// solved for, and replaced in the terms and the other equations, until there are no equations left.
// Where an equation only has a quantity's square, say, it's the square that's replaced.

import big { Integer }
import ./comparison { Comparison, is_size }
import ./division
import ./premises { Premises }
import ./product { Product }
import ./quantities { Quantities }
import ./sum { Sum }
import ./tangle

// Equations that are knotted together can multiply out without end. This many steps take under a
// second, and are enough to replace g by 1 + r in g^200.
const most_steps = 30_000_000

// Returns sums of a goal's products that may be taken as zero. Any that's zero by replacing is a
// mix of them. If it can't tell which those are, it returns each product, since it's safer to keep
// a small term than to lose one.
internal fn zeros(premises: Premises, goal: Sum) -> List<Sum> {
  if is_size(goal) or is_size(goal.negated()) { return [] }

  equalities = premises.once_each().filter(comparison => not comparison.is_strict())
  claims = tangle.joined_to(goal.names(), equalities)
  products = goal.terms.keys()
  sums = replaced(premises.quantities, claims, products)
    else return products.map(product => Sum.of(product))
  dependencies(products, sums)
}

// Returns what each product comes to, times something that's the same for all.
fn replaced(quantities: Quantities, claims: [Comparison], products: [Product]) -> List<Sum>? {
  var system = System { quantities, terms: products.map(product => Sum.of(product)) }
  for comparison in claims {
    system.add_equation(comparison.difference())
    system.add_divisor(comparison.sides().large.bottom.sum)
    system.add_divisor(comparison.sides().small.bottom.sum)
  }

  while system.cheapest_name() is some(name) {
    if not system.eliminate(name) { return none }
  }

  system.terms
}

type System {
  quantities: read Quantities,
  terms: List<Sum>,
  equations: List<Sum> = [],

  // What the equations have been multiplied by. They'd all hold if one of these were zero.
  divisors: List<Sum> = [],
  steps: Int = 0,
}

// An equation, read as saying what `factor` times a power of a name is.
data Rule { equation: Sum, name: Text, degree: Size, factor: Sum }

fn Rule.new(equation: Sum, name: Str) -> Rule {
  degree = equation.degree(name)
  factor = leading(equation, name, degree, degree)
  if is_size(factor.negated()) {
    Rule { equation: equation.negated(), name, degree, factor: factor.negated() }
  } else {
    Rule { equation, name, degree, factor }
  }
}

// Returns the terms that have a name `degree` times, with `taken` of those divided out.
fn leading(sum: Sum, name: Str, degree: Size, taken: Size) -> Sum {
  var terms = Sum.zero()
  for product, count in sum.terms {
    if product.degree(name) == degree { terms.add_term(product, count) }
  }

  if terms.is_zero() { terms } else { division.by_term(terms, Product.power(name, taken)) }
}

fn Rule.replacements_in(self, sum: Sum) -> Int {
  sum.terms.map((product, _) => max(product.degree(@name) - @degree + 1, 0)).sum()
}

// Replaces the power wherever it can. To keep clear of fractions, it multiplies each of the sums by
// the factor, as many times as any of them needs. Returns none if that takes too many steps.
fn System.applied(edit self, rule: Rule, take sums: List<Sum>) -> List<Sum>? {
  var results = sums
  highest = results.map(sum => sum.degree(rule.name)).max() else 0
  for degree in reverse rule.degree..highest + 1 {
    for edit sum in results {
      multiple = leading(sum, rule.name, degree, rule.degree)
      if not rule.factor.is_one() { sum = try @multiplied(sum, rule.factor) }
      if not multiple.is_zero() { sum = sum.minus(try @multiplied(multiple, rule.equation)) }
    }
  }

  results
}

fn System.multiplied(edit self, first: Sum, second: Sum) -> Sum? {
  @steps += length(first) * length(second)
  if @steps > most_steps { none } else { first.times(second) }
}

fn length(sum: Sum) -> Int {
  sum.terms.map((product, count) => product.names.size + count.magnitude.limbs.size).sum()
}

fn System.is_nonzero(self, sum: Sum) -> Bool {
  is_size(sum) and not @quantities.side_may_be_zero(sum)
}

fn System.add_divisor(edit self, divisor: Sum) {
  if not divisor.names().is_empty() { @divisors.push_unique(divisor) }
}

// The numbers and names that divide all of it, and aren't zero, are divided out.
fn System.add_equation(edit self, equation: Sum) {
  if equation.is_zero() { return }

  common = division.common_term(equation)
  names = common.key.only(name => not @quantities.signs(name).may_be_zero)
  @equations.push(division.reordered(division.by_term(equation, names, common.value)))
}

// Returns the best equation to solve for a name. It has the lowest power of it.
fn System.rule_for(self, name: Str) -> Rule? {
  @equations
    .filter(equation => equation.degree(name) > 0)
    .map(equation => Rule(equation, name))
    .min_by(rule => (rule.degree, not @is_nonzero(rule.factor), rule.equation.terms.size))
}

// Whether a rule could miss that terms cancel. A divisor may have become a factor of its equation,
// and then replacing a square would leave terms that only come to zero times that divisor.
fn System.may_miss(self, rule: Rule) -> Bool {
  rule.degree > 1 and @divisors.any(divisor => {
    divisor.degree(rule.name) > 0 and (divisor.terms.size > 1 or not @is_nonzero(divisor))
  })
}

// Returns the quantity that takes the least work to replace, so that little is multiplied out. If
// g is 1 + r, and only g is in the terms, then r is solved for and nothing is replaced.
//
// Dividing by what may be zero is the last resort. At worst, a small term is kept without need.
fn System.cheapest_name(self) -> Text? {
  names = Set.of(@equations.flat_map(equation => equation.names())).keys()
  names.min_by(name => {
    rule = @rule_for(name) else panic("an equation has the name")
    replacements = @equations.sum(sum => rule.replacements_in(sum))
      - rule.replacements_in(rule.equation)
      + @terms.sum(sum => rule.replacements_in(sum))
    (
      @may_miss(rule),
      not @is_nonzero(rule.factor),
      replacements * rule.equation.terms.size,
      rule.degree,
    )
  })
}

// Takes a name out of the equations, and replaces it in the terms. Returns false if it gives up.
fn System.eliminate(edit self, name: Str) -> Bool {
  while @rule_for(name) is some(rule) {
    if @may_miss(rule) { return false }

    for divisor in replace(edit @divisors, []) + [rule.factor] {
      rest = (@applied(rule, [divisor]) else return false)[0]
      if rest.is_zero() { return false }

      @add_divisor(rest)
    }

    for equation in replace(edit @equations, []) {
      if equation.degree(name) == 0 {
        @equations.push(equation)
      } else {
        @add_equation((@applied(rule, [equation]) else return false)[0])
      }
    }

    // Replacing a square can leave the name itself, and that's then solved for in turn.
    if @rule_for(name) is none {
      @terms = @applied(rule, replace(edit @terms, [])) else return false
    } else {
      @equations.push(rule.equation)
    }
  }

  true
}

// A sum of the goal's products, and what it comes to.
data Mix { products: Sum, replaced: Sum }

// Returns the mixes of the products whose replacements add up to zero.
fn dependencies(products: [Product], replaced: [Sum]) -> List<Sum> {
  mixes = List.filled_by(products.size, at => {
    Mix { products: Sum.of(products[at]), replaced: replaced[at] }
  })

  // Each mix that's left over has a product that no later one has.
  var zeros = List<Sum>(), left_over = List<(Product, Mix)>()
  for original in mixes.sorted_by(mix => mix.replaced.terms.size) {
    var mix = copy original
    for (product, earlier) in left_over {
      count = mix.replaced.terms.get(product) else continue
      mix = mix.less(earlier, count, earlier.replaced.terms[product])
    }

    if mix.replaced.terms.keys().first() is some(product) {
      left_over.push((product, mix))
    } else {
      zeros.push(mix.products)
    }
  }

  zeros
}

// Returns a whole multiple of this mix less `count / per` times another.
fn Mix.less(self, other: Mix, count: Integer, per: Integer) -> Mix {
  products = @products.times_number(per).minus(other.products.times_number(count))
  replaced = @replaced.times_number(per).minus(other.replaced.times_number(count))
  common = division.common_number(products, replaced)
  Mix {
    products: division.reordered(division.by_term(products, Product.one(), common)),
    replaced: division.reordered(division.by_term(replaced, Product.one(), common)),
  }
}
