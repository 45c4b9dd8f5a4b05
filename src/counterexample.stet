// Looks for sizes that meet the comparisons, and not a goal.
//
// The solver is slowest where there's no argument to find, since it has to rule out every one. A
// counterexample does that at once. Finding one is guesswork, but the arithmetic is exact, so one
// that's found is real.

import big { Integer }
import ./argument { Reason }
import ./division { whole_quotient }
import ./product { Product }
import ./sum { Sum }
import ./survey { Survey }

// A sum of sizes that mustn't be negative, or if it's strict, zero either.
data Need { sum: Sum, is_strict: Bool }

// Both are above zero.
data Figure { top: Integer, bottom: Integer }

// If the multiples of comparisons have fewer terms than this in all, the solver is quicker than a
// search for a counterexample that fails.
const many_terms = 200

// It gives up after this many moves for each comparison and each quantity.
const moves_each = 3

// A size that's rounded has this many bits after its first.
const places = 32

// A strict bound is passed by one part in this many. That's more than rounding changes any power.
const clearance = 1 << 20

// Whether the solver would be slow enough on a goal's multiples to be worth cutting short.
internal fn is_worth_seeking(survey: Survey, goal: Sum, multiples: [Reason]) -> Bool {
  if survey.is_all_linear(goal) { return false }

  comparisons = survey.premises.comparisons
  positions = multiples.flat_map(reason => reason.comparisons())
  positions.sum(at => comparisons[at].large.terms.size + comparisons[at].small.terms.size)
    >= many_terms
}

// Whether it finds sizes that meet the usable comparisons at a factor, and make the goal negative.
// Against a strict argument zero will do, but the comparisons then have to be met strictly.
internal fn refutes(survey: Survey, goal: Sum, factor: Integer, is_strict: Bool) -> Bool {
  claims = survey.usable.map(at => survey.premises.comparisons[at])
  names = goal.names() + claims.flat_map(stated => stated.names())
  if names.any(name => survey.premises.quantities.signs(name) is :zero) { return false }

  needs = claims.map(stated => {
    Need { sum: stated.gap(Product.one(), factor), is_strict: is_strict and stated.is_strict() }
  })

  // The goal comes last, so it's only pursued while the comparisons are met.
  is_found(needs + [Need { sum: goal.negated(), is_strict: not is_strict }])
}

// Returns whether it finds sizes above zero that meet all the needs. It starts with each at 1, and
// keeps moving one just far enough for the first need that isn't met.
fn is_found(needs: [Need]) -> Bool {
  names = needs.map(need => Set.of(need.sum.names()).keys())
  var sizes = Map<Text, Figure>(), last_moved = Map<Text, Int>()
  for name in names.flat_map(own => own) {
    sizes[name] = Figure { top: Integer.from_int(1), bottom: Integer.from_int(1) }
  }

  // Sizes that outgrow all the needs put together are chasing each other.
  most_bits = 2 * needs.sum(need => need.bits())
  var is_met = List.filled(needs.size, false)
  for move in 1..=moves_each * (needs.size + sizes.size) {
    var at = 0
    while at < needs.size and (is_met[at] or needs[at].is_met_by(sizes)) {
      is_met[at] = true
      at += 1
    }

    if at == needs.size { return true }

    name = names[at].min_by(own => last_moved.get(own) else 0) else return false
    size = moved(coefficients(needs[at].sum, name, sizes), sizes[name], needs[at].is_strict)
    if size.bits() > most_bits { return false }

    for other, own in names {
      if own.has(name) { is_met[other] = false }
    }

    sizes[name] = size
    last_moved[name] = move
  }

  false
}

fn Need.is_met_by(self, sizes: Map<Text, Figure>) -> Bool {
  value = coefficients(@sum, "", sizes)[0]
  value.sign() > 0 or (value.is_zero() and not @is_strict)
}

// About how long its longest term is, at sizes that are rounded.
fn Need.bits(self) -> Int {
  lengths = @sum.terms.map((product, count) => {
    count.magnitude.bit_length() + 2 * places * product.names.size
  })

  lengths.max() else 0
}

fn Figure.bits(self) -> Int { @top.magnitude.bit_length() + @bottom.magnitude.bit_length() }

// Returns the number in front of each power of one name, once the others have their sizes. They're
// all multiplied by the same thing, so that they're whole.
fn coefficients(sum: Sum, name: Str, sizes: Map<Text, Figure>) -> List<Integer> {
  var common = Integer.from_int(1)
  for other in Set.of(sum.names()) {
    if other != name {
      common = common.mul(sizes[other].bottom.pow(sum.degree(other)))
    }
  }

  var found = List.filled(sum.degree(name) + 1, Integer.from_int(0))
  for product, count in sum.terms {
    var top = copy count, bottom = Integer.from_int(1)
    for other in Set.of(product.names) {
      if other == name { continue }

      top = top.mul(sizes[other].top.pow(product.degree(other)))
      bottom = bottom.mul(sizes[other].bottom.pow(product.degree(other)))
    }

    edit total = found[product.degree(name)]
    total = total.add(top.mul(whole_quotient(common, bottom)))
  }

  found
}

// Returns a size at which a polynomial is only just met. If there's none in sight, the other
// quantities have to move too, and this one makes room for them.
fn moved(polynomial: [Integer], size: Figure, is_strict: Bool) -> Figure {
  // A bound has to be met exactly, or there may be no room between it and the goal.
  if polynomial is [constant, slope] and constant.sign() * slope.sign() < 0 {
    nudge = if is_strict { slope.sign() } else { 0 }
    return lowest_terms(constant.abs().mul_int(clearance + nudge), slope.abs().mul_int(clearance))
  }

  // Far enough up, the highest power outweighs all the rest, and so does the lowest far enough
  // down.
  var unmet = (size.top.magnitude.bit_length() - size.bottom.magnitude.bit_length()) << places
  signs = polynomial.map(number => number.sign()).filter(sign => sign != 0)
  if signs.last() != 1 and signs.first() != 1 { return of_rank(unmet - (8 << places)) }

  var step = if signs.last() == 1 { 1 << places } else { -(1 << places) }
  while value_at(polynomial, of_rank(unmet + step)).sign() <= 0 {
    unmet += step
    step *= 2
  }

  var met = unmet + step
  while (met - unmet).abs() > 1 {
    middle = (met + unmet) >> 1
    if value_at(polynomial, of_rank(middle)).sign() > 0 { met = middle } else { unmet = middle }
  }

  of_rank(met)
}

fn lowest_terms(top: Integer, bottom: Integer) -> Figure {
  common = top.magnitude.gcd(bottom.magnitude).to_integer()
  Figure { top: whole_quotient(top, common), bottom: whole_quotient(bottom, common) }
}

// Rounded sizes are ranked in order, like floats. Rank 0 is 1, and each 2^places ranks double it.
fn of_rank(rank: Int) -> Figure {
  digits = Integer.from_int((1 << places) + rank.floor_mod(1 << places))
  shift = (rank >> places) - places
  Figure { top: digits.shl(max(shift, 0)), bottom: Integer.from_int(1).shl(max(-shift, 0)) }
}

// Returns a whole number with the sign of the polynomial's value.
fn value_at(polynomial: [Integer], size: Figure) -> Integer {
  var total = Integer.from_int(0), scale = Integer.from_int(1)
  for number in reverse polynomial {
    total = total.mul(size.top).add(number.mul(scale))
    scale = scale.mul(size.bottom)
  }

  total
}
