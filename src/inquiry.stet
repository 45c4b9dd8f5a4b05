// Gathers the evidence on which way an expression goes.

import ./argument { Argument }
import ./check { Aim, Finding }
import ./citing
import ./evidence { Evidence, Factor, Part }
import ./mixing
import ./polynomial { Polynomial }
import ./premises { Premises }
import ./refusal { Refusal }
import ./search { Search }
import ./shape { Factored }
import ./signs { Signs }
import ./sum { Sum }

// It first tries without negligibility, and only keeps evidence that rules out another sign, so
// that an answer relies on negligibility only if it has to.
internal fn gather(premises: Premises, expression: Polynomial) -> Evidence fails Refusal {
  claim if expression.is_zero() { succeeds and result.is_empty() }

  sum = expression.sum
  everything = premises.positions()
  exact = everything.filter(at => premises.comparisons[at].relation is not :dwarfs)
  passes: List<List<Size>> = if exact == everything { [exact] } else { [exact, everything] }

  var best = Best { evidence: Evidence {}, signs: premises.quantities.sum_signs(sum) }
  if best.signs.is_definite() { return best.evidence }

  var parts = parts_of(expression)
  for usable in passes {
    if best.signs.is_definite() { break }

    // Factors come first, since they have far fewer terms than their product.
    var search = Search(premises, usable)
    for edit part in parts {
      for edit factor in part.factors {
        _ = add_findings(edit search, factor.sum, edit factor.findings)
      }
    }

    best.offer(Evidence { ..best.evidence, parts }, premises, sum)
    if best.signs.is_definite() { break }

    var findings = copy best.evidence.findings
    _ = add_findings(edit search, sum, edit findings)
    best.offer(Evidence { ..best.evidence, findings }, premises, sum)
  }

  best.evidence
}

// Returns the sums to ask about when an expression's sign is open. For a product, those are the
// factors whose signs are open, since that's less to find out.
internal fn open_sums(edit search: Search, expression: Polynomial) -> List<Sum> fails Refusal {
  [product, loose] = parts_of(expression) else return [expression.sum]
  if not loose.factors[0].sum.is_zero() { return [expression.sum] }

  var open = List<Sum>()
  for factor in product.factors {
    var findings = List<Finding>()
    signs = add_findings(edit search, factor.sum, edit findings)
    if not (if factor.is_squared { signs.squared() } else { signs }).is_definite() {
      open.push(factor.sum)
    }
  }

  open
}

data Best { evidence: Evidence, signs: Signs }

fn Best.offer(edit self, take evidence: Evidence, premises: Premises, sum: Sum) fails Refusal {
  signs = evidence.signs(evidence.grounds(premises), sum) else fail :contradictory
  if signs != @signs { self = Best { evidence, signs } }
}

// Splits an expression into its products and its loose terms, unless it has only loose terms.
fn parts_of(expression: Polynomial) -> List<Part> {
  products = expression.shape.parts(expression.sum)
  if products.is_empty() { return [] }

  var loose = copy expression.sum
  for factored in products { loose = loose.minus(factored.expanded()) }
  products.map(with_squares_paired) + [Part { factors: [Factor { sum: loose }] }]
}

fn with_squares_paired(factored: Factored) -> Part {
  var factors = List<Factor>(), count = copy factored.count
  for sum in factored.sums {
    opposite = sum.negated()
    if edit factors.first_where(
      own => not own.is_squared and (own.sum == sum or own.sum == opposite)
    ) is some(twin) {
      twin.is_squared = true
      if twin.sum != sum { count = count.neg() }
    } else {
      factors.push(Factor { sum })
    }
  }

  Part { factors: factors + [Factor { sum: Sum.of(factored.product, count) }] }
}

// Adds each finding that rules out another sign of the sum, and returns the signs that are left.
fn add_findings(edit search: Search, sum: Sum, edit findings: List<Finding>) -> Signs
    fails Refusal {
  quantities = search.premises.quantities
  var signs = quantities.sum_signs(sum)
  for finding in findings {
    signs = signs.intersection(finding.expected_signs()) else fail :contradictory
  }

  // A term of known sign that outweighed the rest would be found by one of the first two aims.
  two_way = sum.terms.entry_list().filter(term => quantities.product_signs(term.key).is_two_way())
  var aims = [Aim.not_negative, Aim.not_positive] + two_way.map(term => Aim.not_zero(term))
  if sum.terms.size == 2 and two_way.size == 2 { aims.push(:zero) }
  for aim in aims {
    if signs.is_definite() or (aim is :not_zero(_) | :zero and signs is not :unknown) { break }

    goal = aim.goal(quantities, sum)
    argument = argument_for(edit search, aim, goal) else continue
    finding = Finding { aim, cited: citing.behind(search.survey, argument), argument }
    narrowed = signs.intersection(finding.expected_signs()) else fail :contradictory
    if narrowed != signs { findings.push(finding) }
    signs = narrowed
  }

  signs
}

// Returns an argument for an aim's goal, with a margin that can be written out.
fn argument_for(edit search: Search, aim: Aim, goal: Sum) -> Argument? {
  if aim is not :zero {
    found = try search.argue(goal)
    tight = mixing.tightened(search.survey, goal, found)
    if tight.margin() is not none { return tight }
  }

  search.multiply_up(goal)
}
