// Gathers the evidence on which way an expression goes.

import ./check { Aim, Finding }
import ./evidence { Evidence }
import ./expr { Expr }
import ./premises { Premises }
import ./refusal { Refusal }
import ./search { Search }
import ./signs { Signs }
import ./sum { Sum }

// It first tries without negligibility, so that an answer relies on that only if it has to.
internal fn gather(premises: Premises, expression: Expr) -> Evidence fails Refusal {
  everything = premises.positions()
  exact = everything.filter(at => premises.comparisons[at].relation is not :dwarfs)

  var evidence = Evidence {}
  var search = Search(premises, exact)
  signs = add_findings(edit search, expression.sum, edit evidence.findings)
  if signs.is_definite() or exact.size == everything.size { return evidence }

  search = Search(premises, everything)
  _ = add_findings(edit search, expression.sum, edit evidence.findings)
  evidence
}

// Adds each finding that rules out another sign of the sum, and returns the signs that are left.
fn add_findings(edit search: Search, sum: Sum, edit findings: List<Finding>) -> Signs
    fails Refusal {
  quantities = search.premises.quantities
  var signs = quantities.sum_signs(sum)
  for finding in findings {
    signs = signs.intersection(finding.expected_signs()) else fail :contradictory
  }

  // A term of known sign that outweighed the rest would be found by one of the first two aims.
  two_way = sum.terms.entry_list().filter(term => quantities.product_signs(term.key).is_two_way())
  for aim in [Aim.not_negative, Aim.not_positive] + two_way.map(term => Aim.not_zero(term)) {
    if signs.is_definite() or (aim is :not_zero(_) and signs is not :unknown) { break }

    goal = aim.goal(quantities, sum)
    found = search.argue(goal) else continue
    argument = search.tightened(goal, found)
    finding = Finding { aim, cited: search.cited(argument), argument }
    narrowed = signs.intersection(finding.expected_signs()) else fail :contradictory
    if narrowed != signs { findings.push(finding) }
    signs = narrowed
  }

  signs
}
