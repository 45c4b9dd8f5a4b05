// The findings about an expression, and the checked conclusion that they lead to.

import big { Integer }
import ./check { Finding }
import ./grounds { Grounds }
import ./premises { Premises }
import ./signs { Signs }
import ./sum { Sum }
import ./world { World }

internal data Evidence { findings: List<Finding> = [] }

// Returns the least that has to be taken as true for all the findings to hold.
internal fn Evidence.grounds(self, premises: Premises) -> Grounds {
  claim identical(result.premises, premises)
  claim every at in result.relied_on {
    at < premises.comparisons.size and premises.comparisons[at].relation is :dwarfs
  }

  var cited = Set<Size>(), margin = Integer.from_int(1)
  for finding in @findings {
    cited.add_all(finding.cited)
    needed = finding.argument.margin()
    if needed.compare(margin) > 0 { margin = needed }
  }

  relied_on = premises.positions()
    .filter(at => cited.has(at) and premises.comparisons[at].relation is :dwarfs)
  Grounds { premises, relied_on, margin }
}

// Returns the signs that are left for the sum, or none if the grounds contradict themselves.
internal fn Evidence.signs(self, grounds: Grounds, sum: Sum) -> Signs? {
  claim every world: World {
    if grounds.allow(world) { result is some(signs) and signs.allows(sum.value(world)) }
  }

  var signs = grounds.premises.quantities.sum_signs(sum)
  for finding in @findings {
    invariant every world: World {
      if grounds.allow(world) { signs.allows(sum.value(world)) }
    }

    shown = check.finding_signs(grounds, sum, finding)
    if shown.intersection(finding.expected_signs()) != shown {
      panic("an argument failed its check")
    }

    signs = try signs.intersection(shown)
  }

  signs
}
