// For sums of three quantities, tries every way of giving them values from a list that has sizes
// both close together and far apart. The package should find exactly the directions that those do.

import rough { Facts, Relation, Signs }
import ./helpers { assess, state, worded }

const names: List<Text> = ["a", "b", "c"]
const sizes = [0, 10, 11, 12, 1_000, 1_001, 1_002, 100_000, 100_001, 100_002]

type Quantity = Int where 0 <= it <= 2
type Count = Int where -2 <= it <= 2
data Claim { large: Quantity, relation: Relation, small: Quantity }

fn Claim.is_true_of(self, values: [Int; 3]) -> Bool {
  (large, small) = (values[@large].abs(), values[@small].abs())
  match @relation {
    :larger => large > small
    :dwarfs => large > 50 * small
    :same_size => large == small
  }
}

fn values_of(signs: Signs) -> List<Int> {
  sizes.flat_map(size => [size, -size]).filter(n => {
    if n < 0 {
      signs.may_be_negative
    } else if n == 0 {
      signs.may_be_zero
    } else {
      signs.may_be_positive
    }
  })
}

fn all_worlds(signs: [Signs; 3]) -> List<[Int; 3]> {
  var worlds = List<[Int; 3]>()
  (of_a, of_b, of_c) = (values_of(signs[0]), values_of(signs[1]), values_of(signs[2]))
  for a in of_a {
    for b in of_b {
      for c in of_c { worlds.push([a, b, c]) }
    }
  }

  worlds
}

test "just the impossible is refused, and just the possible directions are left" (
  signs: [Signs; 3],
  claims: [Claim; 3],
  counts: [Count; 3],
) {
  var facts = Facts.new(), worlds = all_worlds(signs)
  for at, name in names { _ = facts.declare(name, signs[at]) }
  for stated in claims {
    line = worded(names[stated.large], stated.relation, names[stated.small])
    if worlds.any(values => stated.is_true_of(values)) {
      state(edit facts, line)
      worlds.retain(values => stated.is_true_of(values))
    } else {
      expect state(edit facts, line) fails :circular(_) | :cannot_be_zero(_)
    }

    found = assess(facts, "{counts[0]}*a + {counts[1]}*b + {counts[2]}*c").signs
    totals = worlds.map(v => counts[0] * v[0] + counts[1] * v[1] + counts[2] * v[2])
    expect found.may_be_positive == totals.any(total => total > 0)
    expect found.may_be_negative == totals.any(total => total < 0)

    // Between two directions, the list may lack the values that cancel exactly.
    if totals.has(0) {
      expect found.may_be_zero
    } else if not found.is_two_way() {
      expect not found.may_be_zero
    }
  }
}
