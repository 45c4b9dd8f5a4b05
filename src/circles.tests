import random
import ./comparison { Relation }
import ./helpers { premises_of, sum_of }
import ./signs { Signs }

// Argues against every claim from all of them, with none left out and no shortcut.
fn has_circle(quantities: Quantities, claims: [Comparison]) -> Bool {
  add_up_or_multiply(with_zeros_ruled_out(quantities, claims), claims) is not none
}

fn drawn_side(edit rng: random.Rng, terms: [Str]) -> Sum {
  side = sum_of(terms[rng.below(terms.size)])
  if rng.below(3) == 0 { side.plus(sum_of(terms[rng.below(terms.size)])) } else { side }
}

test "leaving claims out of the search loses no circle" (seed: u64) {
  var rng = random.new(seed), premises = premises_of([])
  for name in "a b c d".words() {
    premises.quantities.declared[name] =
      [Signs.positive, :positive, :unknown, :unknown, :zero][rng.below(5)]
  }

  terms = ["a", "b", "c", "d", "1", "a*b", "b*c", "c*d", "a*a"].first_items(4 + rng.below(6))
  for _ in 0..8 {
    relation = [Relation.larger, :larger, :dwarfs, :same_size][rng.below(4)]
    comparison = Comparison(drawn_side(edit rng, terms), relation, drawn_side(edit rng, terms))
    if premises.comparisons.has(comparison) { continue }

    is_refused = refusal_to_add(premises, comparison) is not none
    claims = premises.once_each() + [comparison]
    expect is_refused == has_circle(premises.quantities, claims)
    if not is_refused { premises.add(comparison) }
  }
}
