// A slow model of comparisons between single terms, which says exactly what's possible. It tries
// each choice of the quantities that are zero, and eliminates the others one at a time
// (Fourier-Motzkin elimination, with multiplying in place of adding).

import big { Integer }
import random
import rough { Facts, Relation, Signs }
import ./helpers { assess, state, worded }

const names: List<Text> = ["a", "b", "c"]

data Term { count: Integer, powers: [Int; 3] }
data Claim { large: Term, relation: Relation, small: Term }

fn Term.formula(self) -> Text {
  var text = "{@count}"
  for at, power in @powers { text.add("*{names[at]}".repeat(power)) }
  text
}

fn Claim.line(self) -> Text { worded(@large.formula(), @relation, @small.formula()) }

// The sign of a term, where each quantity has the sign -1, 0 or 1.
fn Term.sign(self, signs: [Int; 3]) -> Int {
  signs[0].pow(@powers[0]) * signs[1].pow(@powers[1]) * signs[2].pow(@powers[2])
}

// Says that `top` times the powers of the sizes is at least `bottom`. A strength of 1 says that
// it's more, and 2 that it's more than any multiple.
data Bound { powers: List<Int>, top: Integer, bottom: Integer, strength: Int }

fn bound_of(large: Term, small: Term, strength: Int) -> Bound {
  powers = List.filled_by(3, at => large.powers[at] - small.powers[at])
  Bound { powers, top: large.count, bottom: small.count, strength }
}

fn combined(above: Bound, below: Bound, without: Size) -> Bound {
  divisor = above.powers[without].gcd(below.powers[without])
  (m, n) = (-below.powers[without] / divisor, above.powers[without] / divisor)
  Bound {
    powers: List.filled_by(3, at => m * above.powers[at] + n * below.powers[at]),
    top: above.top.pow(m).mul(below.top.pow(n)),
    bottom: above.bottom.pow(m).mul(below.bottom.pow(n)),
    strength: max(above.strength, below.strength),
  }
}

fn can_hold(claims: [Claim], signs: [Int; 3]) -> Bool {
  var bounds = List<Bound>()
  for Claim { large, relation, small } in claims {
    (has_large, has_small) = (large.sign(signs) != 0, small.sign(signs) != 0)
    if has_large != (has_small or relation is not :same_size) { return false }
    if not has_small { continue }

    match relation {
      :same_size => bounds += [bound_of(large, small, 0), bound_of(small, large, 0)]
      :larger => bounds.push(bound_of(large, small, 1))
      :dwarfs => bounds.push(bound_of(large, small, 2))
    }
  }

  for at in 0..3 {
    var rest = bounds.filter(bound => bound.powers[at] == 0)
    for above in bounds.filter(bound => bound.powers[at] > 0) {
      for below in bounds.filter(bound => bound.powers[at] < 0) {
        rest.push(combined(above, below, at))
      }
    }

    bounds = rest
  }

  bounds.all(bound => bound.strength < 2 and bound.top.compare(bound.bottom) >= bound.strength)
}

fn members(signs: Signs) -> List<Int> {
  allowed = [signs.may_be_negative, signs.may_be_zero, signs.may_be_positive]
  [-1, 0, 1].filter(sign => allowed[sign + 1])
}

fn choices(declared: [Signs; 3]) -> List<[Int; 3]> {
  var all = List<[Int; 3]>()
  for a in members(declared[0]) {
    for b in members(declared[1]) {
      for c in members(declared[2]) { all.push([a, b, c]) }
    }
  }

  all
}

// Returns the signs that the first term minus the second can have.
fn possible_signs(declared: [Signs; 3], claims: [Claim], first: Term, second: Term) -> List<Int> {
  var found = Set<Int>()
  for signs in choices(declared) {
    (up, down) = (first.sign(signs), -second.sign(signs))
    for (order, sign) in [
      (Claim { large: first, relation: :larger, small: second }, up),
      (Claim { large: first, relation: :same_size, small: second }, (up + down).sign()),
      (Claim { large: second, relation: :larger, small: first }, down),
    ] {
      if not found.has(sign) and can_hold([order] + claims, signs) { found.add(sign) }
    }
  }

  found.keys().sorted()
}

// Returns the claims with only the listed negligibilities, each as a ratio of over the margin.
fn weakened(claims: [Claim], listed: [rough.Comparison], margin: Integer) -> List<Claim> {
  claims.filter_map(stated => {
    if stated.relation is not :dwarfs { return stated }

    (large, small) = (rough.parse(stated.large.formula()), rough.parse(stated.small.formula()))
    if not listed.any(relied => {
      relied.large_side().minus(large).is_zero() and relied.small_side().minus(small).is_zero()
    }) {
      return none
    }

    times_margin = Term { ..stated.small, count: stated.small.count.mul(margin) }
    Claim { ..stated, relation: :larger, small: times_margin }
  })
}

// The numbers have many factors in common, so that products of them often tie.
fn drawn_term(edit rng: random.Rng) -> Term {
  var powers = [0; 3]
  for _ in 0..rng.below(4) { powers[rng.below(3)] += 1 }
  Term { count: Integer.from_int([1, 1, 1, 1, 2, 2, 3, 4, 6, 8][rng.below(10)]), powers }
}

fn expect_same_as_model(seed: u64, declared: [Signs; 3]) {
  var rng = random.new(seed), facts = Facts.new(), claims = List<Claim>()
  for at, name in names { _ = facts.declare(name, declared[at]) }
  for _ in 0..6 {
    relation = [Relation.larger, :larger, :same_size, :dwarfs][rng.below(4)]
    stated = Claim { large: drawn_term(edit rng), relation, small: drawn_term(edit rng) }
    if choices(declared).any(signs => can_hold([stated] + claims, signs)) {
      state(edit facts, stated.line())
      claims.push(stated)
    } else {
      expect state(edit facts, stated.line()) fails :circular(_) | :cannot_be_zero(_)
    }

    expect_forced_sign(facts, declared, claims, stated.large, stated.small)
    expect_forced_sign(facts, declared, claims, drawn_term(edit rng), drawn_term(edit rng))
  }
}

fn expect_forced_sign(
  facts: Facts,
  declared: [Signs; 3],
  claims: [Claim],
  first: Term,
  second: Term,
) {
  formula = "{first.formula()} - {second.formula()}"
  found = assess(facts, formula)
  possible = possible_signs(declared, claims, first, second)
  if possible.size == 1 {
    about = "{formula}, given {declared} {claims.map(stated => stated.line())}"
    expect (about, members(found.signs)) == (about, possible)
  }

  // The sign has to hold with just what's listed, and nothing is listed if that's enough.
  needed = weakened(claims, found.relies_on, found.margin)
  expect possible_signs(declared, needed, first, second).all(sign => members(found.signs).has(sign))
  if possible_signs(declared, weakened(claims, [], found.margin), first, second).size == 1 {
    expect found.relies_on.is_empty()
  }
}

test "among single terms, just the impossible is refused, and a forced sign is given" (seed: u64) {
  expect_same_as_model(seed, [:positive, :positive, :negative])
}

test "the same goes for quantities that may be zero, or of either sign" (
  seed: u64,
  declared: [Signs; 3],
) {
  expect_same_as_model(seed, declared)
}
