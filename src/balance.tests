import random
import ./helpers { sum_of }

fn sums_of(formulas: [Str]) -> List<Sum> { formulas.map(text => sum_of(text)) }

fn small_weights(formulas: [Str], wanted: [Int]) -> List<Int?>? {
  weights(sums_of(formulas), wanted).map(found => found.map(weight => weight.to_int()))
}

expect small_weights(["a - b", "b - c", "c - a"], [2]) == [1, 1, 1]
expect small_weights(["a - b", "b - c", "a - c"], [2]) is none
expect small_weights(["2*a - 3*b", "b", "-3*a"], [2]) == [3, 9, 2]
expect small_weights(["a", "-a", "b"], [2]) is none
expect small_weights(["a", "0"], [0, 1]) == [0, 1]
expect small_weights(["a", "-a"], []) is none

type Factor = Int where -2 <= it <= 2

fn cancels(sums: [Sum], found: [Integer]) -> Bool {
  var total = Sum.zero()
  for at, sum in sums { total = total.plus(sum.times_term(Product.one(), found[at])) }
  total.is_zero()
}

// By Farkas's lemma, there are no weights exactly when some values make the first sum positive and
// no other negative. With factors this small, such values can be found within 16 of zero.
fn has_values_against(factors: [[Factor; 3]]) -> Bool {
  for a in -16..=16 {
    for b in -16..=16 {
      for c in -16..=16 {
        if factors[0][0] * a + factors[0][1] * b + factors[0][2] * c <= 0 { continue }
        if factors.all(f => f[0] * a + f[1] * b + f[2] * c >= 0) { return true }
      }
    }
  }

  false
}

test "weights are found whenever there are any" (first: [Factor; 3], others: List<[Factor; 3]>) {
  factors = [first] + others
  sums = factors.map(f => sum_of("{f[0]}*a + {f[1]}*b + {f[2]}*c"))
  if weights(sums, [0]) is some(found) {
    expect cancels(sums, found) and found[0].sign() == 1
    expect not found.any(weight => weight.negative)
  } else {
    expect has_values_against(factors)
  }
}

// Values are drawn first, so the answer is known, at a size that takes more than the plain steps.
test "weights are found in a large problem just when there are any" (seed: u64, is_solvable: Bool) {
  var rng = random.new(seed), sums = List<Sum>(), total = Sum.zero()
  values = List.filled_by(24, _ => 1 + rng.below(9))
  while sums.size < 120 {
    picks = List.filled_by(3, _ => (rng.below(values.size), rng.below(7) - 3))
    if picks.sum(((at, count)) => count * values[at]) < 0 { continue }

    sum = sum_of(picks.map(((at, count)) => "{count}*x{at}").join(" + "))
    if rng.below(3) == 0 { total = total.plus(sum) }
    sums.push(sum)
  }

  // No sum is negative at those values, so nothing can cancel one that's positive.
  sums.push(if is_solvable { total.negated() } else { sum_of("x0") })
  found = weights(sums, [120])
  expect (found is not none) == is_solvable
  if found is some(all) {
    expect cancels(sums, all) and all[120].sign() == 1 and not all.any(weight => weight.negative)
  }
}

test "gainful weights are found just when the gain can be made a wanted sum" (
  factors: List<[Factor; 3]>,
) {
  sums = factors.map(f => sum_of("{f[0]}*a + {f[1]}*b"))
  with_gains = factors.map(f => sum_of("{f[0]}*a + {f[1]}*b + {f[2]}*gain"))
  found = gainful(sums, tried => gain_of(tried, factors) > 0)
  expect (found is none) == (weights(with_gains + sums_of(["-gain"]), [sums.size]) is none)
  if found is some(used) {
    expect cancels(sums, List.filled_by(sums.size, at => used.get(at) else Integer.from_int(0)))
    expect gain_of(used, factors) > 0 and used.all((_, weight) => weight.sign() == 1)
  }
}

fn gain_of(found: Map<Int, Integer>, factors: [[Factor; 3]]) -> Int {
  found.entry_list()
    .sum(used => factors[used.key][2] * (used.value.to_int() else panic("it's small")))
}
