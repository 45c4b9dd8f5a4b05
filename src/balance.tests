import ./formula

fn sums_of(formulas: [Str]) -> List<Sum> { formulas.map(text => formula.parse(text).sum) }

fn small_weights(formulas: [Str], wanted: [Int]) -> List<Int?>? {
  weights(sums_of(formulas), wanted).map(found => found.map(weight => weight.to_int()))
}

expect small_weights(["a - b", "b - c", "c - a"], [2]) == [1, 1, 1]
expect small_weights(["a - b", "b - c", "a - c"], [2]) is none
expect small_weights(["2*a - 3*b", "b", "-3*a"], [2]) == [3, 9, 2]
expect small_weights(["a", "-a", "b"], [2]) is none
expect small_weights(["a", "0"], [0, 1]) == [0, 1]
expect small_weights(["a", "-a"], []) is none

type Factor = Int where -2 <= it <= 2

fn cancels(sums: [Sum], found: [Integer]) -> Bool {
  var total = Sum.zero()
  for at, sum in sums { total = total.plus(sum.times_term(Product.one(), found[at])) }
  total.is_zero()
}

// By Farkas's lemma, there are no weights exactly when some values make the first sum positive and
// no other negative. With factors this small, such values can be found within 16 of zero.
fn has_values_against(factors: [[Factor; 3]]) -> Bool {
  for a in -16..=16 {
    for b in -16..=16 {
      for c in -16..=16 {
        if factors[0][0] * a + factors[0][1] * b + factors[0][2] * c <= 0 { continue }
        if factors.all(f => f[0] * a + f[1] * b + f[2] * c >= 0) { return true }
      }
    }
  }

  false
}

test "weights are found whenever there are any" (first: [Factor; 3], others: List<[Factor; 3]>) {
  factors = [first] + others
  sums = factors.map(f => formula.parse("{f[0]}*a + {f[1]}*b + {f[2]}*c").sum)
  if weights(sums, [0]) is some(found) {
    expect cancels(sums, found) and found[0].sign() == 1
    expect not found.any(weight => weight.negative)
  } else {
    expect has_values_against(factors)
  }
}
