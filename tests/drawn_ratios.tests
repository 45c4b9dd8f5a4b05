// Tries drawn ratios on real figures, which are worked out without the package. The figures may be
// zero, far apart, equal, or so nearly equal that their difference is negligible.

import big { Integer }
import random { Rng }
import rough { Assessment, Facts, Signs }
import ./figures { Claim, claims_of, exact_value, far, tiny, true_claim, value_of }
import ./fractions { Fraction, allows, exceeds, is_equal, sign_of, whole }
import ./helpers { assess, given, refusal, signs_of, state }

const names: List<Text> = ["a", "b", "c", "d"]

fn pick(edit rng: Rng, words: [Text]) -> Text { words[rng.below(words.size)] }

fn drawn_values(edit rng: Rng) -> List<Fraction> {
  var values = List<Fraction>()
  for _ in names {
    order =
      [tiny, whole(1), whole(1), whole(1).over(tiny) else panic("it isn't zero")][rng.below(4)]
    nudge = [whole(0), whole(0), tiny, tiny.times(tiny)][rng.below(4)]
    count = [1, 1, 1, 1, 2, 3, -1, -1, -2, 0][rng.below(10)]
    values.push(whole(count).times(order).times(whole(1).plus(nudge)))
  }

  values
}

fn drawn_formula(edit rng: Rng, depth: Int) -> Text {
  if depth <= 0 {
    simple = pick(edit rng, ["a", "b", "c", "d", "1", "2", "0.5", "a*b"])
    if rng.below(2) == 0 { return "({simple})" }

    return "({simple} {pick(edit rng, ["+", "+", "-"])} {pick(edit rng, names)})"
  }

  left = drawn_formula(edit rng, depth - 1)
  right = drawn_formula(edit rng, depth - 1 - rng.below(2))
  "({left} {pick(edit rng, ["+", "-", "*", "/", "/", "/"])} {right})"
}

const sides: List<Text> = [
  "a", "b", "c", "d", "a", "b", "c", "d", "1", "1", "0.5", "a*b", "c + d", "a/b", "c/d", "1/c",
  "b/(a + b)", "(a + 2*c)/d",
]

// The declared signs and the claims are all true of the values.
data Drawn { values: List<Fraction>, signs: List<Signs>, claims: List<Claim>, facts: Facts }

fn drawn_facts(edit rng: Rng) -> Drawn {
  var drawn = Drawn { values: drawn_values(edit rng), signs: [], claims: [], facts: Facts.new() }
  for at, value in copy drawn.values {
    loose = Signs.all[rng.below(Signs.all.size)]
    signs = if allows(loose, value) { loose } else { sign_of(value) }
    _ = drawn.facts.declare(names[at], signs)
    drawn.signs.push(signs)
  }

  for _ in 0..rng.below(9) {
    stated = true_claim(pick(edit rng, sides), pick(edit rng, sides), drawn.values) else continue
    state(edit drawn.facts, stated.line()) catch :may_divide_by_zero(_) { continue }
    drawn.claims.push(stated)
  }

  drawn
}

// Returns none if it's refused, which it may only be if it truly divides by zero.
fn Drawn.answer(self, formula: Str) -> Assessment? {
  assess(@facts, formula) catch :divides_by_zero(_) {
    expect value_of(formula, @values) is none
    return none
  }
}

test "a ratio is given its true sign, and none if it divides by zero" (seed: u64) {
  var rng = random.new(seed)
  drawn = drawn_facts(edit rng)
  expect_true_answer(drawn, drawn_formula(edit rng, 1 + rng.below(2)))
}

test "a power is given its true sign, and none if it or its base divides by zero" (seed: u64) {
  var rng = random.new(seed)
  drawn = drawn_facts(edit rng)
  power = "{drawn_formula(edit rng, rng.below(2))}^{rng.below(5) - 2}"
  before = pick(edit rng, ["", "-", "a*", "b/", "c + ", "1 - "])
  expect_true_answer(drawn, "{before}{power}")
}

fn expect_true_answer(drawn: Drawn, formula: Str) {
  found = drawn.answer(formula) else return
  expect found.questions.is_empty() == found.signs.is_definite()

  value = value_of(formula, drawn.values) else {
    expect found.signs == :unknown and not found.doubtful_divisors.is_empty()
    return
  }

  expect allows(found.signs, value)
  expect is_equal(exact_value("{rough.parse(formula)}", drawn.values), value)

  var total = exact_value("{found.kept}", drawn.values)
  for aside in found.set_aside {
    total = total.plus(exact_value("{aside.term}", drawn.values))
  }

  expect is_equal(total, value)
  expect drawn.facts.assess(found.kept).signs.intersection(found.signs) is not none
}

test "answering the questions truly leads to a ratio's sign, or to its refusal" (seed: u64) {
  var rng = random.new(seed), drawn = drawn_facts(edit rng)
  formula = drawn_formula(edit rng, 1 + rng.below(2))

  // Each round settles one of the four quantities' signs, a level of divisors, or else the sizes.
  for _ in 0..9 {
    found = drawn.answer(formula) else return
    if found.signs.is_definite() {
      expect allows(found.signs, exact_value(formula, drawn.values))
      return
    }

    for question in found.questions {
      match question {
        :sign(name) => drawn.facts.narrow(name, sign_of(drawn.values[name[0] - 'a']))
        :sizes(pair) => {
          answer = true_claim("{pair.first}", "{pair.second}", drawn.values)
          state(edit drawn.facts, (answer else panic("there's no divisor")).line())
        }
      }
    }
  }

  panic("the questions never end")
}

test "a rough form is off by a negligible part of itself, wherever what it lists is true" (
  seed: u64,
) {
  var rng = random.new(seed)
  drawn = drawn_facts(edit rng)
  for _ in 0..4 {
    formula = "{drawn_formula(edit rng, rng.below(2))}/{drawn_formula(edit rng, rng.below(2))}"
    found = drawn.answer(formula)?.rough_form else continue
    needed =
      drawn.claims.filter(stated => stated.relation is not :dwarfs) + claims_of(found.because)

    // One value at a time is drawn again, so the negligibilities that aren't listed may fail.
    var values = copy drawn.values
    for _ in 0..30 {
      if value_of(formula, values) is some(value) {
        form = exact_value("{found.form}", values)
        error = form.minus(value).size()
        expect error.top.is_zero() or exceeds(form.size(), error, Integer.from_int(1_000_000))
      }

      var moved = copy values
      at = rng.below(names.size)
      moved[at] = drawn_values(edit rng)[0]
      if allows(drawn.signs[at], moved[at]) and needed.all(stated => stated.is_met(moved, far)) {
        values = moved
      }
    }
  }
}

test "what follows from the signs of two ratios is known of what's made from them" (seed: u64) {
  var rng = random.new(seed)
  drawn = drawn_facts(edit rng)
  var formulas = List<Text>(), signs = List<Signs>()
  for _ in 0..2 {
    formulas.push("({drawn_formula(edit rng, rng.below(2))}/{drawn_formula(edit rng, 0)})")
    signs.push((drawn.answer(formulas.last() else panic("it's there")) else return).signs)
  }

  if not signs.all(own => own.is_definite()) { return }

  expected = [
    ("+", signs[0].plus(signs[1])),
    ("-", signs[0].plus(signs[1].negated())),
    ("*", signs[0].times(signs[1])),
    ("/", signs[0].times(signs[1])),
  ]
  for (symbol, follows) in expected {
    if follows.is_definite() and (symbol != "/" or signs[1] is not :zero) {
      expect signs_of(drawn.facts, formulas.join(symbol)) == follows
    }
  }
}

test "a comparison of ratios counts as the one made by multiplying by their bottoms" (seed: u64) {
  var rng = random.new(seed), as_ratios = given(""), multiplied = given("")
  var compared = List<Text>(), is_chained = false
  (tops, bottoms) = (["a", "b", "c", "(a + c)", "1"], ["1", "5", "d", "e", "(d + e)"])
  for _ in 0..4 {
    (top, bottom) = (tops[rng.below(5)], bottoms[rng.below(5)])
    (other_top, other_bottom) = (tops[rng.below(5)], bottoms[rng.below(5)])
    symbol = pick(edit rng, [">", ">", "<<", "="])
    (first, second) = ("{top}/{bottom}", "{other_top}/{other_bottom}")
    ratios = "{first} {symbol} {second}"
    products = "{top}*{other_bottom} {symbol} {other_top}*{bottom}"

    // Ratios that meet end to end may say more than their products do, but never less.
    if compared.has(first) or compared.has(second) { is_chained = true }
    is_accepted = refusal(as_ratios, ratios) == "accepted"
    is_expected = refusal(multiplied, products) == "accepted"
    expect is_accepted == is_expected or (is_chained and is_expected)
    if not is_accepted { continue }

    state(edit as_ratios, ratios)
    state(edit multiplied, products)
    compared.extend([first, second])
    formula = "{top}*{other_bottom} - {1 + rng.below(3)}*{tops[rng.below(5)]}*{bottom}"
    (found, expected) = (assess(as_ratios, formula), assess(multiplied, formula))
    if is_chained {
      expect found.signs.intersection(expected.signs) == found.signs
    } else {
      expect found.signs == expected.signs and found.margin == expected.margin
    }
  }
}

test "a power of a short sum gets the same signs as it does written out" (seed: u64) {
  var rng = random.new(seed)
  drawn = drawn_facts(edit rng)
  (other, base) = (drawn_formula(edit rng, 0), drawn_formula(edit rng, 0))
  exponent = [-3, -2, -1, 1, 2, 3][rng.below(6)]
  written_out =
    List.filled(exponent.abs(), if exponent < 0 { "(1/{base})" } else { base }).join("*")
  before = "{other}{pick(edit rng, ["*", "*", " + ", " - "])}"
  expect drawn.answer("{before}{base}^{exponent}")?.signs
    == drawn.answer("{before}{written_out}")?.signs
}

test "a power of a ratio gets the same report as it does written out" (seed: u64) {
  var rng = random.new(seed)
  drawn = drawn_facts(edit rng)
  base = "({drawn_formula(edit rng, 0)}{pick(edit rng, ["/", "/", " + 1/"])}{drawn_formula(edit rng, 0)})"
  exponent = [-3, -2, 2, 3, 4][rng.below(5)]
  written_out =
    List.filled(exponent.abs(), if exponent < 0 { "(1/{base})" } else { base }).join("*")
  expect drawn.answer("{base}^{exponent}").map(found => "{found}")
    == drawn.answer(written_out).map(found => "{found}")
}
