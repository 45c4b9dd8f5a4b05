import random
import ./helpers { premises_of, sum_of }
import ./signs { Signs }

fn shown(lines: [Str], goal: Str, signs: Signs = :positive) -> Str {
  premises = premises_of(lines, signs)
  var search = Search(premises, premises.positions())
  argument = search.argue(sum_of(goal)) else return "?"
  if argument.is_strict { "> 0" } else { ">= 0" }
}

test "a term's size isn't spent twice" {
  expect shown(["a > b", "a > c"], "a - b - c") == "?"
  expect shown(["a > b", "a > c"], "2*a - b - c") == "> 0"
  expect shown(["a > c", "a > d", "b > c"], "a + b - c - d") == "> 0"
}

test "a term outweighs any number of those that it dwarfs, if it isn't needed elsewhere" {
  expect shown(["b << a", "c << a"], "a - 1000*b - c") == "> 0"
  expect shown(["a > b", "c << a"], "a - b - c") == "?"
  expect shown(["a > b", "c << a"], "1001*a - 1000*b - c") == "> 0"
  expect shown(["1000*a > b", "c << b"], "a - 1000*c") == "> 0"
}

test "a comparison of sums is chained and multiplied" {
  expect shown(["a > b", "b > c+d", "d > e"], "a - c - e") == "> 0"
  expect shown(["a+b > c"], "a*e + b*e - c*e + f") == "> 0"
}

test "zero is ruled out only where something rules it out" {
  expect shown(["a = b"], "a - b") == ">= 0"
  expect shown(["a > b"], "a*c - b*c", :nonnegative) == ">= 0"
  expect shown(["a > b", "c > d"], "a*c - b*c", :nonnegative) == "> 0"
  expect shown(["a+b > c"], "a + b", :nonnegative) == "> 0"
  expect shown([], "-a", :zero) == ">= 0"
}

test "a term on both sides of a negligibility is weighed at the factor that's used" {
  expect shown(["a+c << b+2*c"], "b - a") == "> 0"
  expect shown(["a+c << b+c", "c > d"], "b - 1000*d") == "> 0"
  expect shown(["a << b+1000*a"], "b - a") == "> 0"
}

fn drawn_sum(edit rng: random.Rng, between: Str) -> Text {
  terms = ["1", "3", "a", "b", "c", "2*a", "a*b", "b*c", "a*a", "10*c*c"]
  List.filled_by(1 + rng.below(2), _ => terms[rng.below(terms.size)]).join(between)
}

// The claims needn't be possible, since the search for a circle goes by counterexamples too.
test "a counterexample hides no argument" (seed: u64) {
  var rng = random.new(seed)
  lines = List.filled_by(rng.below(5), _ => {
    "{drawn_sum(edit rng, "+")} {[">", ">", "<<", "="][rng.below(4)]} {drawn_sum(edit rng, "+")}"
  })

  signs = [Signs.positive, :positive, :unknown, :zero][rng.below(4)]
  premises = premises_of(lines.map(line => line[..]), signs)
  var search = Search(premises, premises.positions())
  for _ in 0..5 {
    goal = sum_of("{drawn_sum(edit rng, "+")} - {drawn_sum(edit rng, "-")}")
    factor = search.ample_factor(goal)
    is_strict = rng.below(2) == 0
    if not counterexample.refutes(search.survey, goal, factor, is_strict) { continue }

    multiples = search.gatherer.multiples(search.survey, goal)
    reasons = search.gatherer.reasons(search.survey, goal, multiples, factor)
    takes_root = reasons.any(reason => reason.takes_root())
    found = mixing.mix(search.survey, goal, reasons, factor)
    expect takes_root or found is none or (is_strict and found?.is_strict == false)
    expect not takes_root or search.survey.has_products()
  }
}

test "an argument that takes a root is found, however many comparisons there are" {
  roots = List.filled_by(12, n => "x{n}*x{n} > x{n + 1}") + ["1 << x12"]
  others = List.filled_by(40, n => "2*y{n} > y{n + 1}")
  premises = premises_of((roots + others).map(line => line[..]))
  var search = Search(premises, premises.positions())
  expect search.add_up(sum_of("x0 - 3")) is not none
}
