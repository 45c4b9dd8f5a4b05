// Tries the answers on real figures, fractions among them, which are worked out without the
// package.

import big { Integer }
import rough { Expr, Facts, Signs }
import ./figures { Claim, claims_of, exact_value, far, scale, tiny, true_claim }
import ./fractions { Fraction, allows, exceeds, sign_of, whole }
import ./helpers { assess, declare_all, given, refusal, state }

type Halves = Int where -4 <= it <= 4
type Order = Int where -1 <= it <= 1

// A figure is a number of halves, times a power of the scale.
data Figure { halves: Halves, order: Order, declared: Signs }

fn Figure.sign(self) -> Signs { sign_of(@value()) }

fn Figure.value(self) -> Fraction {
  Fraction { top: scale.pow(@order + 1).mul_int(@halves), bottom: scale.mul_int(2) }
}

fn values_of(figures: [Figure]) -> List<Fraction> { figures.map(figure => figure.value()) }

const sides: List<Text> = [
  "a", "b", "c", "d", "a", "b", "c", "d", "1", "2*a", "a*b", "c*d", "a*c", "b*b", "a + b", "c + d",
  "b + 3*c", "a*d + 1",
]

// Declares the figures' signs, and how some sides truly compare, so nothing may be refused.
fn true_facts(figures: [Figure], pairs: [(u8, u8)]) -> Facts {
  var facts = Facts.new()
  for at, figure in figures {
    _ = facts.declare(
      sides[at],
      if allows(figure.declared, figure.value()) { figure.declared } else { figure.sign() },
    )
  }

  for (first, second) in pairs {
    declare_truth(edit facts, sides[first % sides.size], sides[second % sides.size], figures)
  }

  facts
}

fn truth_of(first: Str, second: Str, figures: [Figure]) -> Claim {
  true_claim(first, second, values_of(figures)) else panic("there's no divisor")
}

fn declare_truth(edit facts: Facts, first: Str, second: Str, figures: [Figure]) {
  state(edit facts, truth_of(first, second, figures).line())
}

type Quantity = Int where 0 <= it <= 3
type Small = Int where -3 <= it <= 3

// Steps for a calculator with a stack.
type Key =
  | quantity(Quantity)
  | difference(Quantity, Quantity)
  | number(Small)
  | again
  | plus
  | minus
  | times

// Builds an expression, and works out its figure alongside.
fn calculate(keys: [Key], figures: [Figure]) -> (Expr, Fraction) {
  var stack = List<(Expr, Fraction)>()
  for key in keys {
    match key {
      :quantity(at) => stack.push((rough.parse(sides[at]), figures[at].value()))
      :difference(x, y) => stack.push(
        (rough.parse("{sides[x]} - {sides[y]}"), figures[x].value().minus(figures[y].value()))
      )
      :number(n) => stack.push((rough.number(n), whole(n)))
      :again => if stack.last() is some(top) { stack.push(top) }
      :plus | :minus | :times => if stack.size >= 2 {
        (y, y_value) = stack.remove(stack.size - 1)
        (x, x_value) = stack.remove(stack.size - 1)
        stack.push(match key {
          :plus => (x.plus(y), x_value.plus(y_value))
          :minus => (x.minus(y), x_value.minus(y_value))
          else => (x.times(y), x_value.times(y_value))
        })
      }
    }
  }

  var sum = rough.number(0), value = whole(0)
  for (part, part_value) in stack {
    sum = sum.plus(part)
    value = value.plus(part_value)
  }

  (sum, value)
}

test "true facts are accepted, and the true sign is never ruled out" (
  figures: [Figure; 4],
  pairs: [(u8, u8); 6],
  keys: [Key; 7],
) {
  facts = true_facts(figures, pairs)
  for count in 1..=keys.size {
    (expression, value) = calculate(keys[..count], figures)
    found = facts.assess(expression)
    expect allows(found.signs, value)
    expect found.margin.compare(far) <= 0
  }
}

test "what's set aside is truly dwarfed by what's kept, and nothing is lost" (
  figures: [Figure; 4],
  pairs: [(u8, u8); 6],
  keys: [Key; 5],
) {
  (expression, _) = calculate(keys, figures)
  found = true_facts(figures, pairs).assess(expression)
  var rest = expression.minus(found.kept)
  for aside in found.set_aside {
    size = size_of_terms(aside.term, figures)
    expect size.top.is_zero()
      or exceeds(size_of_terms(found.kept, figures), size, Integer.from_int(1_000_000))
    rest = rest.minus(aside.term)
  }

  expect rest.is_zero()
}

test "terms that are known to cancel set nothing aside, however large they are" (
  figures: [Figure; 4],
  pairs: [(u8, u8); 3],
  keys: [Key; 4],
  kind: u8,
) {
  kinds = [
    ("up = out", "up - out"),
    ("up = down", "up + down"),
    ("2*up = 3*out", "6*out - 4*up"),
    ("up = out + down", "up - out + down"),
    ("up = out; out = down", "up*down + out*out"),
    ("up*up*up = 8*out*out*out", "up - 2*out"),
    ("up = out", "swing*up - swing*out"),
  ]

  (claims, canceling) = kinds[kind % kinds.size]
  var facts = true_facts(figures, pairs)
  declare_all(edit facts, "up out", :positive)
  declare_all(edit facts, "down", :negative)
  declare_all(edit facts, "swing", :nonzero)
  state(edit facts, claims)

  (expression, _) = calculate(keys, figures)
  if expression.is_zero() { return }

  for term in terms_of(expression) {
    state(edit facts, "{term} << {terms_of(rough.parse(canceling))[0]}")
  }

  alone = facts.assess(expression).set_aside.map(aside => "{aside.term}")
  beside = facts.assess(expression.plus(rough.parse(canceling))).set_aside
  expect beside.map(aside => "{aside.term}") == alone
}

test "answering the questions truly leads to the true sign" (
  figures: [Figure; 4],
  pairs: [(u8, u8); 3],
  keys: [Key; 7],
) {
  var facts = true_facts(figures, pairs)
  (expression, value) = calculate(keys, figures)

  // Each round settles one of the four quantities' signs, or else the sizes.
  for _ in 0..6 {
    found = facts.assess(expression)
    expect allows(found.signs, value)
    expect found.questions.is_empty() == found.signs.is_definite()
    for question in found.questions {
      match question {
        :sign(name) => facts.narrow(name, figures[name[0] - 'a'].sign())
        :sizes(pair) => declare_truth(edit facts, "{pair.first}", "{pair.second}", figures)
      }
    }
  }

  expect facts.assess(expression).signs.is_definite()
}

// Works out a side's size as a reader would, who drops a sign only where there are bars.
fn size_as_printed(side: Str, figures: [Figure]) -> Fraction {
  var total = whole(0)
  for term in side.split('+') {
    value = exact_value(term.replace("|", ""), values_of(figures))
    total = total.plus(if term.has('|') { value.size() } else { value })
  }

  total.size()
}

// Returns the sign of the first side's size less the second's, given words such as "a or b".
fn order_as_printed(words: Str, between: Str, figures: [Figure]) -> Int {
  (first, some(second)) = words.cut_text(between) else panic("there are two sides")
  size_as_printed(first, figures).minus(size_as_printed(second, figures)).top.sign()
}

test "a true answer to a question as it's printed leads to the true sign, and prints as true" (
  figures: [Figure; 4],
  counts: [Small; 6],
) {
  var facts = true_facts(figures.map(figure => Figure { ..figure, declared: figure.sign() }), [])
  terms = ["a", "b", "c", "d", "a*b", "1"]
  formula = List.filled_by(terms.size, at => "{counts[at]}*{terms[at]}").join(" + ")
  [question] = assess(facts, formula).questions else return
  :sizes(pair) = question else panic("the signs are known")

  asked = "{question}".trim_prefix("Which is larger in size, ").trim_suffix("?")
  order = order_as_printed(asked, " or ", figures)
  expect order_as_printed("{pair}", " against ", figures) == order

  (large, small) = if order > 0 { (pair.first, pair.second) } else { (pair.second, pair.first) }
  if order == 0 { facts.same_size(large, small) } else { facts.larger(large, than: small) }
  found = assess(facts, formula).signs
  expect found.is_definite()
  expect allows(found, exact_value(formula, values_of(figures)))

  // The refusal of the opposite answer ends with the true one.
  said = refusal(facts, "{small} > {large}").split(';').last() else panic("there's a circle")
  between = if order == 0 { " is the same size as " } else { " is larger than " }
  expect order_as_printed(said, between, figures) == order.abs()
}

// Returns an expression's terms without their signs.
fn terms_of(expression: Expr) -> List<Text> {
  "{expression}".trim_prefix("-").replace("-", "+").split('+').map(term => "{term}")
}

fn size_of_terms(expression: Expr, figures: [Figure]) -> Fraction {
  exact_value(terms_of(expression).join("+"), figures.map(figure => figure.value().size()))
}

// Grows or shrinks one value for as long as the claims are met, to within a part in 2^20.
fn push(edit values: List<Fraction>, at: Size, grows: Bool, claims: [Claim], margin: Integer) {
  one = Integer.from_int(1)
  coarse = [256, 128, 64, 32, 16, 8, 4, 2, 1].map(bits => (one.shl(bits), one))
  fine = List.filled_by(20, n => (one.shl(n + 1).add(one), one.shl(n + 1)))
  for (more, less) in coarse + fine {
    var moved = copy values
    step = if grows {
      Fraction { top: more, bottom: less }
    } else {
      Fraction { top: less, bottom: more }
    }

    moved[at] = values[at].times(step)
    if claims.all(stated => stated.is_met(moved, margin)) { values = moved }
  }
}

// Starts from values that meet the claims, and moves each in turn to both ends of the room it has.
fn keeps_its_sign(
  formula: Str,
  signs: Signs,
  start: [Fraction],
  claims: [Claim],
  margin: Integer,
) -> Bool {
  expect claims.all(stated => stated.is_met(start, margin))

  for grows in [true, false] {
    var together = copy start
    for at in 0..start.size {
      var alone = copy start
      push(edit alone, at, grows, claims, margin)

      // Moving the values toward each other uses up several margins at once.
      is_small = exceeds(whole(1), start[at].size(), Integer.from_int(1000))
      push(edit together, at, grows == is_small, claims, margin)
      if not [alone, together].all(values => allows(signs, exact_value(formula, values))) {
        return false
      }
    }
  }

  true
}

test "a tiny fraction may come right up to the margin" {
  (claims, formula) = each(
    ("a << 1", "1 + -3*a"),
    ("a << 1", "a + -7*a*a"),
    ("a << 1; b << 1", "1 + -2*a + -3*b"),
    ("a*a << 1", "1 + -3*a"),
    ("a + b << 1", "1 + -5*a"),
    ("a << c; b << d", "c + -4*a"),
  )

  found = given(claims).assess(rough.parse(formula))
  third = Fraction { ..whole(1), bottom: Integer.from_int(3) }
  start = [tiny, tiny, third, third]
  expect found.signs == :positive
  listed = claims_of(found.relies_on)
  expect keeps_its_sign(formula, :positive, start, listed, found.margin)

  // These margins and lists are the least that would do, so the values have to expose smaller ones.
  expect not keeps_its_sign(formula, :positive, start, listed, found.margin.add_int(-1))
  expect not keeps_its_sign(formula, :positive, start, listed[1..], found.margin)
}

type Count = Int where 1 <= it <= 9

test "the sign holds where only the listed negligibilities are met, by just the margin" (
  figures: [Figure; 4],
  pairs: [(u8, u8); 4],
  counts: [Count; 2],
) {
  facts = true_facts(figures, pairs)
  claims = pairs.map(((first, second)) => {
    truth_of(sides[first % sides.size], sides[second % sides.size], figures)
  })

  exact = claims.filter(stated => stated.relation is not :dwarfs)
  for at, stated in claims {
    if stated.relation is not :dwarfs { continue }

    // The large side is set against multiples of its own small side, and of another claim's.
    var formula = copy stated.large
    for offset, count in counts {
      for term in claims[(at + offset) % claims.size].small.split('+') {
        formula.add(" + -{count}*{term}")
      }

      found = facts.assess(rough.parse(formula))
      needed = exact + claims_of(found.relies_on)
      expect keeps_its_sign(formula, found.signs, values_of(figures), needed, found.margin)
    }
  }
}
