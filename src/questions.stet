// Says what's left to find out about a sum whose sign is open.

import ./dwarfed
import ./expr { Expr }
import ./inquiry
import ./polynomial { Polynomial }
import ./refusal { Refusal }
import ./search { Search }
import ./sum { Sum, Term }
import ./verdict

// Two sizes whose order isn't known. Either may be passed to `larger`, `negligible` or `same_size`.
pub data Pair { first: Expr, second: Expr }

pub type Question =
  | sign(Text)   // What's this quantity's sign? Answer with `narrow`.
  | sizes(Pair)  // Which is larger? The first pushes the result, or a factor of it, up.

pub Pair is Shown {
  fn text(self) -> Text {
    "{@first.fraction.side_text()} against {@second.fraction.side_text()}"
  }
}

pub Question is Shown {
  fn text(self) -> Text {
    match self {
      :sign(name) => "What is the sign of {name}?"
      :sizes(pair) => "Which is larger in size, {pair.first.fraction.side_text()} or {pair.second.fraction.side_text()}?"
    }
  }
}

internal data Open { pairs: List<Pair> = [], questions: List<Question> = [] }

// Adds what's open about a sum whose sign isn't definite. There's always at least one question.
fn Open.add(edit self, edit search: Search, sum: Sum) {
  (kept, _) = dwarfed.split(edit search, sum, :unknown) else (copy sum, [])
  for pair in unordered_pairs(edit search, kept) { @pairs.push_unique(pair) }
  for question in questions(edit search, sum, kept) { @questions.push_unique(question) }
}

// Adds what's open about a top or a bottom whose sign isn't definite.
internal fn Open.add_factors(edit self, edit search: Search, polynomial: Polynomial) fails Refusal {
  for sum in inquiry.open_sums(edit search, polynomial) { @add(edit search, sum) }
}

// Adds what would show whether a divisor is zero. That's only about the factors that may be.
internal fn Open.add_divisor(edit self, edit search: Search, divisor: Polynomial) fails Refusal {
  var doubtful = List<Sum>()
  for sum in divisor.factors() {
    if verdict.of(search.premises, Polynomial { sum }).signs.may_be_zero { doubtful.push(sum) }
  }

  if doubtful.is_empty() { doubtful.push(divisor.sum) }
  for sum in doubtful { @add(edit search, sum) }
}

fn questions(edit search: Search, sum: Sum, kept: Sum) -> List<Question> {
  // Terms can't be weighed against each other until it's known which way each one pushes.
  of_kept = direction_questions(search, kept)
  if not of_kept.is_empty() { return of_kept }

  // A dwarfed term's sign only matters if the kept terms nearly cancel, so ask about them first.
  of_dwarfed = direction_questions(search, sum)
  if not of_dwarfed.is_empty() {
    pair = opposed_sides(search, kept) else return of_dwarfed
    if is_ordered(
      edit search,
      (copy pair.first.fraction.top.sum).minus(pair.second.fraction.top.sum),
    ) {
      return of_dwarfed
    }

    return [Question.sizes(pair)] + of_dwarfed
  }

  if opposed_sides(search, sum) is some(pair) { return [:sizes(pair)] }

  // Nothing pushes the other way, so all that's open is whether anything pushes at all.
  sum.ordered_terms()
    .filter(term => search.premises.quantities.product_signs(term.key) is not :zero)
    .flat_map(term => term.key.names.filter(name => not search.survey.is_nonzero(name)))
    .map(name => :sign(name))
}

// Returns the sizes of all that pushes a sum up, and of all that pushes it down, if there are both.
fn opposed_sides(search: Search, sum: Sum) -> Pair? {
  var up = Sum.zero(), down = Sum.zero()
  for product, count in sum.terms {
    signs = search.premises.quantities.term_signs(product, count)
    if signs.may_be_positive { up.add_term(product, count.abs()) }
    if signs.may_be_negative { down.add_term(product, count.abs()) }
  }

  if up.is_zero() or down.is_zero() {
    none
  } else {
    Pair { first: expr.of(up), second: expr.of(down) }
  }
}

fn direction_questions(search: Search, sum: Sum) -> List<Question> {
  sum.ordered_terms()
    .flat_map(term => search.premises.quantities.two_way_factors(term.key))
    .map(name => :sign(name))
}

// Returns each two terms that may push opposite ways, and that the facts don't put in order.
fn unordered_pairs(edit search: Search, sum: Sum) -> List<Pair> {
  terms = sum.ordered_terms()
  signs = terms.map(term => search.premises.quantities.term_signs(term.key, term.value))
  var pairs = List<Pair>()
  for i, up in terms {
    for j, down in terms {
      is_repeat = j <= i and signs[i].is_two_way() and signs[j].is_two_way()
      if is_repeat or not signs[i].may_be_positive or not signs[j].may_be_negative { continue }

      if unordered_pair(edit search, up, down) is some(pair) { pairs.push(pair) }
    }
  }

  pairs
}

// Returns two terms' sizes without their common factors, unless it's known which is the larger.
fn unordered_pair(edit search: Search, up: Term, down: Term) -> Pair? {
  (up_count, down_count) = (up.value.abs(), down.value.abs())
  if is_ordered(edit search, Sum.of(up.key, up_count).minus(Sum.of(down.key, down_count))) {
    return none
  }

  (up_rest, down_rest) = up.key.without_common(down.key)
  (first, second) = (Sum.of(up_rest, up_count), Sum.of(down_rest, down_count))
  if up_rest != up.key and is_ordered(edit search, first.minus(second)) { return none }

  Pair { first: expr.of(first), second: expr.of(second) }
}

fn is_ordered(edit search: Search, difference: Sum) -> Bool {
  search.argue(difference) is not none or search.argue(difference.negated()) is not none
}
