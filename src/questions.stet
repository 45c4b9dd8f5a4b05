// Says what's left to find out about a sum whose sign is open.

import ./dwarfed
import ./expr { Expr }
import ./product { Product }
import ./search { Search }
import ./sum { Sum, Term }

// Two sizes whose order isn't known. Either may be passed to `larger`, `negligible` or `same_size`.
pub data Pair { first: Expr, second: Expr }

pub type Question =
  | sign(Text)   // What's this quantity's sign? Answer with `narrow`.
  | sizes(Pair)  // Which is larger? The first pushes the result, or a factor of it, up.

pub Pair is Shown {
  fn text(self) -> Text { "{@first} against {@second}" }
}

pub Question is Shown {
  fn text(self) -> Text {
    match self {
      :sign(name) => "What is the sign of {name}?"
      :sizes(pair) => "Which is larger in size, {pair.first} or {pair.second}?"
    }
  }
}

internal data Open { pairs: List<Pair> = [], questions: List<Question> = [] }

// Adds what's open about a sum whose sign isn't definite. There's always at least one question.
internal fn Open.add(edit self, edit search: Search, sum: Sum) {
  (kept, _) = dwarfed.split(edit search, sum)
  for pair in unordered_pairs(edit search, kept) { @pairs.push_unique(pair) }
  for question in questions(search, sum, kept) { @questions.push_unique(question) }
}

fn questions(search: Search, sum: Sum, kept: Sum) -> List<Question> {
  // Terms can't be weighed against each other until it's known which way each one pushes.
  for terms in [kept, sum] {
    undirected = terms.ordered_terms().flat_map(term => two_way_factors(search, term.key))
    if not undirected.is_empty() { return undirected.map(name => :sign(name)) }
  }

  var up = Sum.zero(), down = Sum.zero(), may_be_zero = List<Text>()
  for term in sum.ordered_terms() {
    signs = search.premises.quantities.term_signs(term.key, term.value)
    if signs is :zero { continue }

    edit side = if signs.may_be_positive { up } else { down }
    side.add_term(term.key, term.value.abs())
    may_be_zero.extend(term.key.names.filter(name => not search.is_nonzero(name)))
  }

  // If nothing pushes the other way, all that's open is whether anything pushes at all.
  if up.is_zero() or down.is_zero() { return may_be_zero.map(name => :sign(name)) }

  [:sizes(Pair { first: expr.of(up), second: expr.of(down) })]
}

// Returns the quantities that leave a product's direction open. Those that are squared don't.
fn two_way_factors(search: Search, product: Product) -> List<Text> {
  quantities = search.premises.quantities
  if not quantities.product_signs(product).is_two_way() { return [] }

  product.names.filter(
    name => quantities.signs(name).is_two_way()
      and product.names.count(other => other == name) % 2 == 1
  )
}

// Returns each two terms that may push opposite ways, and that the facts don't put in order.
fn unordered_pairs(edit search: Search, sum: Sum) -> List<Pair> {
  terms = sum.ordered_terms()
  signs = terms.map(term => search.premises.quantities.term_signs(term.key, term.value))
  var pairs = List<Pair>()
  for i, up in terms {
    for j, down in terms {
      is_repeat = j <= i and signs[i].is_two_way() and signs[j].is_two_way()
      if is_repeat or not signs[i].may_be_positive or not signs[j].may_be_negative { continue }

      if unordered_pair(edit search, up, down) is some(pair) { pairs.push(pair) }
    }
  }

  pairs
}

// Returns two terms' sizes without their common factors, unless it's known which is the larger.
fn unordered_pair(edit search: Search, up: Term, down: Term) -> Pair? {
  (up_count, down_count) = (up.value.abs(), down.value.abs())
  if is_ordered(edit search, Sum.of(up.key, up_count).minus(Sum.of(down.key, down_count))) {
    return none
  }

  (up_rest, down_rest) = up.key.without_common(down.key)
  (first, second) = (Sum.of(up_rest, up_count), Sum.of(down_rest, down_count))
  if up_rest != up.key and is_ordered(edit search, first.minus(second)) { return none }

  Pair { first: expr.of(first), second: expr.of(second) }
}

fn is_ordered(edit search: Search, difference: Sum) -> Bool {
  search.argue(difference) is not none or search.argue(difference.negated()) is not none
}
