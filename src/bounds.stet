// Multiplies comparisons together with their numbers, where plain compounds leave the numbers out.
//
// It looks for a circle, in which all the quantities divide out and what's left is false. Only the
// quantities' exponents have to cancel, so the numbers just decide which way the solver goes.

import big { Integer }
import ./balance
import ./compounds { Compound, Numbers, Component, log_ratio }
import ./comparison { Relation }
import ./grounds { Grounds, Nonzero }
import ./premises { Premises }
import ./long_number { LongNumber }
import ./sum { Term }
import ./tangle

// The comparison at a position, whose large side is one term, with one term from its small side.
data Edge { at: Size, large: Term, relation: Relation, small: Term }

// Returns the positions of comparisons that multiply into a circle, if any do.
internal fn circle(premises: Premises) -> List<Size>? {
  usable = premises.positions()
    .filter(at => premises.nonzero_large_side(premises.comparisons[at]) is not none)
  edges = edges_of(premises, usable)
  exponents = try exponents_of_circle(edges)
  exponents.keys().sorted().map(at => edges[at].at)
}

// Returns a compound from `large` down to `small`, and a strict one if possible. It supposes the
// opposite, and looks for a circle. If the large term's count is 0, the small one has to be zero.
internal fn compound(grounds: Grounds, large: Term, small: Term) -> Compound? {
  premises = grounds.premises
  nonzero = grounds.nonzero(small.key)
  if nonzero.declared_zero(premises.quantities) is some(name) {
    numbers = Numbers { leeway: Integer.from_int(1), nonzero_by: nonzero.shown_by[name] }
    return Compound { root: Integer.from_int(0), is_strict: true, numbers }
  }

  usable = tangle.positions_joined_to(large.key.names + small.key.names, premises.comparisons)
    .filter(at => grounds.comparison(at) is not none)
  edges = edges_of(premises, usable).filter(edge => nonzero.covers(edge.large.key))
  supposed = premises.comparisons.size
  if large.value.is_zero() { return short_compound(edges, supposed, nonzero) }

  opposite = Edge { at: supposed, large: small, relation: :larger, small: large }
  found = try short_compound(edges + [opposite], supposed, nonzero)
  if found.is_strict { return found }

  short_compound(edges + [Edge { ..opposite, relation: :same_size }], supposed, nonzero) else found
}

// Finds a circle, and returns it as a compound against the edge at the position `supposed`. A
// circle whose numbers are too long to write out mustn't hide another, so it then tries without
// each edge.
fn short_compound(take edges: List<Edge>, supposed: Size, nonzero: Nonzero) -> Compound? {
  var exponents = try exponents_of_circle(edges)
  loop {
    if compound_of(edges, exponents, supposed, nonzero) is some(found) { return found }

    var spares = exponents.keys()
    loop {
      var fewer = copy edges
      _ = fewer.remove(try spares.pop())
      exponents = exponents_of_circle(fewer) else continue
      edges = fewer
      break
    }
  }
}

// Returns none if the circle's numbers are too long to write out.
fn compound_of(
  edges: [Edge],
  exponents: Map<Int, Integer>,
  supposed: Size,
  nonzero: Nonzero,
) -> Compound? {
  var found = Compound { root: Integer.from_int(0) }, nonzero_by = Set<Size>()
  var large_numbers = LongNumber.one(), small_numbers = LongNumber.one()
  for at, exponent in exponents {
    edge = edges[at]
    large_numbers.multiply(edge.large.value, exponent)
    small_numbers.multiply(edge.small.value, exponent)
    if edge.at == supposed {
      found.root = exponent
    } else {
      found.add(Component { comparison: edge.at, small: edge.small.key }, edge.relation, exponent)
      if edge.relation is :same_size { nonzero_by.add_all(nonzero.behind(edge.large.key)) }
    }
  }

  (large, small) = (try large_numbers.numerator(), try small_numbers.numerator())
  if small.compare(large) > 0 { found.is_strict = true }

  leeway = if large.compare(small) > 0 {
    root_at_least(try large.div_rounded(small, :ceiling), found.margins)
  } else {
    Integer.from_int(1)
  }

  Compound { ..found, numbers: Numbers { leeway, nonzero_by } }
}

// Returns a whole number whose power is at least n. It's the least one, to within a part in 2^32.
fn root_at_least(n: Integer, exponent: Integer) -> Integer {
  bits = n.magnitude.bit_length()
  power = exponent.to_int() else bits
  if power >= bits { return Integer.from_int(2) }
  if power == 1 { return n }

  var enough = Integer.from_int(1).shl(bits.ceil_div(power)), step = enough.shr(1)
  for _ in 0..33 {
    if step.is_zero() { break }
    if enough.sub(step).pow(power).compare(n) >= 0 { enough = enough.sub(step) }
    step = step.shr(1)
  }

  enough
}

fn edges_of(premises: Premises, usable: [Size]) -> List<Edge> {
  var edges = List<Edge>()
  for at in usable {
    comparison = premises.comparisons[at]
    large = comparison.large.only_term() else continue
    for small in comparison.small.terms.entry_list() {
      edges.push(Edge { at, large, relation: comparison.relation, small })
    }
  }

  edges
}

// Returns the exponent of each edge in a circle, by its position. No large side may be zero.
fn exponents_of_circle(edges: [Edge]) -> Map<Int, Integer>? {
  ratios = edges.map(edge => log_ratio(edge.large.key, edge.small.key))
  balance.gainful(ratios, exponents => is_false(edges, exponents))
}

// Whether the product of some edges is false, given that their quantities divide out. Negligibility
// outweighs any numbers, and being strictly larger only settles a tie.
fn is_false(edges: [Edge], exponents: Map<Int, Integer>) -> Bool? {
  var dwarfing = Integer.from_int(0), strict = Integer.from_int(0), shortfall = LongNumber.one()
  for at, exponent in exponents {
    edge = edges[at]
    if edge.relation is :dwarfs { dwarfing = dwarfing.add(exponent) }
    if edge.relation is :larger { strict = strict.add(exponent) }
    shortfall.multiply(edge.small.value, exponent)
    shortfall.multiply(edge.large.value, exponent.neg())
  }

  if not dwarfing.is_zero() { return dwarfing.sign() > 0 }

  order = try shortfall.against_one()
  order > 0 or (order == 0 and strict.sign() > 0)
}
