// Compares two products, by multiplying declared comparisons together.
//
// A product's logarithm is the sum of its factors' logarithms, so this is a search for sums that
// cancel. It finds every conclusion that follows from comparisons of plain products.

import big { Integer }
import ./balance
import ./comparison { Relation }
import ./premises { Premises }
import ./product { Product }
import ./sum { Sum }

// Says that a comparison's large side is at least as large as one product from its small side.
internal data Step { comparison: Size, small: Product }

// Shows that one term is at least as large as another. Multiplying the steps together, each raised
// to its exponent, gives that conclusion raised to `root`. A root of 0 shows that the small term is
// zero, since otherwise the steps would be a circle.
internal data Chain {
  steps: List<(Step, Integer)> = [],
  root: Integer,
  is_strict: Bool = false,

  // The total of the exponents of the steps in which one thing dwarfs another.
  margins: Integer = Integer.from_int(0),

  // Without these, each step's numbers are left out, which it has to be true without.
  numbers: Numbers? = none,
}

// What a chain needs if it multiplies its steps with their numbers.
internal data Numbers {
  // Where one thing dwarfs another, this ratio makes up for the numbers that go the other way.
  leeway: Integer,

  // The comparisons which show that its steps aren't zero, as long as its small term isn't.
  nonzero_by: Set<Size>,
}

internal fn Chain.leeway(self) -> Integer { @numbers?.leeway else Integer.from_int(1) }

internal fn Chain.dwarfs(self) -> Bool { not @margins.is_zero() }

internal fn Chain.add(edit self, step: Step, relation: Relation, exponent: Integer) {
  @steps.push((step, exponent))
  if relation is not :same_size { @is_strict = true }
  if relation is :dwarfs { @margins = @margins.add(exponent) }
}

// `ratio` is the logarithm of the large product over the small one.
data Edge { step: Step, relation: Relation, ratio: Sum }

internal type Chains {
  edges: List<Edge>,
  downward: Reach,
  upward: Reach,

  // The answers so far, since arguments about one set of claims mostly need the same chains.
  known: Map<(Product, Product), Chain?> = Map(),
}

// Uses only the comparisons at the positions in `usable`.
internal fn Chains.new(premises: Premises, usable: [Size]) -> Chains {
  var edges = List<Edge>()
  for at in usable {
    comparison = premises.comparisons[at]
    large = premises.nonzero_large_side(comparison) else continue
    for small, count in comparison.small.terms {
      if count.compare(large.value) < 0 { continue }

      step = Step { comparison: at, small }
      edges.push(Edge { step, relation: comparison.relation, ratio: log_ratio(large.key, small) })
    }
  }

  Chains { downward: Reach(edges, is_upward: false), upward: Reach(edges, is_upward: true), edges }
}

// Returns the strongest chain from `large` down to `small`, if there is one.
internal fn Chains.find(edit self, large: Product, small: Product) -> Chain? {
  // Common factors don't matter, so many pairs of products share an answer.
  ends = large.without_common(small)
  if @known.get(ends) is some(chain) { return chain }

  (top, bottom) = ends
  below = @downward.edges_from(top)
  above = @upward.edges_from(bottom)
  candidates = below.keys().filter(at => above.has(at))
  chain = if candidates.is_empty() { none } else { @strongest(candidates, top, bottom) }
  @known[ends] = chain
  chain
}

fn Chains.strongest(self, candidates: [Size], large: Product, small: Product) -> Chain? {
  chain = try @solve(candidates, large, small, none)
  if chain.dwarfs() { return chain }
  if @solve(candidates, large, small, :dwarfs) is some(stronger) { return stronger }
  if chain.is_strict { return chain }

  @solve(candidates, large, small, :larger) else chain
}

// Returns a chain of the candidate edges. If a relation is needed, some step has it.
fn Chains.solve(
  self,
  candidates: [Size],
  large: Product,
  small: Product,
  needed: Relation?,
) -> Chain? {
  var sums = List<Sum>(), wanted = List<Int>()
  for at in candidates {
    if needed == @edges[at].relation { wanted.push(sums.size) }
    sums.push(@edges[at].ratio)
  }

  if needed is none { wanted.push(sums.size) }
  if wanted.is_empty() { return none }

  sums.push(log_ratio(small, large))
  weights = try balance.weights(sums, wanted)
  var chain = Chain { root: weights[candidates.size] }
  for position, at in candidates {
    if weights[position].is_zero() { continue }

    edge = @edges[at]
    chain.add(edge.step, edge.relation, weights[position])
  }

  if chain.root.is_zero() { none } else { chain }
}

internal fn log_ratio(large: Product, small: Product) -> Sum {
  var ratio = Sum.zero()
  for name in large.names { ratio.add_term(Product.of(name), Integer.from_int(1)) }
  for name in small.names { ratio.add_term(Product.of(name), Integer.from_int(-1)) }
  ratio
}

// Narrows the search to the edges that could be in a chain from a given product. Going down, an
// edge needs the factors of its large side and gives those of its small side, and it's no use if
// nothing gives what it needs. Going up, it's the other way round.
type Reach {
  needed_by: Map<Product, List<Size>> = Map(),
  given: List<List<Product>> = [],
  giver_counts: Map<Product, Int> = Map(),
  known: Map<Product, Frozen<Set<Size>>> = Map(),
}

fn Reach.new(edges: [Edge], is_upward: Bool) -> Reach {
  var reach = Reach {}
  for at, edge in edges {
    var given = List<Product>()
    for factor, power in edge.ratio.terms {
      if power.negative == is_upward {
        reach.needed_by.get_or_insert(factor, []).push(at)
      } else {
        given.push(factor)
        reach.giver_counts.increment(factor)
      }
    }

    reach.given.push(given)
  }

  reach
}

fn Reach.edges_from(edit self, start: Product) -> Frozen<Set<Size>> {
  if @known.get(start) is some(edges) { return edges }

  var givers = copy @giver_counts
  for name in start.names { givers.increment(Product.of(name)) }

  var edges = Set<Size>()
  for at in 0..@given.size { edges.add(at) }

  var missing = @needed_by.keys().filter(factor => not givers.has(factor))
  while missing.pop() is some(factor) {
    for at in @needed_by.get(factor) else continue {
      if not edges.swap_remove(at) { continue }

      for given in @given[at] {
        givers[given] -= 1
        if givers[given] == 0 { missing.push(given) }
      }
    }
  }

  @known[start] = Frozen.of(edges)
  @known[start]
}
