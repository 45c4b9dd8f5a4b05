// Compares two products, by multiplying declared comparisons together into a compound. If a is
// larger than b and c dwarfs d, then their compound says that a*c dwarfs b*d.
//
// A product's logarithm is the sum of its factors' logarithms, so this is a search for sums that
// cancel. It finds every conclusion that follows from comparisons of plain products.

import big { Integer }
import ./balance
import ./comparison { Relation }
import ./premises { Premises }
import ./product { Product }
import ./sum { Sum }

// Says that a comparison's large side is at least as large as one product from its small side.
internal data Component { comparison: Size, small: Product }

// Shows that one term is at least as large as another. Multiplying the components together, each
// raised to its exponent, gives that conclusion raised to `root`. A root of 0 shows that the small
// term is zero, since otherwise the components would be a circle.
internal data Compound {
  components: List<(Component, Integer)> = [],
  root: Integer,
  is_strict: Bool = false,

  // The total of the exponents of the components in which one thing dwarfs another.
  margins: Integer = Integer.from_int(0),

  // Without these, each component's numbers are left out, which it has to be true without.
  numbers: Numbers? = none,
}

// What a compound needs if it multiplies its components with their numbers.
internal data Numbers {
  // Where one thing dwarfs another, this ratio makes up for the numbers that go the other way.
  leeway: Integer,

  // The comparisons which show that its components aren't zero, as long as its small term isn't.
  nonzero_by: Set<Size>,
}

internal fn Compound.leeway(self) -> Integer { @numbers?.leeway else Integer.from_int(1) }

internal fn Compound.dwarfs(self) -> Bool { not @margins.is_zero() }

internal fn Compound.add(edit self, component: Component, relation: Relation, exponent: Integer) {
  @components.push((component, exponent))
  if relation is not :same_size { @is_strict = true }
  if relation is :dwarfs { @margins = @margins.add(exponent) }
}

// `ratio` is the logarithm of the large product over the small one.
data Edge { component: Component, relation: Relation, ratio: Sum }

internal type Compounds {
  edges: List<Edge>,
  downward: Reach,
  upward: Reach,

  // The answers so far, since arguments about one set of claims mostly need the same compounds.
  known: Map<(Product, Product), Compound?> = Map(),
}

// Uses only the comparisons at the positions in `usable`.
internal fn Compounds.new(premises: Premises, usable: [Size]) -> Compounds {
  var edges = List<Edge>()
  for at in usable {
    comparison = premises.comparisons[at]
    large = premises.nonzero_large_side(comparison) else continue
    for small, count in comparison.small.terms {
      if count.compare(large.value) < 0 { continue }

      component = Component { comparison: at, small }
      edges.push(Edge {
        component,
        relation: comparison.relation,
        ratio: log_ratio(large.key, small),
      })
    }
  }

  Compounds {
    downward: Reach(edges, is_upward: false),
    upward: Reach(edges, is_upward: true),
    edges,
  }
}

// Returns the strongest compound from `large` down to `small`, if there is one.
internal fn Compounds.find(edit self, large: Product, small: Product) -> Compound? {
  // Common factors don't matter, so many pairs of products share an answer.
  ends = large.without_common(small)
  if @known.get(ends) is some(compound) { return compound }

  (top, bottom) = ends
  below = @downward.edges_from(top)
  above = @upward.edges_from(bottom)
  candidates = below.keys().filter(at => above.has(at))
  compound = if candidates.is_empty() { none } else { @strongest(candidates, top, bottom) }
  @known[ends] = compound
  compound
}

fn Compounds.strongest(self, candidates: [Size], large: Product, small: Product) -> Compound? {
  compound = try @solve(candidates, large, small, none)
  if compound.dwarfs() { return compound }
  if @solve(candidates, large, small, :dwarfs) is some(stronger) { return stronger }
  if compound.is_strict { return compound }

  @solve(candidates, large, small, :larger) else compound
}

// Returns a compound of the candidate edges. If a relation is needed, some component has it.
fn Compounds.solve(
  self,
  candidates: [Size],
  large: Product,
  small: Product,
  needed: Relation?,
) -> Compound? {
  var sums = List<Sum>(), wanted = List<Int>()
  for at in candidates {
    if needed == @edges[at].relation { wanted.push(sums.size) }
    sums.push(@edges[at].ratio)
  }

  if needed is none { wanted.push(sums.size) }
  if wanted.is_empty() { return none }

  sums.push(log_ratio(small, large))
  weights = try balance.weights(sums, wanted)
  var compound = Compound { root: weights[candidates.size] }
  for position, at in candidates {
    if weights[position].is_zero() { continue }

    edge = @edges[at]
    compound.add(edge.component, edge.relation, weights[position])
  }

  if compound.root.is_zero() { none } else { compound }
}

internal fn log_ratio(large: Product, small: Product) -> Sum {
  var ratio = Sum.zero()
  for name in large.names { ratio.add_term(Product.of(name), Integer.from_int(1)) }
  for name in small.names { ratio.add_term(Product.of(name), Integer.from_int(-1)) }
  ratio
}

// Narrows the search to the edges that could be in a compound from a given product. Going down, an
// edge needs the factors of its large side and gives those of its small side, and it's no use if
// nothing gives what it needs. Going up, it's the other way round.
type Reach {
  needed_by: Map<Product, List<Size>> = Map(),
  given: List<List<Product>> = [],
  giver_counts: Map<Product, Int> = Map(),
  known: Map<Product, Frozen<Set<Size>>> = Map(),
}

fn Reach.new(edges: [Edge], is_upward: Bool) -> Reach {
  var reach = Reach {}
  for at, edge in edges {
    var given = List<Product>()
    for factor, power in edge.ratio.terms {
      if power.negative == is_upward {
        reach.needed_by.get_or_insert(factor, []).push(at)
      } else {
        given.push(factor)
        reach.giver_counts.increment(factor)
      }
    }

    reach.given.push(given)
  }

  reach
}

fn Reach.edges_from(edit self, start: Product) -> Frozen<Set<Size>> {
  if @known.get(start) is some(edges) { return edges }

  var givers = copy @giver_counts
  for name in start.names { givers.increment(Product.of(name)) }

  var edges = Set<Size>()
  for at in 0..@given.size { edges.add(at) }

  var missing = @needed_by.keys().filter(factor => not givers.has(factor))
  while missing.pop() is some(factor) {
    for at in @needed_by.get(factor) else continue {
      if not edges.swap_remove(at) { continue }

      for given in @given[at] {
        givers[given] -= 1
        if givers[given] == 0 { missing.push(given) }
      }
    }
  }

  @known[start] = Frozen.of(edges)
  @known[start]
}
