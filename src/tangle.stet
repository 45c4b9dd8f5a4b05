// Picks out the claims that could be in a circle, so that the rest needn't be searched.
//
// Here a claim of equal sizes is listed once, and not both ways round.

import ./comparison { Comparison }
import ./product { Product }
import ./quantities { Quantities }
import ./sum { Sum }

// How often each quantity is on a side that has to be large enough, and one that has to be small
// enough. A side of equal sizes has to be both.
data Uses { large: Map<Text, Int> = Map(), small: Map<Text, Int> = Map() }

fn Uses.add(edit self, stated: Comparison, count: Int) {
  for name in stated.large.names() {
    @large.get_or_insert(name, 0) += count
    if not stated.is_strict() { @small.get_or_insert(name, 0) += count }
  }

  for name in stated.small.names() {
    @small.get_or_insert(name, 0) += count
    if not stated.is_strict() { @large.get_or_insert(name, 0) += count }
  }
}

// Leaves out each claim that can be met whatever the others say, until none can. Leaving one out
// only frees more, so what's left doesn't depend on their order.
internal fn tangled(quantities: Quantities, take claims: List<Comparison>) -> List<Comparison> {
  var uses = Uses {}, left = claims
  for stated in left { uses.add(stated, 1) }

  loop {
    count = left.size
    var rest = List<Comparison>()
    for stated in take left {
      if is_loose(stated, uses, quantities) { uses.add(stated, -1) } else { rest.push(stated) }
    }

    if rest.size == count { return rest }

    left = rest
  }
}

// Whether a claim can be met by changing sizes in a way that none of the other claims minds.
fn is_loose(stated: Comparison, uses: Uses, quantities: Quantities) -> Bool {
  if not stated.is_strict() {
    return can_match(stated.large, stated.small, uses, quantities)
      or can_match(stated.small, stated.large, uses, quantities)
  }

  if stated.large.terms.any((product, _) => can_grow(product, uses, quantities)) { return true }

  not quantities.side_may_be_zero(stated.large)
    and stated.small.terms.all((product, _) => can_shrink(product, uses))
}

fn can_grow(product: Product, uses: Uses, quantities: Quantities) -> Bool {
  is_set_by(product, quantities, name => (uses.small.get(name) else 0) == 0)
}

fn can_shrink(product: Product, uses: Uses) -> Bool {
  product.names.any(name => (uses.large.get(name) else 0) == 0)
}

// Whether a side can be given the other's size, by a quantity that's used nowhere else.
fn can_match(side: Sum, other: Sum, uses: Uses, quantities: Quantities) -> Bool {
  term = side.only_term() else return false
  needs_zero = quantities.side_may_be_zero(other)
  is_set_by(term.key, quantities, name => {
    uses.large[name] == 1
      and uses.small[name] == 1
      and (quantities.signs(name).may_be_zero or not needs_zero)
  })
}

// Whether choosing the sizes of the free factors can give a product any size above zero.
fn is_set_by(product: Product, quantities: Quantities, is_free: fn(Text) -> Bool) -> Bool {
  product.names.any(name => is_free(name)) and product.names.all(name => {
    signs = quantities.signs(name)
    not signs.may_be_zero or (is_free(name) and signs is not :zero)
  })
}

// Returns the claims that are about one of the names, or are joined to one by other claims.
internal fn joined_to(take names: List<Text>, claims: [Comparison]) -> List<Comparison> {
  positions_joined_to(names, claims).map(at => claims[at])
}

internal fn positions_joined_to(take names: List<Text>, claims: [Comparison]) -> List<Size> {
  var by_name = Map<Text, List<Size>>(), found = Set<Size>()
  for at, stated in claims {
    for name in stated.names() { by_name.get_or_insert(name, []).push(at) }
  }

  while names.pop() is some(name) {
    for at in by_name.swap_remove(name) else continue {
      if found.add(at) { names.extend(claims[at].names()) }
    }
  }

  found.keys().sorted()
}
