import ./helpers { premises_of, sum_of }

fn product(premises: Premises, first: Str, second: Str) -> Verdict {
  of(premises, Polynomial { sum: sum_of(first) })
    .times(of(premises, Polynomial { sum: sum_of(second) }))
}

test "a product relies on what both factors do, by the larger margin" {
  premises = premises_of(["b << a", "d << c", "f << e"])
  found = product(premises, "5*f - e", "a - 7*b")
  expect found.signs == :negative and found.reliance.margin.to_int() == 7
  expect found.reliance.listed(premises).map(relied => "{relied}")
    == ["b is negligible beside a", "f is negligible beside e"]
}

test "a product relies on nothing that its signs don't need" {
  found = product(premises_of(["b << a"]), "a - 7*b", each("0", "c - d"))
  expect found.reliance == Reliance {}
}
