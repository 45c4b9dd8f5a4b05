import ./helpers { sum_of }

fn found(gaps: [Str], goal: Str) -> Bool {
  needs = gaps.map(gap => Need { sum: sum_of(gap), is_strict: false })
  is_found(needs + [Need { sum: sum_of(goal).negated(), is_strict: true }])
}

expect found(["a - b"], "a - 2*b") and not found(["a - b"], "2*a - b")
expect found([], "-1") and not found([], "0") and not found(["-1"], "-a")

test "a bound may be met exactly, but the goal has to be below zero" {
  expect found(["1 - 3*a"], "1 - 3*a - b") and not found(["1 - 3*a"], "1 - 3*a")
  expect found(["a - 3*b*b", "3*b*b - a", "b - 7"], "100 - a")
}

test "several quantities may have to move before one comparison is met" {
  expect found(["1 - 10*a - 10*b - 10*c"], "a - b")
}

test "a narrow window for a power is found" {
  expect found(["1000*(1 + a)^60 - 2000", "2001 - 1000*(1 + a)^60"], "a - 1")
}

test "it gives up on sizes that would have to grow without end" {
  expect not found(["a - b^50", "b - a^50", "a - 2"], "-1")
}
