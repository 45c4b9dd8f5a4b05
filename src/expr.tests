import ./formula

// Each step holds its operands in full, so one for each lower power would fill the memory.
test "a power of a ratio doesn't hold on to each lower power" {
  power =
    formula.parse(each("(1 + r)^-100", "(1/(1 + r))^100", "(1 + r/12)^100", "(1 + r/12)^-100"))
  expect power.steps.size <= 4
}
