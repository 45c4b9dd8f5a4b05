import ./citing
import ./helpers { premises_of, sum_of }
import ./search { Search }

// Argues that one sum isn't negative, and checks that argument as one about another sum.
fn checked(
  lines: [Str],
  argued: Str,
  asked: Str,
  margin: Int = 1000,
  relied_on: [Size] = [0],
) -> Signs {
  premises = premises_of(lines)
  var search = Search(premises, premises.positions())
  argument = search.argue(sum_of(argued)) else panic("there is one")
  grounds = Grounds { premises, relied_on: copy relied_on, margin: Integer.from_int(margin) }
  finding_signs(grounds, sum_of(asked), Finding {
    aim: :not_negative,
    argument,
    cited: citing.behind(search.survey, argument),
  })
}

test "an argument holds up only for its own goal" {
  expect checked(["a > b+c"], "a - b", "a - b") == :positive
  expect checked(["a > b+c"], "a - b", "a - 2*b") == :unknown
  expect checked(["a = b"], "a - b", "a - b") == :nonnegative
}

test "an argument can use negligibility only if it's relied on, and by a wide enough margin" {
  lines = [each("b << a", "b+c << a", "b << 2*a")]
  expect checked(lines, "a - 5*b", "a - 5*b") == :positive
  expect checked(lines, "a - 5*b", "a - 5*b", relied_on: []) == :unknown
  expect checked(lines, "a - 5*b", "a - 5*b", margin: 4) == :unknown
}

test "a term whose sign is unknown counts against either direction" {
  var quantities = premises_of([]).quantities
  quantities.declared["b"] = :unknown
  quantities.declared["c"] = :negative
  expect Aim.not_negative.goal(quantities, sum_of("a + b - c")) == sum_of("a - b + c")
  expect Aim.not_positive.goal(quantities, sum_of("a + b - c")) == sum_of("-a - b - c")
}
