import ./helpers { premises_of, sum_of }
import ./search { Search }

test "an argument cites what it used, even if only to rule out zero" {
  premises = premises_of(["e > f", "a > b", "d << c"], :nonnegative)
  var search = Search(premises, premises.positions())
  argument = search.argue(sum_of("a*c - b*c")) else panic("there is one")
  expect behind(search.survey, argument) == Set.of([1, 2])
}
