// What follows from signs alone.

import rough { Facts, Signs }
import ./helpers { assess, declare_all, positive, refusal_to_assess, signs_of }

test "terms that pull the same way decide a sum, and opposed ones don't" {
  var facts = Facts.new()
  gain = facts.declare("gain", :positive)
  loss = facts.declare("loss", :negative)
  expect facts.assess(gain.minus(loss)).signs == :positive
  expect facts.assess(gain.times(loss).minus(rough.number(1))).signs == :negative
  expect facts.assess(gain.plus(loss)).signs == :unknown
}

test "a quantity minus itself is zero, whatever its sign" {
  var facts = Facts.new()
  x = facts.declare("x", each(Signs.all))
  expect facts.assess(x.minus(x)).signs == :zero
}

test "an even power is never negative" {
  var facts = Facts.new()
  declare_all(edit facts, "x y", :unknown)
  declare_all(edit facts, "w", :nonzero)
  expect signs_of(facts, "x*y*x*y") == :nonnegative
  expect signs_of(facts, "x*x + w*w") == :positive
  expect signs_of(facts, "w*w*w") == :nonzero
}

test "a name has to be well formed, new when it's declared and declared when it's used" {
  var facts = positive("a")
  expect facts.declare("heat loss", :negative) fails :bad_name("heat loss")
  expect facts.declare("a", :negative) fails :already_declared("a")
  expect assess(facts, "a + b") fails :not_declared("b")
  expect signs_of(facts, "a") == :positive
}

test "a name that cancels needn't be declared, unless it's in a divisor" {
  facts = positive("a x")
  expect signs_of(facts, "a + z - z") == :positive
  expect refusal_to_assess(facts, "a + z/z") == "z isn't declared"
}

test "a raised digit is part of a name, and not a power" {
  var facts = positive("a x")
  expect refusal_to_assess(facts, "x² - x*x") == "x² isn't declared"
  declare_all(edit facts, "x²", :negative)
  expect signs_of(facts, "x² - x^2") == :negative
}
