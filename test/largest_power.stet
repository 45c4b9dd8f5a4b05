// Assesses the largest negative power of a sum, which is too slow for a test that isn't optimized.
import rough { Facts }

fn main() {
  var facts = Facts.new()
  _ = facts.declare("r", :positive)
  (power, ratio) = (rough.parse("(1 + r)^-500"), rough.parse("1/(1 + r)^500"))
  if "{facts.assess(power)}" != "{facts.assess(ratio)}" { panic("the reports differ") }
  if facts.assess(rough.parse("(1 + r)^-999")).signs is not :positive { panic("it isn't positive") }
}
