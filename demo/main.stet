// A program that uses the package. It asks whether a sealed box of electronics will warm up, before
// anyone has a figure for anything.
import rough { Facts }

fn show(facts: Facts, title: Str, formula: Str) {
  Console.print("{title}\n  {formula}")
  for line in "{facts.assess(rough.parse(formula))}".lines() { Console.print("    {line}") }
}

fn main() {
  var facts = Facts.new()
  chip = facts.declare("chip", :positive)
  sun = facts.declare("sun", :nonnegative)
  fan = facts.declare("fan", :negative)
  draft = facts.declare("draft", :unknown)
  facts.larger(fan, than: sun)
  facts.negligible(draft, beside: chip)
  show(facts, "Does the box warm up?", "chip + sun + fan + draft")

  // Facts are a plain value, so a copy can hold a supposition.
  var small_fan = copy facts
  small_fan.larger(chip, than: fan.plus(fan))
  show(
    small_fan,
    "And if the chip gives off more than two fans remove?",
    "chip + sun + fan + draft",
  )

  show(
    facts,
    "What does opening a window change?",
    "(chip + sun + fan + draft) - (chip + sun + fan)",
  )

  Console.print("Could the sun dwarf the fan?")
  facts.negligible(fan, beside: sun) catch refusal { Console.print("    {refusal}") }
}
