import rough { Assessment, Facts, Signs }

// Declares each of the names, which are separated by spaces.
pub fn declare_all(edit facts: Facts, names: Str, signs: Signs) {
  for name in names.words() { _ = facts.declare(name, signs) }
}

pub fn positive(names: Str) -> Facts {
  var facts = Facts.new()
  declare_all(edit facts, names, :positive)
  facts
}

pub fn assess(facts: Facts, formula: Str) -> Assessment { facts.assess(rough.parse(formula)) }

pub fn signs_of(facts: Facts, formula: Str) -> Signs { assess(facts, formula).signs }
