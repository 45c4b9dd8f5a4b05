import rough { Assessment, Facts, Relation, Signs }

// Declares each of the names, which are separated by spaces.
pub fn declare_all(edit facts: Facts, names: Str, signs: Signs) {
  for name in names.words() { _ = facts.declare(name, signs) }
}

// Declares the names as positive, and then states any comparisons.
pub fn positive(names: Str, comparisons: Str = "") -> Facts {
  var facts = Facts.new()
  declare_all(edit facts, names, :positive)
  state(edit facts, comparisons)
  facts
}

// Returns names such as "p0 q0 p1 q1", for the letters "p q" and a count of 2.
pub fn numbered(letters: Str, count: Size, first: Int = 0) -> Text {
  List
    .filled_by(count, n => letters.words().map(letter => "{letter}{first + n}").join(" "))
    .join(" ")
}

pub fn assess(facts: Facts, formula: Str) -> Assessment { facts.assess(rough.parse(formula)) }

pub fn signs_of(facts: Facts, formula: Str) -> Signs { assess(facts, formula).signs }

// Declares comparisons such as "a > b + c; d << a; e = b", and narrower signs such as "c: zero".
pub fn state(edit facts: Facts, comparisons: Str) {
  for line in comparisons.split(';') {
    if line.cut_text("<<") is (small, some(large)) {
      facts.negligible(rough.parse(small), beside: rough.parse(large))
    } else if line.cut('>') is (large, some(small)) {
      facts.larger(rough.parse(large), than: rough.parse(small))
    } else if line.cut('=') is (first, some(second)) {
      facts.same_size(rough.parse(first), rough.parse(second))
    } else if line.cut(':') is (name, some(signs)) {
      facts.narrow(name.trim(), Signs.from_name(signs.trim()) else panic("those aren't signs"))
    } else {
      expect line.is_blank()
    }
  }
}

// Writes a comparison as `state` reads it.
pub fn worded(large: Str, relation: Relation, small: Str) -> Text {
  match relation {
    :larger => "{large} > {small}"
    :same_size => "{large} = {small}"
    :dwarfs => "{small} << {large}"
  }
}

// Returns what's said in refusing the comparisons, or "accepted".
pub fn refusal(take facts: Facts, comparisons: Str) -> Text {
  state(edit facts, comparisons) catch rough.Refusal(refused) { return "{refused}" }
  "accepted"
}

// The same for assessing a formula.
pub fn refusal_to_assess(facts: Facts, formula: Str) -> Text {
  _ = assess(facts, formula) catch rough.Refusal(refused) { return "{refused}" }
  "accepted"
}

// Returns facts about the quantities a to f, which all have the same possible signs.
pub fn given(comparisons: Str, signs: Signs = :positive) -> Facts {
  var facts = Facts.new()
  declare_all(edit facts, "a b c d e f", signs)
  state(edit facts, comparisons)
  facts
}

pub fn texts<T: Shown>(items: [T]) -> List<Text> { items.map(item => "{item}") }
