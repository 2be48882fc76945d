// Draws toy grammars at random, and says which parts of the notation they rely on.
import random { Rng }
import ./toy_sentences { sentences_of }
import ./toy_soundness { can_repeat, has_useless_variable }
import ./toys {
  Piece, Shape, Source, Symbol, Term, Toy, ToyRule, Variable, categories, feature_names, values,
  vocabulary,
}

const roles: List<Text> = ["p", "q", "r", "s"]

fn pick(edit rng: Rng, choices: [Text]) -> Text { choices[rng.below(choices.size)] }

fn random_symbol(edit rng: Rng, category: Str, variable_chance: F64) -> Symbol {
  terms = List.filled_by(feature_names.size, feature => {
    var term = Term {}
    if rng.chance(variable_chance) {
      term.variable = Variable { feature, number: if rng.chance(0.35) { 1 } else { 0 } }
    }

    if rng.chance(if term.variable is none { 0.5 } else { 0.25 }) {
      term.allowed = rng.sample(values, 1 + rng.below(2))
    }

    term
  })

  Symbol { category, terms }
}

// The first source is the core, and each of the others fills a role or goes inside one.
fn random_shape(edit rng: Rng, sources: [Source]) -> Shape {
  var shape = Shape { source: sources[0] }, at = 1
  for role in rng.sample(roles, roles.size) {
    left = sources.size - at
    if left == 0 { break }
    count = if shape.roles.size == roles.size - 1 { left } else { 1 + rng.below(min(left, 2)) }
    shape.roles.push((role, random_shape(edit rng, sources[at..at + count])))
    at += count
  }

  shape
}

fn any_rule(edit rng: Rng, category: Str, is_word: Bool) -> ToyRule {
  var pieces = List<Piece>(), sources = List<Source>()
  for index in 0..(if is_word { 1 } else { 1 + rng.below(3) }) {
    if is_word or rng.chance(0.2) {
      count = if rng.chance(0.2) { 2 } else { 1 }
      pieces.push(:words(List.filled_by(count, _ => pick(edit rng, vocabulary))))
      continue
    }

    inner = if category == "P" { Text("P") } else { pick(edit rng, categories) }
    pieces.push(:phrase(random_symbol(edit rng, inner, 0.6)))
    if inner != "P" { sources.push(:piece(index)) }
  }

  result = random_symbol(edit rng, category, if is_word { 0.05 } else { 0.5 })
  var rule = ToyRule { result, pieces, shape: none, is_word }
  if category == "P" { return rule }

  if rng.choice(rule.mentions()) is some(variable) and rng.chance(0.4) {
    sources.push(:variable(variable))
  }

  if rng.choice(sources) is some(again) and rng.chance(0.2) { sources.push(again) }
  if sources.is_empty() or rng.chance(0.3) { sources.push(:concept(pick(edit rng, ["k", "x"]))) }
  rng.shuffle(edit sources)
  rule.shape = random_shape(edit rng, sources)
  rule
}

// Most rules with a useless variable are drawn again, or few grammars would be accepted.
fn random_rule(edit rng: Rng, category: Str, is_word: Bool) -> ToyRule {
  loop {
    rule = any_rule(edit rng, category, is_word)
    if not has_useless_variable(rule) or rng.chance(0.02) { return rule }
  }
}

// The grammar may be one that the program refuses.
pub fn random_toy(edit rng: Rng) -> Toy {
  var rules = ["A", "A", "P", "P"].map(category => random_rule(edit rng, category, true))
  rules.push(random_rule(edit rng, "Sentence", false))
  for _ in 0..2 {
    rules.push(random_rule(edit rng, pick(edit rng, categories[..2]), false))
  }

  rules.push(random_rule(edit rng, pick(edit rng, categories), rng.chance(0.5)))
  while rng.chance(0.5) { rules.push(random_repeater(edit rng)) }
  Toy { rules }
}

// A rule that holds its own category, and adds no word or no meaning. Only features can stop it.
fn random_repeater(edit rng: Rng) -> ToyRule {
  category = pick(edit rng, categories)
  loop {
    rule = random_rule(edit rng, category, false)
    if not (rule.has(:own_category_and_no_word) or rule.has(:own_category_and_no_meaning)) {
      continue
    }

    // Most that can repeat by themselves are drawn again, or few would be accepted.
    if not can_repeat(Toy { rules: [rule] }, _ => true) or rng.chance(0.1) { return rule }
  }
}

// Deals out one feature's values among several entries, for each word that has just one. The new
// entries go in new lessons at the end, and may overlap.
pub fn with_entries_split(toy: Toy, edit rng: Rng) -> Toy {
  var split = toy
  for index, rule in toy.rules {
    if toy.rules.count(other => rule.is_same_word_as(other)) != 1 { continue }
    feature = rng.below(feature_names.size)
    allowed = rule.entry_values(feature)
    for at, value in rng.sample(allowed, allowed.size) {
      var entry = copy rule
      entry.result.terms[feature].allowed = [copy value] + rng.sample(allowed, rng.below(2))
      if at == 0 { split.rules[index] = entry } else { split.rules.push(entry) }
    }
  }

  split
}

// Adds a few entries for the same words, each with other values for one feature or both.
pub fn with_more_entries(toy: Toy, edit rng: Rng) -> Toy {
  var larger = toy
  for _ in 0..3 {
    var entry = rng.choice(toy.rules.filter(rule => rule.is_word)) else panic("a toy has words")
    for _ in 0..1 + rng.below(2) {
      entry.result.terms[rng.below(feature_names.size)].allowed = rng.sample(values, 1)
    }

    larger.rules.push(entry)
  }

  larger
}

// The parts of the notation that a small random grammar could easily go without.
pub type Construct =
  | several_words
  | limited_variable
  | two_variables
  | nested_pattern
  | meaning_used_twice
  | own_category_and_no_word
  | own_category_and_no_meaning

fn ToyRule.has_own_category(self) -> Bool {
  @symbols().any(symbol => symbol.category == @result.category)
}

fn ToyRule.has(self, construct: Construct) -> Bool {
  match construct {
    :several_words => @pieces.any(piece => piece is :words(words) and words.size > 1)
    :limited_variable =>
      @terms().any(term => term.variable is not none and term.allowed is not none)
    :two_variables => @mentions().any(first => {
      first.number == 0 and @mentions().has(Variable { ..first, number: 1 })
    })
    :nested_pattern => @shape?.roles.any(((_, inner)) => not inner.roles.is_empty()) else false
    :meaning_used_twice => @sources().any(source => {
      source is :piece(_) and @sources().count(other => other == source) > 1
    })
    :own_category_and_no_word => @has_own_category() and @pieces.size == 1
    :own_category_and_no_meaning => @has_own_category() and @sources().size <= 1
  }
}

// Whether some short sentence needs a rule that has the construct.
pub fn relies_on(toy: Toy, construct: Construct) -> Bool {
  others = Toy { rules: toy.rules.filter(rule => not rule.has(construct)) }
  others.rules.size < toy.rules.size and sentences_of(others) != sentences_of(toy)
}
