// A slow, plain account of what a grammar means, which shares no code with the program. It makes up
// a small grammar, and lists all of its short sentences by trying every value of every feature.
import random { Rng }

pub const vocabulary: List<Text> = ["ba", "bā", "lo"]
pub const max_words = 4

const feature_names: List<Text> = ["f", "g"]
const values: List<Text> = ["x", "y", "z"]
const roles: List<Text> = ["p", "q", "r"]

// P is the category that has no meaning.
const categories: List<Text> = ["Sentence", "A", "P"]

// What a rule says about one feature of one phrase. A rule has one variable for each feature.
type Term = unstated | one_of(List<Text>) | variable
type Symbol { category: Text, terms: List<Term> }
type Piece = word(Text) | phrase(Symbol)
type Source = concept(Text) | piece(Size) | feature(Size)

// The first source is the core of the meaning, and the others fill the roles.
type ToyRule { result: Symbol, pieces: List<Piece>, sources: List<Source>, roles: List<Text> }

pub type Toy { rules: List<ToyRule> }

// A meaning, as a sorted list such as [("", "see"), ("/who", "we")].
pub type Facts = List<(Text, Text)>

// `setting` has a value for every feature.
type Phrase { category: Text, setting: List<Text>, words: List<Text>, facts: Facts }

fn pick(edit rng: Rng, choices: [Text]) -> Text { choices[rng.below(choices.size)] }

fn random_symbol(edit rng: Rng, category: Str, variable_chance: F64) -> Symbol {
  terms = feature_names.map(_ => {
    if rng.chance(variable_chance) { return Term.variable }
    if rng.chance(0.5) { Term.unstated } else { Term.one_of(rng.sample(values, 1 + rng.below(2))) }
  })

  Symbol { category, terms }
}

fn random_rule(edit rng: Rng, category: Str, is_word: Bool) -> ToyRule {
  var pieces = List<Piece>(), sources = List<Source>()
  for index in 0..(if is_word { 1 } else { 1 + rng.below(3) }) {
    if is_word or rng.chance(0.2) {
      pieces.push(:word(pick(edit rng, vocabulary)))
      continue
    }

    inner = if category == "P" { Text("P") } else { pick(edit rng, categories) }
    pieces.push(:phrase(random_symbol(edit rng, inner, 0.5)))
    if inner != "P" { sources.push(:piece(index)) }
  }

  if category != "P" {
    if rng.chance(0.3) { sources.push(:feature(rng.below(2))) }
    if sources.is_empty() or rng.chance(0.3) { sources.push(:concept(pick(edit rng, ["k", "x"]))) }
    rng.shuffle(edit sources)
  }

  result = random_symbol(edit rng, category, if is_word { 0.05 } else { 0.4 })
  ToyRule { result, pieces, sources: sources, roles: rng.sample(roles + ["s"], 4) }
}

// The grammar may be one that the program refuses.
pub fn Toy.random(edit rng: Rng) -> Toy {
  var rules = ["A", "A", "P", "P"].map(category => random_rule(edit rng, category, true))
  rules.push(random_rule(edit rng, "Sentence", false))
  for _ in 0..2 {
    rules.push(random_rule(edit rng, pick(edit rng, categories[..2]), false))
  }

  rules.push(random_rule(edit rng, pick(edit rng, categories), rng.chance(0.5)))
  Toy { rules }
}

fn Symbol.written(self) -> Text {
  var stated = List<Text>()
  for index, name in feature_names {
    match @terms[index] {
      :unstated => {}
      :one_of(allowed) => stated.push("{name}={allowed.join("|")}")
      :variable => stated.push("{name}=?{name}")
    }
  }

  if stated.is_empty() { @category } else { "{@category}[{stated.join(", ")}]" }
}

fn ToyRule.written(self) -> Text {
  var line = "rule {@result.written()} ="
  for index, piece in @pieces {
    line += match piece {
      :word(word) => " \"{word}\""
      :phrase(symbol) if symbol.category == "P" => " {symbol.written()}"
      :phrase(symbol) => " ?m{index}:{symbol.written()}"
    }
  }

  for index, source in @sources {
    line += if index == 0 {
      Text(" means ")
    } else {
      "{if index == 1 { "(" } else { ", " }}{@roles[index - 1]}="
    }

    line += match source {
      :concept(name) => name
      :piece(at) => "?m{at}"
      :feature(at) => "?{feature_names[at]}"
    }
  }

  if @sources.size > 1 { line + ")" } else { line }
}

// Each rule is a lesson of its own.
pub fn Toy.written(self) -> Text {
  var text = "feature f: x, y, z\nfeature g: x, y, z\n"
  for index, rule in @rules { text += "lesson n{index + 1}\n{rule.written()}\n" }
  text
}

fn all_settings() -> List<List<Text>> { values.flat_map(f => values.map(g => [copy f] + [copy g])) }

fn Symbol.allows(self, setting: [Text], variables: [Text]) -> Bool {
  [0, 1].all(index => match @terms[index] {
    :unstated => true
    :one_of(allowed) => allowed.has(setting[index])
    :variable => setting[index] == variables[index]
  })
}

// Returns none if two things would be in the same place.
fn ToyRule.facts(self, inner: [Facts], variables: [Text]) -> Facts? {
  var facts = List<(Text, Text)>()
  for index, source in @sources {
    prefix = if index == 0 { Text("") } else { "/{@roles[index - 1]}" }
    match source {
      :concept(name) => facts.push((prefix, name))
      :feature(at) => facts.push((prefix, variables[at]))
      :piece(at) => for (path, name) in inner[at] { facts.push((prefix + path, name)) }
    }
  }

  if Set.of(facts.map(fact => copy fact.0)).size < facts.size { none } else { facts.sorted() }
}

type Row { words: List<Text>, inner: List<Facts> }

fn ToyRule.apply(self, known: [Phrase], variables: [Text]) -> List<Phrase> {
  var rows: List<Row> = [Row { words: [], inner: [] }]
  for piece in @pieces {
    var options = Set<(List<Text>, Facts)>()
    match piece {
      :word(word) => options.add(([word], []))
      :phrase(symbol) => for phrase in known {
        if phrase.category == symbol.category and symbol.allows(phrase.setting, variables) {
          options.add((phrase.words, phrase.facts))
        }
      }
    }

    var longer = List<Row>()
    for row in rows {
      for (words, facts) in options {
        if row.words.size + words.size > max_words { continue }
        longer.push(Row { words: row.words + words, inner: row.inner + [copy facts] })
      }
    }

    rows = longer
  }

  var phrases = List<Phrase>()
  settings = all_settings().filter(setting => @result.allows(setting, variables))
  for row in rows {
    facts = @facts(row.inner, variables) else continue
    for setting in settings {
      phrases.push(Phrase { category: @result.category, setting, words: row.words, facts })
    }
  }

  phrases
}

// Every sentence of up to `max_words` words, once with each of its meanings.
pub fn Toy.sentences(self) -> Set<(Text, Facts)> {
  var known = Set<Phrase>()
  loop {
    before = known.keys()
    for rule in @rules {
      for variables in all_settings() { known.extend(rule.apply(before, variables)) }
    }

    if known.size == before.size { break }
  }

  whole = known.filter(phrase => phrase.category == "Sentence")
  Set.of(whole.map(phrase => (phrase.words.join(" "), copy phrase.facts)))
}

pub fn all_short_texts() -> List<Text> {
  var all = vocabulary, longest = vocabulary
  for _ in 1..max_words {
    longest = longest.flat_map(start => vocabulary.map(word => "{start} {word}"))
    all.extend(longest)
  }

  all
}

pub fn Toy.texts(self) -> Set<Text> { Set.of(@sentences().map(pair => copy pair.0)) }

pub fn Toy.up_to_lesson(self, last: Size) -> Toy { Toy { rules: @rules[..last] } }

pub fn Toy.without_meanings(self) -> Toy {
  Toy { rules: @rules.map(rule => ToyRule { ..rule, sources: [] }) }
}

pub fn Toy.without_features(self) -> Toy {
  var toy = self
  for edit rule in toy.rules {
    rule.result.terms = [:unstated, :unstated]
    for edit piece in rule.pieces {
      if edit piece is :phrase(symbol) { symbol.terms = [:unstated, :unstated] }
    }
  }

  toy
}
