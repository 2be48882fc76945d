// This folder is a slow, plain account of what a grammar means. It must share no code with the
// program, or one slip could change both. This file has the model's own small grammars, called
// toys, and writes them in the teachers' notation. Each of the others does one job with them:
// - random_toys draws them.
// - toy_sentences lists their sentences.
// - toy_soundness judges whether they should be accepted.
// - toy_clashes works out their clashes.

pub const vocabulary: List<Text> = ["ba", "bā", "lo"]
pub const feature_names: List<Text> = ["f", "g"]
pub const values: List<Text> = ["x", "y", "z"]

// P is the category that has no meaning.
pub const categories: List<Text> = ["Sentence", "A", "P"]

// A rule has up to two variables for each feature.
pub data Variable { feature: Size, number: Size }

// What a rule says about one feature of one phrase. It may say nothing, or give a variable, some
// values, or both.
pub data Term { variable: Variable? = none, allowed: List<Text>? = none }

pub data Symbol { category: Text, terms: List<Term> }
pub type Piece = words(List<Text>) | phrase(Symbol)
pub type Source = concept(Text) | piece(Size) | variable(Variable)
pub data Shape { source: Source, roles: List<(Text, Shape)> = [] }
pub data ToyRule { result: Symbol, pieces: List<Piece>, shape: Shape?, is_word: Bool }

pub data Toy { rules: List<ToyRule> }

// A meaning, as a sorted list such as [("", "see"), ("/who", "we")].
pub type Facts = List<(Text, Text)>

// A value for each of a rule's variables.
pub type Assignment = Map<Variable, Text>

pub fn ToyRule.symbols(self) -> List<Symbol> {
  @pieces.filter_map(piece => if piece is :phrase(symbol) { copy symbol } else { none })
}

pub fn ToyRule.terms(self) -> List<Term> {
  @result.terms + @symbols().flat_map(symbol => symbol.terms)
}

// Lists a variable once for each term that has it.
pub fn ToyRule.mentions(self) -> List<Variable> { @terms().filter_map(term => term.variable) }

fn Shape.sources(self) -> List<Source> {
  [copy @source] + @roles.flat_map(((_, inner)) => inner.sources())
}

pub fn ToyRule.sources(self) -> List<Source> { @shape?.sources() else [] }

fn Variable.written(self) -> Text { "?{feature_names[@feature]}{@number}" }

fn Symbol.written(self) -> Text {
  var stated = List<Text>()
  for index, term in @terms {
    var halves = List<Text>()
    if term.variable is some(variable) { halves.push(variable.written()) }
    if term.allowed is some(allowed) { halves.push(allowed.join("|")) }
    if not halves.is_empty() { stated.push("{feature_names[index]}={halves.join(":")}") }
  }

  if stated.is_empty() { @category } else { "{@category}[{stated.join(", ")}]" }
}

fn Shape.written(self) -> Text {
  core: Text = match @source {
    :concept(name) => name
    :piece(at) => "?m{at}"
    :variable(variable) => variable.written()
  }

  if @roles.is_empty() { return core }
  "{core}({@roles.map(((role, inner)) => "{role}={inner.written()}").join(", ")})"
}

fn ToyRule.written(self) -> Text {
  means = if @shape is some(shape) { " means {shape.written()}" } else { Text("") }
  if @is_word and @pieces is [:words(words)] {
    return "word \"{words.join(" ")}\" {@result.written()}{means}"
  }

  var line = "rule {@result.written()} ="
  for index, piece in @pieces {
    line += match piece {
      :words(words) => " \"{words.join(" ")}\""
      :phrase(symbol) if symbol.category == "P" => " {symbol.written()}"
      :phrase(symbol) => " ?m{index}:{symbol.written()}"
    }
  }

  line + means
}

// Each rule is a lesson of its own.
pub fn Toy.written(self) -> Text {
  var text = "feature f: x, y, z\nfeature g: x, y, z\n"
  for index, rule in @rules { text += "lesson n{index + 1}\n{rule.written()}\n" }
  text
}

pub fn line_of(rule_index: Size) -> Int { 2 * rule_index + 4 }

pub fn all_settings() -> List<List<Text>> {
  values.flat_map(f => values.map(g => [copy f] + [copy g]))
}

pub fn ToyRule.assignments(self) -> List<Assignment> {
  var all: List<Assignment> = [Map()]
  for variable in Set.of(@mentions()) {
    all = all.flat_map(assignment => values.map(value => {
      var longer = assignment
      longer[variable] = value
      longer
    }))
  }

  all
}

pub fn Symbol.allows(self, setting: [Text], variables: Assignment) -> Bool {
  [0, 1].all(index => {
    term = @terms[index]
    (term.allowed?.has(setting[index]) else true)
      and (term.variable is not some(variable) or variables.get(variable) == setting[index])
  })
}

fn Shape.facts(self, path: Str, inner: [Facts], variables: Assignment) -> Facts {
  var facts: Facts = match @source {
    :concept(name) => [(Text(path), name)]
    :variable(variable) => [(Text(path), variables.get(variable) else panic("it's mentioned"))]
    :piece(at) => inner[at].map(((below, name)) => (path + below, copy name))
  }

  for (role, shape) in @roles { facts.append(shape.facts("{path}/{role}", inner, variables)) }
  facts
}

// Returns none if two things would be in the same place.
pub fn ToyRule.facts(self, inner: [Facts], variables: Assignment) -> Facts? {
  facts = @shape?.facts("", inner, variables) else []
  if Set.of(facts.map(fact => copy fact.0)).size < facts.size { none } else { facts.sorted() }
}

pub fn Toy.up_to_lesson(self, last: Size) -> Toy { Toy { rules: @rules[..last] } }

pub fn Toy.without_meanings(self) -> Toy {
  Toy { rules: @rules.map(rule => ToyRule { ..rule, shape: none }) }
}

pub fn Toy.without_features(self) -> Toy {
  var toy = self
  for edit rule in toy.rules {
    rule.result.terms = [Term {}, Term {}]
    for edit piece in rule.pieces {
      if edit piece is :phrase(symbol) { symbol.terms = [Term {}, Term {}] }
    }
  }

  toy
}

// Returns none unless the rule is an entry, which has nothing but words.
pub fn ToyRule.entry_words(self) -> List<Text>? {
  if not @symbols().is_empty() { return none }
  @pieces.flat_map(piece => if piece is :words(words) { copy words } else { [] })
}

// A variable in an entry's meaning stands for its feature, whatever it's called.
fn ToyRule.entry_meaning(self) -> Facts? {
  @facts([], Map.of(@mentions(), variable => (variable, "?{variable.feature}")))
}

pub fn ToyRule.is_same_word_as(self, other: ToyRule) -> Bool {
  @entry_words() is not none
    and @entry_words() == other.entry_words()
    and @result.category == other.result.category
    and @entry_meaning() == other.entry_meaning()
}

pub fn ToyRule.entry_values(self, feature: Size) -> List<Text> {
  values.filter(value => @allows_everywhere(feature, value))
}

pub fn ToyRule.allows_everywhere(self, feature: Size, value: Str) -> Bool {
  (@symbols() + [copy @result]).all(symbol => symbol.terms[feature].allowed?.has(value) else true)
}
