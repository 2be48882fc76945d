// A slow, plain account of what a grammar means, which shares no code with the program. It makes up
// a small grammar, and lists all of its short sentences by trying every value of every feature.
import random { Rng }

pub const vocabulary: List<Text> = ["ba", "bā", "lo"]
pub const max_words = 4

const feature_names: List<Text> = ["f", "g"]
const values: List<Text> = ["x", "y", "z"]
const roles: List<Text> = ["p", "q", "r", "s"]

// P is the category that has no meaning.
const categories: List<Text> = ["Sentence", "A", "P"]

// A rule has up to two variables for each feature.
type Variable { feature: Size, number: Size }

// What a rule says about one feature of one phrase. It may say nothing, or give a variable, some
// values, or both.
type Term { variable: Variable? = none, allowed: List<Text>? = none }

type Symbol { category: Text, terms: List<Term> }
type Piece = words(List<Text>) | phrase(Symbol)
type Source = concept(Text) | piece(Size) | variable(Variable)
type Shape { source: Source, roles: List<(Text, Shape)> = [] }
type ToyRule { result: Symbol, pieces: List<Piece>, shape: Shape?, is_word: Bool }

pub type Toy { rules: List<ToyRule> }

// A meaning, as a sorted list such as [("", "see"), ("/who", "we")].
pub type Facts = List<(Text, Text)>

// `setting` has a value for every feature.
type Phrase { category: Text, setting: List<Text>, words: List<Text>, facts: Facts }

// A value for each of a rule's variables.
type Assignment = Map<Variable, Text>

fn ToyRule.symbols(self) -> List<Symbol> {
  @pieces.filter_map(piece => if piece is :phrase(symbol) { copy symbol } else { none })
}

fn ToyRule.terms(self) -> List<Term> { @result.terms + @symbols().flat_map(symbol => symbol.terms) }

// Lists a variable once for each term that has it.
fn ToyRule.mentions(self) -> List<Variable> { @terms().filter_map(term => term.variable) }

fn Shape.sources(self) -> List<Source> {
  [copy @source] + @roles.flat_map(((_, inner)) => inner.sources())
}

fn ToyRule.sources(self) -> List<Source> { @shape?.sources() else [] }

fn pick(edit rng: Rng, choices: [Text]) -> Text { choices[rng.below(choices.size)] }

fn random_symbol(edit rng: Rng, category: Str, variable_chance: F64) -> Symbol {
  terms = List.filled_by(feature_names.size, feature => {
    var term = Term {}
    if rng.chance(variable_chance) {
      term.variable = Variable { feature, number: if rng.chance(0.35) { 1 } else { 0 } }
    }

    if rng.chance(if term.variable is none { 0.5 } else { 0.25 }) {
      term.allowed = rng.sample(values, 1 + rng.below(2))
    }

    term
  })

  Symbol { category, terms }
}

// The first source is the core, and each of the others fills a role or goes inside one.
fn random_shape(edit rng: Rng, sources: [Source]) -> Shape {
  var shape = Shape { source: sources[0] }, at = 1
  for role in rng.sample(roles, roles.size) {
    left = sources.size - at
    if left == 0 { break }
    count = if shape.roles.size == roles.size - 1 { left } else { 1 + rng.below(min(left, 2)) }
    shape.roles.push((role, random_shape(edit rng, sources[at..at + count])))
    at += count
  }

  shape
}

fn any_rule(edit rng: Rng, category: Str, is_word: Bool) -> ToyRule {
  var pieces = List<Piece>(), sources = List<Source>()
  for index in 0..(if is_word { 1 } else { 1 + rng.below(3) }) {
    if is_word or rng.chance(0.2) {
      count = if rng.chance(0.2) { 2 } else { 1 }
      pieces.push(:words(List.filled_by(count, _ => pick(edit rng, vocabulary))))
      continue
    }

    inner = if category == "P" { Text("P") } else { pick(edit rng, categories) }
    pieces.push(:phrase(random_symbol(edit rng, inner, 0.6)))
    if inner != "P" { sources.push(:piece(index)) }
  }

  result = random_symbol(edit rng, category, if is_word { 0.05 } else { 0.5 })
  var rule = ToyRule { result, pieces, shape: none, is_word }
  if category == "P" { return rule }

  if rng.choice(rule.mentions()) is some(variable) and rng.chance(0.4) {
    sources.push(:variable(variable))
  }

  if rng.choice(sources) is some(again) and rng.chance(0.2) { sources.push(again) }
  if sources.is_empty() or rng.chance(0.3) { sources.push(:concept(pick(edit rng, ["k", "x"]))) }
  rng.shuffle(edit sources)
  rule.shape = random_shape(edit rng, sources)
  rule
}

// Whether a variable agrees with nothing, or has no value left.
fn ToyRule.has_useless_variable(self) -> Bool {
  @mentions().any(variable => {
    terms = @terms().filter(term => term.variable == variable)
    (terms.size == 1 and not @sources().has(:variable(variable)))
      or not values.any(value => terms.all(term => term.allowed?.has(value) else true))
  })
}

// Most rules with a useless variable are drawn again, or few grammars would be accepted.
fn random_rule(edit rng: Rng, category: Str, is_word: Bool) -> ToyRule {
  loop {
    rule = any_rule(edit rng, category, is_word)
    if not rule.has_useless_variable() or rng.chance(0.02) { return rule }
  }
}

// The grammar may be one that the program refuses.
pub fn Toy.random(edit rng: Rng) -> Toy {
  var rules = ["A", "A", "P", "P"].map(category => random_rule(edit rng, category, true))
  rules.push(random_rule(edit rng, "Sentence", false))
  for _ in 0..2 {
    rules.push(random_rule(edit rng, pick(edit rng, categories[..2]), false))
  }

  rules.push(random_rule(edit rng, pick(edit rng, categories), rng.chance(0.5)))
  while rng.chance(0.5) { rules.push(random_repeater(edit rng)) }
  Toy { rules }
}

// A rule that holds its own category, and adds no word or no meaning. Only features can stop it.
fn random_repeater(edit rng: Rng) -> ToyRule {
  category = pick(edit rng, categories)
  loop {
    rule = random_rule(edit rng, category, false)
    if not (rule.has(:own_category_and_no_word) or rule.has(:own_category_and_no_meaning)) {
      continue
    }

    // Most that can repeat by themselves are drawn again, or few would be accepted.
    if not Toy { rules: [rule] }.can_repeat(_ => true) or rng.chance(0.1) { return rule }
  }
}

fn Variable.written(self) -> Text { "?{feature_names[@feature]}{@number}" }

fn Symbol.written(self) -> Text {
  var stated = List<Text>()
  for index, term in @terms {
    var halves = List<Text>()
    if term.variable is some(variable) { halves.push(variable.written()) }
    if term.allowed is some(allowed) { halves.push(allowed.join("|")) }
    if not halves.is_empty() { stated.push("{feature_names[index]}={halves.join(":")}") }
  }

  if stated.is_empty() { @category } else { "{@category}[{stated.join(", ")}]" }
}

fn Shape.written(self) -> Text {
  core: Text = match @source {
    :concept(name) => name
    :piece(at) => "?m{at}"
    :variable(variable) => variable.written()
  }

  if @roles.is_empty() { return core }
  "{core}({@roles.map(((role, inner)) => "{role}={inner.written()}").join(", ")})"
}

fn ToyRule.written(self) -> Text {
  means = if @shape is some(shape) { " means {shape.written()}" } else { Text("") }
  if @is_word and @pieces is [:words(words)] {
    return "word \"{words.join(" ")}\" {@result.written()}{means}"
  }

  var line = "rule {@result.written()} ="
  for index, piece in @pieces {
    line += match piece {
      :words(words) => " \"{words.join(" ")}\""
      :phrase(symbol) if symbol.category == "P" => " {symbol.written()}"
      :phrase(symbol) => " ?m{index}:{symbol.written()}"
    }
  }

  line + means
}

// Each rule is a lesson of its own.
pub fn Toy.written(self) -> Text {
  var text = "feature f: x, y, z\nfeature g: x, y, z\n"
  for index, rule in @rules { text += "lesson n{index + 1}\n{rule.written()}\n" }
  text
}

fn line_of(rule_index: Size) -> Int { 2 * rule_index + 4 }

fn all_settings() -> List<List<Text>> { values.flat_map(f => values.map(g => [copy f] + [copy g])) }

fn ToyRule.assignments(self) -> List<Assignment> {
  var all: List<Assignment> = [Map()]
  for variable in Set.of(@mentions()) {
    all = all.flat_map(assignment => values.map(value => {
      var longer = assignment
      longer[variable] = value
      longer
    }))
  }

  all
}

fn Symbol.allows(self, setting: [Text], variables: Assignment) -> Bool {
  [0, 1].all(index => {
    term = @terms[index]
    (term.allowed?.has(setting[index]) else true)
      and (term.variable is not some(variable) or variables.get(variable) == setting[index])
  })
}

fn Shape.facts(self, path: Str, inner: [Facts], variables: Assignment) -> Facts {
  var facts: Facts = match @source {
    :concept(name) => [(Text(path), name)]
    :variable(variable) => [(Text(path), variables.get(variable) else panic("it's mentioned"))]
    :piece(at) => inner[at].map(((below, name)) => (path + below, copy name))
  }

  for (role, shape) in @roles { facts.append(shape.facts("{path}/{role}", inner, variables)) }
  facts
}

// Returns none if two things would be in the same place.
fn ToyRule.facts(self, inner: [Facts], variables: Assignment) -> Facts? {
  facts = @shape?.facts("", inner, variables) else []
  if Set.of(facts.map(fact => copy fact.0)).size < facts.size { none } else { facts.sorted() }
}

type Row { words: List<Text>, inner: List<Facts> }

fn ToyRule.apply(self, known: [Phrase], variables: Assignment, longest: Size) -> List<Phrase> {
  var rows: List<Row> = [Row { words: [], inner: [] }]
  for piece in @pieces {
    var options = Set<(List<Text>, Facts)>()
    match piece {
      :words(words) => options.add((words, []))
      :phrase(symbol) => for phrase in known {
        if phrase.category == symbol.category and symbol.allows(phrase.setting, variables) {
          options.add((phrase.words, phrase.facts))
        }
      }
    }

    var longer = List<Row>()
    for row in rows {
      for (words, facts) in options {
        if row.words.size + words.size > longest { continue }
        longer.push(Row { words: row.words + words, inner: row.inner + [copy facts] })
      }
    }

    rows = longer
  }

  var phrases = List<Phrase>()
  settings = all_settings().filter(setting => @result.allows(setting, variables))
  for row in rows {
    facts = @facts(row.inner, variables) else continue
    for setting in settings {
      phrases.push(Phrase { category: @result.category, setting, words: row.words, facts })
    }
  }

  phrases
}

// Every sentence of up to `longest` words, once with each of its meanings.
pub fn Toy.sentences(self, longest: Size = max_words) -> Set<(Text, Facts)> {
  var known = Set<Phrase>()
  loop {
    before = known.keys()
    for rule in @rules {
      for variables in rule.assignments() { known.extend(rule.apply(before, variables, longest)) }
    }

    if known.size == before.size { break }
  }

  whole = known.filter(phrase => phrase.category == "Sentence")
  Set.of(whole.map(phrase => (phrase.words.join(" "), copy phrase.facts)))
}

pub fn all_short_texts() -> List<Text> {
  var all = vocabulary, longest = vocabulary
  for _ in 1..max_words {
    longest = longest.flat_map(start => vocabulary.map(word => "{start} {word}"))
    all.extend(longest)
  }

  all
}

pub fn Toy.texts(self) -> Set<Text> { Set.of(@sentences().map(pair => copy pair.0)) }

pub fn Toy.up_to_lesson(self, last: Size) -> Toy { Toy { rules: @rules[..last] } }

pub fn Toy.without_meanings(self) -> Toy {
  Toy { rules: @rules.map(rule => ToyRule { ..rule, shape: none }) }
}

pub fn Toy.without_features(self) -> Toy {
  var toy = self
  for edit rule in toy.rules {
    rule.result.terms = [Term {}, Term {}]
    for edit piece in rule.pieces {
      if edit piece is :phrase(symbol) { symbol.terms = [Term {}, Term {}] }
    }
  }

  toy
}

// The parts of the notation that a small random grammar could easily go without.
pub type Construct =
  | several_words
  | limited_variable
  | two_variables
  | nested_pattern
  | meaning_used_twice
  | own_category_and_no_word
  | own_category_and_no_meaning

fn ToyRule.has_own_category(self) -> Bool {
  @symbols().any(symbol => symbol.category == @result.category)
}

fn ToyRule.has(self, construct: Construct) -> Bool {
  match construct {
    :several_words => @pieces.any(piece => piece is :words(words) and words.size > 1)
    :limited_variable =>
      @terms().any(term => term.variable is not none and term.allowed is not none)
    :two_variables => @mentions().any(first => {
      first.number == 0 and @mentions().has(Variable { ..first, number: 1 })
    })
    :nested_pattern => @shape?.roles.any(((_, inner)) => not inner.roles.is_empty()) else false
    :meaning_used_twice => @sources().any(source => {
      source is :piece(_) and @sources().count(other => other == source) > 1
    })
    :own_category_and_no_word => @has_own_category() and @pieces.size == 1
    :own_category_and_no_meaning => @has_own_category() and @sources().size <= 1
  }
}

// Whether some short sentence needs a rule that has the construct.
pub fn Toy.relies_on(self, construct: Construct) -> Bool {
  others = Toy { rules: @rules.filter(rule => not rule.has(construct)) }
  others.rules.size < @rules.size and others.sentences() != @sentences()
}

// A category, with a value for every feature.
type Form = (Text, List<Text>)

fn Symbol.is_one_of(self, forms: Set<Form>, variables: Assignment) -> Bool {
  forms.any(form => form.0 == @category and @allows(form.1, variables))
}

// Begins with every form, and strikes out those that no rule can make from the ones that are left.
fn Toy.lasting_forms(self, can_apply: fn(ToyRule, Assignment, Set<Form>) -> Bool) -> Set<Form> {
  settings = all_settings()
  var forms = Set.of(categories.flat_map(name => settings.map(own => (copy name, copy own))))
  loop {
    var made = Set<Form>()
    for rule in @rules {
      for variables in rule.assignments() {
        if not can_apply(rule, variables, forms) { continue }
        for setting in settings {
          if rule.result.allows(setting, variables) { made.add((rule.result.category, setting)) }
        }
      }
    }

    if made == forms { return forms }
    forms = made
  }
}

// Whether phrases can be inside one another without end, by rules that all pass `counts`.
fn Toy.can_repeat(self, counts: fn(ToyRule) -> Bool) -> Bool {
  markers = Toy { rules: @rules.filter(rule => rule.result.category == "P") }.lasting_forms(
    (rule, variables, left) => {
      rule.symbols().all(symbol => symbol.is_one_of(left, variables))
    }
  )
  endless = Toy { rules: @rules.filter(counts) }.lasting_forms((rule, variables, left) => {
    rule.symbols().any(symbol => symbol.is_one_of(left, variables))
      and rule.symbols()
        .all(symbol => symbol.category != "P" or symbol.is_one_of(markers, variables))
  })

  not endless.is_empty()
}

fn Term.is_stated(self) -> Bool { @variable is not none or @allowed is not none }

fn Toy.has_feature(self, category: Str, feature: Size) -> Bool {
  @rules.any(rule => rule.result.category == category and rule.result.terms[feature].is_stated())
}

// Whether the program should accept the grammar.
pub fn Toy.is_sound(self) -> Bool {
  asks_for_missing_feature = @rules.flat_map(rule => rule.symbols()).any(symbol => {
    [0, 1].any(feature => {
      symbol.terms[feature].is_stated() and not @has_feature(symbol.category, feature)
    })
  })

  not (asks_for_missing_feature
    or @rules.any(rule => rule.has_useless_variable())
    or @can_repeat(rule => rule.pieces.size == 1)
    or @can_repeat(rule => rule.sources().size <= 1))
}

// Returns none unless the rule is an entry, which has nothing but words.
fn ToyRule.entry_words(self) -> List<Text>? {
  if not @symbols().is_empty() { return none }
  @pieces.flat_map(piece => if piece is :words(words) { copy words } else { [] })
}

// A variable in an entry's meaning stands for its feature, whatever it's called.
fn ToyRule.entry_meaning(self) -> Facts? {
  @facts([], Map.of(@mentions(), variable => (variable, "?{variable.feature}")))
}

fn ToyRule.is_same_word_as(self, other: ToyRule) -> Bool {
  @entry_words() is not none
    and @entry_words() == other.entry_words()
    and @result.category == other.result.category
    and @entry_meaning() == other.entry_meaning()
}

fn ToyRule.entry_values(self, feature: Size) -> List<Text> {
  values.filter(value => @allows_everywhere(feature, value))
}

// Each grammar that can come of joining entries which differ in at most one feature, until no more
// can be joined. The later entry moves to a category that nothing uses, so that lines stay put.
pub fn Toy.joinings(self) -> List<Toy> {
  var all = List<Toy>()
  for later, second in @rules {
    for earlier, first in @rules[..later] {
      if not first.is_same_word_as(second) { continue }
      if [0, 1].all(feature => first.entry_values(feature) != second.entry_values(feature)) {
        continue
      }

      var toy = self
      for feature, edit term in toy.rules[earlier].result.terms {
        term.allowed = first.entry_values(feature) + second.entry_values(feature)
      }

      toy.rules[later].result.category = "Unused{later}"
      all.append(toy.joinings())
    }
  }

  if all.is_empty() { [copy self] } else { all }
}

// Deals out one feature's values among several entries, for each word that has just one. The new
// entries go in new lessons at the end, and may overlap.
pub fn Toy.with_entries_split(self, edit rng: Rng) -> Toy {
  var toy = self
  for index, rule in @rules {
    if @rules.count(other => rule.is_same_word_as(other)) != 1 { continue }
    feature = rng.below(feature_names.size)
    allowed = rule.entry_values(feature)
    for at, value in rng.sample(allowed, allowed.size) {
      var entry = copy rule
      entry.result.terms[feature].allowed = [copy value] + rng.sample(allowed, rng.below(2))
      if at == 0 { toy.rules[index] = entry } else { toy.rules.push(entry) }
    }
  }

  toy
}

// Adds a few entries for the same words, each with other values for one feature or both.
pub fn Toy.with_more_entries(self, edit rng: Rng) -> Toy {
  var toy = self
  for _ in 0..3 {
    var entry = rng.choice(@rules.filter(rule => rule.is_word)) else panic("a toy has words")
    for _ in 0..1 + rng.below(2) {
      entry.result.terms[rng.below(feature_names.size)].allowed = rng.sample(values, 1)
    }

    toy.rules.push(entry)
  }

  toy
}

fn ToyRule.allows_everywhere(self, feature: Size, value: Str) -> Bool {
  (@symbols() + [copy @result]).all(symbol => symbol.terms[feature].allowed?.has(value) else true)
}

// For each of a word's entries, the values that neither it nor a rule on one of the lines excludes.
pub fn Toy.values_by_entry(self, word: Str, feature_name: Str, lines: [Int]) -> List<List<Text>> {
  feature = feature_names.find(feature_name) else panic("it's one of the features")
  var named = List<ToyRule>()
  for index, rule in @rules {
    if lines.has(line_of(index)) { named.push(rule) }
  }

  entries = @rules.filter(rule => {
    rule.entry_words() == [Text(word)] and categories.has(rule.result.category)
  })

  entries.map(entry => values.filter(value => {
    (named + [copy entry]).all(rule => rule.allows_everywhere(feature, value))
  }))
}

// One way to group some words as a phrase, whether or not their features agree. It has the values
// that each feature is left with, the one-part rules to blame for those, and a line for each clash.
pub data Fit {
  words: List<Text>,
  values: List<List<Text>>,
  blamed: List<List<Int>>,
  clashes: List<Text>,
}

// Lists every grouping, and drops none along the way for having too many clashes. It only leaves
// out those in which rules of one part bring some words back to a category and values that they
// had.
pub fn Toy.fits(self, category: Str, words: [Text]) -> List<Fit> {
  var stacks = List<List<(Text, Fit)>>()  // Each has the outermost phrase first.
  for index, rule in @rules {
    if rule.pieces is [:phrase(_)] or not @can_lead_to(rule.result.category, category) { continue }
    for parts in @ways_to_cover(rule.pieces, words) {
      stacks.push([(rule.result.category, rule.fit(line_of(index), words, parts))])
    }
  }

  var fits = Set<Fit>()
  while stacks.pop() is some(stack) {
    (inner_category, inner) = stack[0]
    if inner_category == category { fits.add(inner) }
    for index, rule in @rules {
      [:phrase(symbol)] = rule.pieces else continue
      if symbol.category != inner_category { continue }
      fit = rule.fit(line_of(index), words, [inner])
      if not stack.any(had => had.0 == rule.result.category and had.1.values == fit.values) {
        stacks.push([(copy rule.result.category, fit)] + stack)
      }
    }
  }

  fits.keys()
}

// This only saves time.
fn Toy.can_lead_to(self, inner: Str, outer: Str) -> Bool {
  inner == outer or @rules.any(rule => rule.pieces is [:phrase(only)] and only.category == inner)
}

// Each way has a fit for each of the pieces that's a phrase.
fn Toy.ways_to_cover(self, pieces: [Piece], words: [Text]) -> List<List<Fit>> {
  if pieces.is_empty() {
    return if words.is_empty() { [[]] } else { [] }
  }

  var ways = List<List<Fit>>()
  for size in 1..=words.size - (pieces.size - 1) {
    for rest in @ways_to_cover(pieces[1..], words[size..]) {
      match pieces[0] {
        :words(spelled) => if spelled == words[..size] { ways.push(rest) }
        :phrase(symbol) => for fit in @fits(symbol.category, words[..size]) {
          ways.push([copy fit] + rest)
        }
      }
    }
  }

  ways
}

// `witnesses` are the earlier parts that have narrowed a term's variable.
fn allowed_by(witnesses: [Fit], feature: Size) -> List<Text> {
  values.filter(value => witnesses.all(witness => witness.values[feature].has(value)))
}

fn ToyRule.values_left(self, term: Term, feature: Size, witnesses: [Fit]) -> List<Text> {
  linked = @terms().filter(other => term.variable is not none and other.variable == term.variable)
  allowed_by(witnesses, feature)
    .filter(value => (linked + [copy term]).all(other => other.allowed?.has(value) else true))
}

fn Fit.quoted(self, feature: Size) -> Text {
  quote = "\"{@words.join(" ")}\""
  lines = @blamed[feature].map(line => "{line}")
  if lines.is_empty() { return quote }
  plural = if lines.size > 1 { "s" } else { "" }
  "{quote} (by the rule{plural} on line{plural} {lines.join(" and ")})"
}

// Goes through the parts from left to right. One that clashes has no effect on those after it.
fn ToyRule.fit(self, line: Int, words: [Text], parts: [Fit]) -> Fit {
  var clashes = parts.flat_map(part => part.clashes)
  var witnesses = Map<Variable?, List<Fit>>()
  for index, symbol in @symbols() {
    part = parts[index]
    for feature, term in symbol.terms {
      earlier: List<Fit> = witnesses.get(term.variable) else []
      left = @values_left(term, feature, earlier)
      found = part.values[feature]
      if not left.any(value => found.has(value)) {
        // Whatever is named has to account for the values shown.
        var named = earlier.map(witness => witness.quoted(feature))
        if allowed_by(earlier, feature) != left { named.push("the rule on line {line}") }
        need = "{named.join(" with ")} calls for {left.join(" or ")}"
        clashes.push(
          "  {feature_names[feature]}: {need}, but {part.quoted(feature)} is {found.join(" or ")}"
        )
      } else if term.variable is not none and not left.all(value => found.has(value)) {
        witnesses[term.variable] = earlier + [copy part]
      }
    }
  }

  left = List.filled_by(feature_names.size, feature => {
    term = @result.terms[feature]
    @values_left(term, feature, witnesses.get(term.variable) else [])
  })

  var blamed: List<List<Int>> = [[], []]
  if @pieces is [:phrase(_)] {
    for feature, term in @result.terms {
      blamed[feature] = parts[0].blamed[feature]
      if parts[0].values[feature].any(value => not left[feature].has(value)) {
        blamed[feature].push(line)
      }

      if not blamed[feature].is_empty() and @values_left(term, feature, []) == left[feature] {
        blamed[feature] = [line]
      }
    }
  }

  Fit { words, values: left, blamed, clashes: clashes.sorted() }
}
