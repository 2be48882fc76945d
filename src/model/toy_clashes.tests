// Works out the clashes in every way of fitting some words to a toy grammar.
import ./toys { Piece, Term, Toy, ToyRule, Variable, categories, feature_names, line_of, values }

// Each grammar that can come of joining entries which differ in at most one feature, until no more
// can be joined. The later entry moves to a category that nothing uses, so that lines stay put.
pub fn joinings_of(toy: Toy) -> List<Toy> {
  var all = List<Toy>()
  for later, second in toy.rules {
    for earlier, first in toy.rules[..later] {
      if not first.is_same_word_as(second) { continue }
      if [0, 1].all(feature => first.entry_values(feature) != second.entry_values(feature)) {
        continue
      }

      var joined = toy
      for feature, edit term in joined.rules[earlier].result.terms {
        term.allowed = first.entry_values(feature) + second.entry_values(feature)
      }

      joined.rules[later].result.category = "Unused{later}"
      all.append(joinings_of(joined))
    }
  }

  if all.is_empty() { [copy toy] } else { all }
}

// For each of a word's entries, the values that neither it nor a rule on one of the lines excludes.
pub fn values_by_entry(toy: Toy, word: Str, feature_name: Str, lines: [Int]) -> List<List<Text>> {
  feature = feature_names.find(feature_name) else panic("it's one of the features")
  var named = List<ToyRule>()
  for index, rule in toy.rules {
    if lines.has(line_of(index)) { named.push(rule) }
  }

  entries = toy.rules.filter(rule => {
    rule.entry_words() == [Text(word)] and categories.has(rule.result.category)
  })

  entries.map(entry => values.filter(value => {
    (named + [copy entry]).all(rule => rule.allows_everywhere(feature, value))
  }))
}

// One way to group some words as a phrase, whether or not their features agree. It has the values
// that each feature is left with, the one-part rules to blame for those, and a line for each clash.
pub data Fit {
  words: List<Text>,
  values: List<List<Text>>,
  blamed: List<List<Int>>,
  clashes: List<Text>,
}

// Lists every grouping, and drops none along the way for having too many clashes. It only leaves
// out those in which rules of one part bring some words back to a category and values that they
// had.
pub fn fits_of(toy: Toy, category: Str, words: [Text]) -> List<Fit> {
  var stacks = List<List<(Text, Fit)>>()  // Each has the outermost phrase first.
  for index, rule in toy.rules {
    if rule.pieces is [:phrase(_)] or not toy.can_lead_to(rule.result.category, category) {
      continue
    }

    for parts in toy.ways_to_cover(rule.pieces, words) {
      stacks.push([(rule.result.category, rule.fit(line_of(index), words, parts))])
    }
  }

  var fits = Set<Fit>()
  while stacks.pop() is some(stack) {
    (inner_category, inner) = stack[0]
    if inner_category == category { fits.add(inner) }
    for index, rule in toy.rules {
      [:phrase(symbol)] = rule.pieces else continue
      if symbol.category != inner_category { continue }
      fit = rule.fit(line_of(index), words, [inner])
      if not stack.any(had => had.0 == rule.result.category and had.1.values == fit.values) {
        stacks.push([(copy rule.result.category, fit)] + stack)
      }
    }
  }

  fits.keys()
}

// This only saves time.
fn Toy.can_lead_to(self, inner: Str, outer: Str) -> Bool {
  inner == outer or @rules.any(rule => rule.pieces is [:phrase(only)] and only.category == inner)
}

// Each way has a fit for each of the pieces that's a phrase.
fn Toy.ways_to_cover(self, pieces: [Piece], words: [Text]) -> List<List<Fit>> {
  if pieces.is_empty() {
    return if words.is_empty() { [[]] } else { [] }
  }

  var ways = List<List<Fit>>()
  for size in 1..=words.size - (pieces.size - 1) {
    for rest in @ways_to_cover(pieces[1..], words[size..]) {
      match pieces[0] {
        :words(spelled) => if spelled == words[..size] { ways.push(rest) }
        :phrase(symbol) => for fit in fits_of(self, symbol.category, words[..size]) {
          ways.push([copy fit] + rest)
        }
      }
    }
  }

  ways
}

// `witnesses` are the earlier parts that have narrowed a term's variable.
fn allowed_by(witnesses: [Fit], feature: Size) -> List<Text> {
  values.filter(value => witnesses.all(witness => witness.values[feature].has(value)))
}

fn ToyRule.values_left(self, term: Term, feature: Size, witnesses: [Fit]) -> List<Text> {
  linked = @terms().filter(other => term.variable is not none and other.variable == term.variable)
  allowed_by(witnesses, feature)
    .filter(value => (linked + [copy term]).all(other => other.allowed?.has(value) else true))
}

fn Fit.quoted(self, feature: Size) -> Text {
  quote = "\"{@words.join(" ")}\""
  lines = @blamed[feature].map(line => "{line}")
  if lines.is_empty() { return quote }
  plural = if lines.size > 1 { "s" } else { "" }
  "{quote} (by the rule{plural} on line{plural} {lines.join(" and ")})"
}

// Goes through the parts from left to right. One that clashes has no effect on those after it.
fn ToyRule.fit(self, line: Int, words: [Text], parts: [Fit]) -> Fit {
  var clashes = parts.flat_map(part => part.clashes)
  var witnesses = Map<Variable?, List<Fit>>()
  for index, symbol in @symbols() {
    part = parts[index]
    for feature, term in symbol.terms {
      earlier: List<Fit> = witnesses.get(term.variable) else []
      left = @values_left(term, feature, earlier)
      found = part.values[feature]
      if not left.any(value => found.has(value)) {
        // Whatever is named has to account for the values shown.
        var named = earlier.map(witness => witness.quoted(feature))
        if allowed_by(earlier, feature) != left { named.push("the rule on line {line}") }
        need = "{named.join(" with ")} calls for {left.join(" or ")}"
        clashes.push(
          "  {feature_names[feature]}: {need}, but {part.quoted(feature)} is {found.join(" or ")}"
        )
      } else if term.variable is not none and not left.all(value => found.has(value)) {
        witnesses[term.variable] = earlier + [copy part]
      }
    }
  }

  left = List.filled_by(feature_names.size, feature => {
    term = @result.terms[feature]
    @values_left(term, feature, witnesses.get(term.variable) else [])
  })

  var blamed: List<List<Int>> = [[], []]
  if @pieces is [:phrase(_)] {
    for feature, term in @result.terms {
      blamed[feature] = parts[0].blamed[feature]
      if parts[0].values[feature].any(value => not left[feature].has(value)) {
        blamed[feature].push(line)
      }

      if not blamed[feature].is_empty() and @values_left(term, feature, []) == left[feature] {
        blamed[feature] = [line]
      }
    }
  }

  Fit { words, values: left, blamed, clashes: clashes.sorted() }
}
