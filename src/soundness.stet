// Refuses a grammar that couldn't run both ways, or that has what looks like a slip of the pen.
// Reading and making sentences rely on these checks to bind every variable, and to end.
import graph
import ./grammars { Mistake, sentence }
import ./rules { Part, Rule }

// What a category's rules have in common. `line` is where the first of them is.
type Category { line: Int, has_meaning: Bool, features: Set<Text> = Set() }

pub fn check(rules: [Rule]) {
  categories = categories_of(rules)
  for rule in rules {
    for part in rule.parts() { check_part(rule, part, categories) }
    check_variables(rule)
  }

  top = categories.get(sentence)
    else fail Mistake { line: 1, message: "no rule makes a {sentence}" }
  if not top.has_meaning {
    fail Mistake { line: top.line, message: "a {sentence} needs a meaning" }
  }

  check_no_cycle(rules, "a word, so a reply could have endless readings", adds_no_word)
  check_no_cycle(
    rules,
    "to its meaning, so a meaning could have endless sentences",
    adds_no_meaning,
  )
}

fn mistake(rule: Rule, message: Str) -> Mistake { Mistake { line: rule.line, message } }

fn categories_of(rules: [Rule]) -> Map<Text, Category> {
  var categories = Map<Text, Category>()
  for rule in rules {
    has_meaning = rule.meaning is not none
    edit category =
      categories.get_or_insert(rule.category, Category { line: rule.line, has_meaning })
    if category.has_meaning != has_meaning {
      other = if has_meaning { "doesn't" } else { "does" }
      fail mistake(
        rule,
        "every {rule.category} needs a meaning if one has, and line {category.line} {other} give one",
      )
    }

    for slot in rule.phrase_slots { category.features.add(rule.slots[slot].feature) }
  }

  categories
}

fn check_part(rule: Rule, part: Part, categories: Map<Text, Category>) {
  name = part.category
  category = categories.get(name) else fail mistake(rule, "no word or rule makes a {name}")
  for slot in part.slots {
    feature = rule.slots[slot].feature
    if not category.features.has(feature) {
      fail mistake(rule, "no {name} has the feature {feature}")
    }
  }

  if category.has_meaning and part.variable is none {
    fail mistake(rule, "the meaning of {name} would be lost. Name it, as in ?x:{name}")
  }

  if not category.has_meaning and part.variable is some(variable) {
    fail mistake(rule, "{name} has no meaning for {variable} to stand for")
  }
}

fn check_variables(rule: Rule) {
  parts = rule.parts()
  used = rule.meaning?.variables() else []
  var bound = rule.slots_by_variable.keys()
  for part in parts {
    variable = part.variable else continue
    if bound.has(variable) { fail mistake(rule, "{variable} stands for two things") }
    if not used.has(variable) {
      fail mistake(rule, "{variable} is left out of the rule's meaning")
    }

    bound.push(variable)
  }

  for variable in used {
    if not bound.has(variable) { fail mistake(rule, "nothing gives {variable} a value") }
  }

  // A misspelled variable would otherwise turn an agreement off without a word.
  mentions = rule.phrase_slots + parts.flat_map(part => part.slots)
  for variable, slot in rule.slots_by_variable {
    if mentions.count(mention => mention == slot) == 1 and not used.has(variable) {
      fail mistake(rule, "{variable} is used only once, so nothing agrees with it")
    }
  }
}

fn adds_no_word(rule: Rule) -> Bool { rule.items.size == 1 }

fn adds_no_meaning(rule: Rule) -> Bool {
  pattern = rule.meaning else return true
  pattern.roles.is_empty()
}

// Fails if a category can be made from itself by rules that all pass `adds_nothing`.
fn check_no_cycle(rules: [Rule], addition: Str, adds_nothing: fn(Rule) -> Bool) {
  var lines_by_edge = Map<(Text, Text), Int>()
  for rule in rules {
    if not adds_nothing(rule) { continue }
    for part in rule.parts() { lines_by_edge[(rule.category, part.category)] = rule.line }
  }

  names = Set.of(rules.map(rule => rule.category)).keys()
  :cycle(cycle) = graph.dependency_order(names, lines_by_edge.keys()) else return
  circuit = cycle + [cycle[0]]
  line = lines_by_edge.get((circuit[0], circuit[1])) else panic("a cycle is made of edges")
  path = circuit.join(" from ")
  fail Mistake { line, message: "rules can make {path} without adding {addition}" }
}
