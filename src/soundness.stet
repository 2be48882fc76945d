// Refuses a grammar that couldn't run both ways, or that has what looks like a slip of the pen.
// Reading and making sentences rely on these checks to bind every variable, and to end.
import ./grammars { Grammar, Mistake, sentence }
import ./repeats { circular_links }
import ./rules { Part, Rule }

// What a category's rules have in common. `line` is where the first of them is.
type Category { line: Int, has_meaning: Bool, features: Set<Text> = Set() }

pub fn check(grammar: Grammar) {
  rules = grammar.rules
  categories = categories_of(rules)
  for rule in rules {
    for part in rule.parts() { check_part(rule, part, categories) }
    check_variables(rule)
  }

  top = categories.get(sentence)
    else fail Mistake { line: 1, message: "no rule makes a {sentence}" }
  if not top.has_meaning {
    fail Mistake { line: top.line, message: "a {sentence} needs a meaning" }
  }

  check_not_endless(
    grammar,
    "a word, so a reply could have endless readings",
    rule => rule.adds_no_word(),
  )
  check_not_endless(
    grammar,
    "to its meaning, so a meaning could have endless sentences",
    rule => rule.adds_no_meaning(),
  )
}

fn mistake(rule: Rule, message: Str) -> Mistake { Mistake { line: rule.line, message } }

fn categories_of(rules: [Rule]) -> Map<Text, Category> {
  var categories = Map<Text, Category>()
  for rule in rules {
    has_meaning = rule.meaning is not none
    edit category =
      categories.get_or_insert(rule.category, Category { line: rule.line, has_meaning })
    if category.has_meaning != has_meaning {
      other = if has_meaning { "doesn't" } else { "does" }
      fail mistake(
        rule,
        "every {rule.category} needs a meaning if one has, and line {category.line} {other} give one",
      )
    }

    for slot in rule.phrase_slots { category.features.add(rule.slots[slot].feature) }
  }

  categories
}

fn check_part(rule: Rule, part: Part, categories: Map<Text, Category>) {
  name = part.category
  category = categories.get(name) else fail mistake(rule, "no word or rule makes a {name}")
  for slot in part.slots {
    feature = rule.slots[slot].feature
    if not category.features.has(feature) {
      fail mistake(rule, "no {name} has the feature {feature}")
    }
  }

  if category.has_meaning and part.variable is none {
    fail mistake(rule, "the meaning of {name} would be lost. Name it, as in ?x:{name}")
  }

  if not category.has_meaning and part.variable is some(variable) {
    fail mistake(rule, "{name} has no meaning for {variable} to stand for")
  }
}

fn check_variables(rule: Rule) {
  parts = rule.parts()
  used = rule.meaning?.variables() else []
  var bound = rule.slots_by_variable.keys()
  for part in parts {
    variable = part.variable else continue
    if bound.has(variable) { fail mistake(rule, "{variable} stands for two things") }
    if not used.has(variable) {
      fail mistake(rule, "{variable} is left out of the rule's meaning")
    }

    bound.push(variable)
  }

  for variable in used {
    if not bound.has(variable) { fail mistake(rule, "nothing gives {variable} a value") }
  }

  // A misspelled variable would otherwise turn an agreement off without a word.
  mentions = rule.phrase_slots + parts.flat_map(part => part.slots)
  for variable, slot in rule.slots_by_variable {
    if mentions.count(mention => mention == slot) == 1 and not used.has(variable) {
      fail mistake(rule, "{variable} is used only once, so nothing agrees with it")
    }
  }
}

// Fails if rules that all pass `adds_nothing` can repeat without end.
fn check_not_endless(grammar: Grammar, addition: Str, adds_nothing: fn(Rule) -> Bool) {
  chain = grammar.repeats.endless_chain(circular_links(grammar.rules, adds_nothing))

  // The message begins at the latest rule for whichever of their categories comes first in the
  // file.
  start = chain.find_min_by(link => {
    place = grammar.rules.find_where(rule => rule.category == link.rule.category)
    (place else panic("it has this rule"), -link.rule.line)
  }) else return

  first = chain[start].rule
  inner = (chain[start..] + chain[..start]).map(link => " from {link.part.category}").join("")
  fail mistake(
    first,
    "rules can make {first.category}{inner} without adding {addition}: no feature stops the endless repeating",
  )
}
