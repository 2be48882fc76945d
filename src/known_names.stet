// Refuses a name that no meaning could have. In a blank's list, a misspelled name would lose its
// questions without a word. In a gloss, it would leave a prompt that doesn't match its answer.
import ./glosses { Gloss }
import ./grammars { Grammar, Mistake }
import ./patterns { Pattern }
import ./templates { NameList, Template }

pub data UnknownName { message: Text }

table NameKind | description: Str {
  concept      | "a feature's value, or a word's or rule's concept"
  role         | "a role in a word's or rule's meaning"
}

// A vocabulary can be large, so each kind of name is only gathered once it's needed.
type Checker { grammar: read Grammar, known: Map<NameKind, Set<Text>> = Map() }

// Checks all the blanks' lists, in the order of the file, and then the rest of each gloss.
pub fn check_grammar(grammar: Grammar) {
  var checker = Checker { grammar }
  for (line, list) in lists_with_lines(grammar) {
    checker.check_list(list) catch e { fail Mistake { line, message: e.message } }
  }

  for gloss in grammar.glossary.glosses {
    checker.check_gloss(gloss) catch e { fail Mistake { line: gloss.line, message: e.message } }
  }
}

// Checks the blanks' lists in a meaning from the command line.
pub fn check_template(grammar: Grammar, template: Template) {
  var checker = Checker { grammar }
  for list in template.lists { checker.check_list(list) }
}

// Each list comes with the line on which its exercise or gloss begins.
fn lists_with_lines(grammar: Grammar) -> List<(Int, NameList)> {
  var found = List<(Int, NameList)>()
  for lesson in grammar.lessons {
    for exercise in lesson.exercises {
      for list in exercise.template.lists { found.push((exercise.line, list)) }
    }
  }

  for gloss in grammar.glossary.glosses {
    for list in gloss.template.lists { found.push((gloss.line, list)) }
  }

  found.sort_by(((_, list)) => list.offset)
  found
}

fn Checker.check_list(edit self, list: NameList) {
  @check("{list.blank} lists", :concept, list.names)
}

fn Checker.check_gloss(edit self, gloss: Gloss) {
  for kind in NameKind.all {
    var names = Set<Text>()
    add_names(gloss.template.pattern, kind, edit names)
    @check("the gloss has", kind, names)
  }
}

// The message for the first unknown name begins with `lead_in`.
fn Checker.check(edit self, lead_in: Str, kind: NameKind, names: Set<Text>) {
  grammar = @grammar
  known = @known.get_or_insert_by(kind, () => names_in(grammar, kind))
  for name in names {
    if not known.has(name) {
      fail UnknownName { message: "{lead_in} {name}, which isn't {kind.description}" }
    }
  }
}

// A feature's value counts as a concept, since a rule can put it into a meaning.
fn names_in(grammar: Grammar, kind: NameKind) -> Set<Text> {
  var names = Set<Text>()
  if kind is :concept {
    names.extend(grammar.features.flat_map(feature => feature.values))
  }

  for rule in grammar.rules {
    if rule.meaning is some(pattern) { add_names(pattern, kind, edit names) }
  }

  names
}

fn add_names(pattern: Pattern, kind: NameKind, edit names: Set<Text>) {
  match kind {
    :concept => pattern.add_concepts_to(edit names)
    :role => pattern.add_roles_to(edit names)
  }
}
