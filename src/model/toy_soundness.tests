// Judges whether a toy grammar has a missing feature, a useless variable or endless rules.
import ./toys { Assignment, Symbol, Term, Toy, ToyRule, all_settings, categories, values }

// Whether the program should accept the grammar.
pub fn is_sound(toy: Toy) -> Bool {
  asks_for_missing_feature = toy.rules.flat_map(rule => rule.symbols()).any(symbol => {
    [0, 1].any(feature => {
      symbol.terms[feature].is_stated() and not toy.has_feature(symbol.category, feature)
    })
  })

  not (asks_for_missing_feature
    or toy.rules.any(rule => has_useless_variable(rule))
    or can_repeat(toy, rule => rule.pieces.size == 1)
    or can_repeat(toy, rule => rule.sources().size <= 1))
}

fn Term.is_stated(self) -> Bool { @variable is not none or @allowed is not none }

fn Toy.has_feature(self, category: Str, feature: Size) -> Bool {
  @rules.any(rule => rule.result.category == category and rule.result.terms[feature].is_stated())
}

// Whether a variable agrees with nothing, or has no value left.
pub fn has_useless_variable(rule: ToyRule) -> Bool {
  rule.mentions().any(variable => {
    terms = rule.terms().filter(term => term.variable == variable)
    (terms.size == 1 and not rule.sources().has(:variable(variable)))
      or not values.any(value => terms.all(term => term.allowed?.has(value) else true))
  })
}

// A category, with a value for every feature.
type Form = (Text, List<Text>)

fn Symbol.is_one_of(self, forms: Set<Form>, variables: Assignment) -> Bool {
  forms.any(form => form.0 == @category and @allows(form.1, variables))
}

// Begins with every form, and strikes out those that no rule can make from the ones that are left.
fn Toy.lasting_forms(self, can_apply: fn(ToyRule, Assignment, Set<Form>) -> Bool) -> Set<Form> {
  settings = all_settings()
  var forms = Set.of(categories.flat_map(name => settings.map(own => (copy name, copy own))))
  loop {
    var made = Set<Form>()
    for rule in @rules {
      for variables in rule.assignments() {
        if not can_apply(rule, variables, forms) { continue }
        for setting in settings {
          if rule.result.allows(setting, variables) { made.add((rule.result.category, setting)) }
        }
      }
    }

    if made == forms { return forms }
    forms = made
  }
}

// Whether phrases can be inside one another without end, by rules that all pass `counts`.
pub fn can_repeat(toy: Toy, counts: fn(ToyRule) -> Bool) -> Bool {
  markers = Toy { rules: toy.rules.filter(rule => rule.result.category == "P") }.lasting_forms(
    (rule, variables, left) => {
      rule.symbols().all(symbol => symbol.is_one_of(left, variables))
    }
  )
  endless = Toy { rules: toy.rules.filter(counts) }.lasting_forms((rule, variables, left) => {
    rule.symbols().any(symbol => symbol.is_one_of(left, variables))
      and rule.symbols()
        .all(symbol => symbol.category != "P" or symbol.is_one_of(markers, variables))
  })

  not endless.is_empty()
}
