// Runs the grammar forward, from a meaning to every sentence that has it.
import ./derivations { Goal, can_say, can_say_items, is_taught_sentence, rules_up_to }
import ./features { Features }
import ./grammars { Grammar }
import ./meanings { Meaning }
import ./patterns { Bindings }
import ./readings
import ./rules { Agreement, Rule }

type Phrase { features: Features, text: Text }

// A rule's first few items, put into words.
type Draft { agreement: Agreement, pieces: List<Text> }

type Maker { grammar: read Grammar, last_lesson: Size, made: Map<Goal, List<Phrase>> = Map() }
  claim every goal, phrases in @made {
    every phrase in phrases {
      can_say(rules_up_to(@grammar, @last_lesson), goal, phrase.text)
    }
  }

spec fn Maker.taught(self) -> [Rule] { rules_up_to(@grammar, @last_lesson) }

// Returns each sentence once, spelled as the teachers wrote its words. It uses no word or rule
// from after `last_lesson`.
pub fn for_meaning(grammar: Grammar, meaning: Meaning, last_lesson: Size) -> List<Text> {
  // Every sentence reads back to the meaning that it came from.
  claim every sentence in result {
    if readings.of_text(grammar, sentence) returns all { all.has(meaning) }
  }

  // Every sentence is built for that meaning from the words and rules taught so far.
  claim every sentence in result { is_taught_sentence(grammar, last_lesson, meaning, sentence) }

  var maker = Maker { grammar, last_lesson }
  phrases = maker.phrases_for(Goal { category: grammars.sentence, meaning })
  made = Set.of(phrases.map(phrase => copy phrase.text)).keys()
  for sentence in made {
    if not readings.include(grammar, sentence, meaning) {
      panic("a sentence doesn't read back to its meaning")
    }
  }

  made
}

fn Maker.phrases_for(edit self, goal: Goal) -> List<Phrase> {
  claim identical(@grammar, old @grammar) and @last_lesson == old @last_lesson
  claim every phrase in result { can_say(@taught(), goal, phrase.text) }

  if @made.get(goal) is some(known) { return known }
  var found = Set<Phrase>()
  grammar = @grammar
  for index in grammar.rules_making(goal.category, goal.meaning?.concept, @last_lesson) {
    invariant every phrase in found { can_say(@taught(), goal, phrase.text) }

    rule = grammar.rules[index]
    bindings = bindings_for(rule, goal.meaning) else continue
    for draft in @drafts_for(rule, bindings) {
      text = draft.pieces.join(" ")
      proof derivations.rule_makes_phrase(@taught(), goal, rule, bindings, draft.pieces, text)
      found.add(Phrase { features: rule.phrase_features(draft.agreement), text })
    }
  }

  @made[goal] = found.keys()
  found.keys()
}

// Returns none if the rule can't have this meaning.
fn bindings_for(rule: Rule, meaning: Meaning?) -> Bindings? {
  pattern = rule.meaning else return Map<Text, Meaning>()
  pattern.take_apart(meaning else panic("a category's rules all have meanings, or none do"))
}

// Fixes each feature that's part of the meaning. Returns none if the rule doesn't allow its value.
fn first_agreement(rule: Rule, bindings: Bindings) -> Agreement? {
  var agreement = rule.slots
  for variable, slot in rule.slots_by_variable {
    value = bindings.get(variable) else continue
    if not value.roles.is_empty() or not agreement[slot].values.has(value.concept) { return none }
    agreement[slot].values = [value.concept]
  }

  agreement
}

fn Maker.drafts_for(edit self, rule: Rule, bindings: Bindings) -> List<Draft> {
  claim identical(@grammar, old @grammar) and @last_lesson == old @last_lesson
  claim every draft in result {
    draft.pieces.size == rule.items.size
      and can_say_items(@taught(), rule.items, bindings, draft.pieces)
  }

  agreement = first_agreement(rule, bindings) else return []
  var drafts: List<Draft> = [Draft { agreement, pieces: [] }]
  for index, item in rule.items {
    invariant every draft in drafts {
      draft.pieces.size == index and can_say_items(@taught(), rule.items, bindings, draft.pieces)
    }

    match item {
      :spelling(spelling) => for edit draft in drafts { draft.pieces.push(spelling.text) }
      :part(part) => {
        meaning = part.variable.map(variable => {
          copy (bindings.get(variable) else panic("a part's variable is in the rule's meaning"))
        })

        candidates = @phrases_for(Goal { category: part.category, meaning })
        drafts = drafts.flat_map(draft => candidates.filter_map(phrase => {
          Draft {
            agreement: try part.agree(copy draft.agreement, phrase.features),
            pieces: draft.pieces + [copy phrase.text],
          }
        }))
      }
    }

    if drafts.is_empty() { break }
  }

  drafts
}
