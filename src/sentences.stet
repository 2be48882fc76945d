// Runs the grammar forward, from a meaning to every sentence that has it.
import ./derivations { Goal, can_say, can_say_items, is_taught_sentence, rules_up_to }
import ./features { Features }
import ./grammars { Grammar }
import ./meanings { Meaning }
import ./patterns { Bindings }
import ./plans { Plan, Planner, Request, bindings_for, goal_for }
import ./readings
import ./rules { Agreement, Rule }

type Phrase { features: Features, text: Text }

// A rule's first few items, put into words.
type Draft { agreement: Agreement, pieces: List<Text> }

// It follows the planner, so it only words a phrase that's part of some whole sentence.
type Maker {
  grammar: read Grammar,
  last_lesson: Size,
  planner: Planner,
  made: Map<(Request, List<Features>), List<Phrase>> = Map(),  // by request, and wanted features
}
  claim every key, phrases in @made {
    every phrase in phrases {
      can_say(rules_up_to(@grammar, @last_lesson), key.0.goal, phrase.text)
    }
  }

spec fn Maker.taught(self) -> [Rule] { rules_up_to(@grammar, @last_lesson) }

// Returns each sentence once, spelled as the teachers wrote its words. It uses no word or rule
// from after `last_lesson`.
pub fn for_meaning(grammar: Grammar, meaning: Meaning, last_lesson: Size) -> List<Text> {
  // Every sentence reads back to the meaning that it came from.
  claim every sentence in result {
    if readings.of_text(grammar, sentence) returns all { all.has(meaning) }
  }

  // Each passes the check after which `read` can't stop, by the claim on `replies.reads_back`.
  claim every sentence in result { readings.passes_check(grammar, sentence, meaning) }

  // Every sentence is built for that meaning from the words and rules taught so far.
  claim every sentence in result { is_taught_sentence(grammar, last_lesson, meaning, sentence) }

  var maker = Maker { grammar, last_lesson, planner: Planner(grammar, last_lesson) }
  request = Request { goal: Goal { category: grammars.sentence, meaning } }
  wanted = maker.planner.features_for(request)
  phrases = maker.phrases_for(request, wanted)
  made = Set.of(phrases.map(phrase => copy phrase.text)).keys()
  for sentence in made {
    if not readings.include(grammar, sentence, meaning) {
      panic("a sentence doesn't read back to its meaning")
    }
  }

  made
}

// Lists the phrases that have one of the wanted sets of features.
fn Maker.phrases_for(edit self, request: Request, wanted: List<Features>) -> List<Phrase> {
  claim identical(@grammar, old @grammar) and @last_lesson == old @last_lesson
  claim every phrase in result { can_say(@taught(), request.goal, phrase.text) }

  key = (copy request, copy wanted)
  if @made.get(key) is some(known) { return known }
  var found = Set<Phrase>()
  grammar = @grammar
  goal = request.goal
  for index in grammar.rules_making(goal.category, goal.meaning?.concept, @last_lesson) {
    invariant every phrase in found { can_say(@taught(), goal, phrase.text) }

    rule = grammar.rules[index]
    bindings = bindings_for(rule, goal.meaning) else continue
    plan = @planner.plan(rule, bindings, request.allowed, wanted) else continue
    for draft in @drafts_for(rule, bindings, plan) {
      text = draft.pieces.join(" ")
      proof derivations.rule_makes_phrase(@taught(), goal, rule, bindings, draft.pieces, text)
      found.add(Phrase { features: rule.phrase_features(draft.agreement), text })
    }
  }

  @made[key] = found.keys()
  found.keys()
}

fn Maker.drafts_for(edit self, rule: Rule, bindings: Bindings, plan: Plan) -> List<Draft> {
  claim identical(@grammar, old @grammar) and @last_lesson == old @last_lesson
  claim every draft in result {
    draft.pieces.size == rule.items.size
      and can_say_items(@taught(), rule.items, bindings, draft.pieces)
  }

  var drafts: List<Draft> = [Draft { agreement: plan.start, pieces: [] }]
  for index, item in rule.items {
    invariant every draft in drafts {
      draft.pieces.size == index and can_say_items(@taught(), rule.items, bindings, draft.pieces)
    }

    match item {
      :spelling(spelling) => for edit draft in drafts { draft.pieces.push(spelling.text) }
      :part(part) => {
        steps = plan.steps.get(index) else panic("a plan has steps for each part")
        wanted = Set.of(steps.next.map((before, _) => copy before.1)).keys()
        request = Request { goal: goal_for(part, bindings), allowed: steps.allowed }
        candidates = @phrases_for(request, wanted)
        longer = drafts.flat_map(draft => candidates.filter_map(phrase => {
          Draft {
            agreement: try steps.next.get((copy draft.agreement, copy phrase.features)),
            pieces: draft.pieces + [copy phrase.text],
          }
        }))

        // A word with several entries would otherwise multiply the drafts each time that it's used.
        drafts = Set.of(longer).keys()
      }
    }
  }

  drafts
}
