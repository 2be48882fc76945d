// Runs the grammar backward, from words to every meaning that they can have.
import ./charts { Chart, Span }
import ./features { Features }
import ./grammars { Grammar }
import ./meanings { Meaning }
import ./patterns { Bindings }
import ./rules { Agreement, Part }
import ./words

type Phrase { features: Features, meaning: Meaning? }

type Attempt { agreement: Agreement, bindings: Bindings }

// Returns each meaning once, in alphabetical order.
pub fn of_text(grammar: Grammar, text: Str) -> List<Meaning> {
  chart = Chart(grammar, words.keys(text))
  top = chart.whole_sentence() else return []
  var phrases = Map<Span, List<Phrase>>()
  for span in chart.spans_within(top) { phrases[span] = phrases_at(grammar, chart, span, phrases) }

  meanings = phrases_of(phrases, top)
    .map(phrase => { copy (phrase.meaning else panic("a sentence has a meaning")) })
  Set.of(meanings).keys().sorted_by(meaning => "{meaning}")
}

fn phrases_of(phrases: Map<Span, List<Phrase>>, span: Span) -> [Phrase] {
  phrases.get(span) else panic("a span comes after its parts")
}

fn phrases_at(
  grammar: Grammar,
  chart: Chart,
  span: Span,
  smaller: Map<Span, List<Phrase>>,
) -> List<Phrase> {
  var found = Set<Phrase>()
  for build in chart.builds_of(span) {
    if build.parts.any(part => phrases_of(smaller, part).is_empty()) { continue }
    rule = grammar.rules[build.rule]
    var attempts: List<Attempt> = [Attempt { agreement: rule.slots, bindings: Map() }]
    for index, part in rule.parts() {
      candidates = phrases_of(smaller, build.parts[index])
      attempts = attempts.flat_map(attempt => {
        candidates.filter_map(phrase => with_part(attempt, part, phrase))
      })
    }

    for attempt in attempts {
      for settled in rule.settle(attempt.agreement) {
        var phrase = Phrase { features: rule.phrase_features(settled.agreement), meaning: none }
        if rule.meaning is some(pattern) {
          var bindings = copy attempt.bindings
          for variable, value in settled.bindings { bindings[variable] = value }
          phrase.meaning = pattern.fill(bindings) else continue
        }

        found.add(phrase)
      }
    }
  }

  found.keys()
}

fn with_part(attempt: Attempt, part: Part, phrase: Phrase) -> Attempt? {
  agreement = try part.agree(attempt.agreement, phrase.features)
  var bindings = attempt.bindings
  if part.variable is some(variable) {
    bindings[variable] = phrase.meaning else panic("a part with a variable has a meaning")
  }

  Attempt { agreement, bindings }
}
