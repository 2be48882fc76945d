// Runs the grammar backward, from words to every meaning that they can have.
import ./charts { Build, Chart, Span }
import ./features { Features }
import ./forests { Forest, Source, Way }
import ./grammars { Grammar }
import ./meanings { Meaning }
import ./patterns { Bindings, Pattern }
import ./rules { Agreement, Part, Rule }
import ./words

// All that decides whether a rule can use a phrase. Phrases that are alike in this share one node
// of the forest, however many meanings they have between them.
type Kind { features: Features, outline: Meaning? }

type NodesByKind = Map<Kind, Size>

type Parse {
  forest: Forest = Forest(),
  nodes_by_span: Map<Span, NodesByKind> = Map(),
  sentences: List<Size> = [],  // the nodes for the whole text
}

// A rule partway through its parts. It has an outline and a node for each part's variable.
type Attempt { agreement: Agreement, outlines: Bindings = Map(), sources: List<Source> = [] }

// Returns each meaning once, in alphabetical order.
pub fn of_text(grammar: Grammar, text: Str) -> List<Meaning> {
  claim every meaning: Meaning {
    if Parse(grammar, text).means(meaning) { result.has(meaning) }
  }

  Parse(grammar, text).meanings()
}

// Looks for one reading without listing the others, of which there may be millions.
pub fn include(grammar: Grammar, text: Str, meaning: Meaning) -> Bool {
  claim if of_text(grammar, text) returns all {
    if result { all.has(meaning) }
  }

  parse = Parse(grammar, text)
  parse.forest.has_meaning(parse.sentences, meaning)
}

// Whether `include` comes to an end and finds the meaning. By the claim on `replies.reads_back`,
// `read` then does too.
pub spec fn passes_check(grammar: Grammar, text: Str, meaning: Meaning) -> Bool {
  include(grammar, text, meaning) returns _ and include(grammar, text, meaning)
}

fn Parse.meanings(self) -> List<Meaning> {
  require @forest.has_nodes(@sentences)
  claim never panics except ["deep recursion", "deep values"]
  claim terminates

  @forest.meanings_of(@sentences).keys().sorted_by(meaning => "{meaning}")
}

spec fn Parse.means(self, meaning: Meaning) -> Bool {
  any top in @sentences { @forest.means(top, meaning) }
}

fn Parse.new(grammar: Grammar, text: Str) -> Parse {
  var parse = Parse {}
  chart = Chart(grammar, words.keys(text))
  top = chart.whole_sentence() else return parse
  for span in chart.spans_within(top) { parse.add_span(grammar, span, chart.builds_of(span)) }
  parse.sentences = parse.nodes_of(top).values()
  parse
}

fn Parse.nodes_of(self, span: Span) -> read NodesByKind {
  @nodes_by_span.get(span) else panic("a span comes after its parts")
}

fn Parse.add_span(edit self, grammar: Grammar, span: Span, builds: [Build]) {
  var ways_by_kind = Map<Kind, List<Way>>()
  for build in builds {
    rule = grammar.rules[build.rule]
    for attempt in @attempts_at(rule, build) {
      var kind = Kind { features: rule.phrase_features(attempt.agreement), outline: none }
      var ways = List<Way>()
      if rule.meaning is some(pattern) {
        kind.outline = (pattern.fill(attempt.outlines) else continue).outline()
        ways.push(Way { pattern, sources: attempt.sources })
      }

      ways_by_kind.get_or_insert(kind, []).append(ways)
    }
  }

  var nodes = Map<Kind, Size>()

  // allow(slow-guard): it looks at each way just once.
  for kind, ways in ways_by_kind { nodes[kind] = @forest.add(ways) }
  @nodes_by_span[span] = nodes
}

// Lists the ways that a build's parts can agree, with all of the meaning's variables bound.
fn Parse.attempts_at(edit self, rule: Rule, build: Build) -> List<Attempt> {
  var attempts: List<Attempt> = [Attempt { agreement: rule.slots }]
  for index, part in rule.parts() {
    nodes = @nodes_of(build.parts[index])
    attempts = attempts.flat_map(attempt => {
      nodes.filter_map((kind, node) => attempt.with_part(part, kind, node))
    })
  }

  var finished = List<Attempt>()
  for attempt in attempts {
    for settled in rule.settle(attempt.agreement) {
      var next = Attempt { ..attempt, agreement: settled.agreement }
      for variable, value in settled.bindings {
        way = Way { pattern: Pattern { core: :concept(value.concept) }, sources: [] }
        next.bind(variable, value, @forest.add([way]))
      }

      finished.push(next)
    }
  }

  finished
}

fn Attempt.with_part(self, part: Part, kind: Kind, node: Size) -> Attempt? {
  var next = Attempt { ..self, agreement: try part.agree(@agreement, kind.features) }
  if part.variable is some(variable) {
    next.bind(variable, kind.outline else panic("a part with a variable has a meaning"), node)
  }

  next
}

fn Attempt.bind(edit self, variable: Str, outline: Meaning, node: Size) {
  @outlines[variable] = outline
  @sources.push(Source(node, variable))
}
