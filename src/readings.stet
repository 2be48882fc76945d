// Runs the grammar backward, from words to every meaning that they can have.
import ./charts { Build, Chart, Opening, Piece, Span }
import ./features { Features }
import ./forests { Forest, Source, Way }
import ./grammars { Grammar }
import ./meanings { Meaning }
import ./patterns { Pattern }
import ./rules { Agreement, Part, Rule, forgetting }
import ./words

// All that decides whether a rule can use a phrase. Phrases that are alike in this can share a node
// of the forest, however many meanings they have between them.
type Kind { features: Features, filled_roles: List<Text> }

// Each span's nodes, with their kinds.
type Phrases = Map<Span, List<(Kind, Size)>>

type WaysByKind = Map<Kind, List<Way>>

type Parse {
  forest: Forest = Forest(),
  attempts_by_opening: Map<Opening, List<Attempt>> = Map(),
  unions: Map<List<Size>, Size> = Map(),
  value_nodes: Map<List<Text>, Size> = Map(),
  sentences: List<Size> = [],  // the nodes for the whole text
}

// All that a rule's first few parts decide about the rest. `core_roles` are those that are filled
// in the part at the core of the rule's meaning.
type State { agreement: Agreement, core_roles: List<Text> = [] }

// A rule partway through its parts, with sources for the variables that they've given values to.
type Attempt { state: State, sources: List<Source> = [] }

// Returns each meaning once, in alphabetical order.
pub fn of_text(grammar: Grammar, text: Str) -> List<Meaning> {
  claim every meaning: Meaning {
    if Parse(grammar, text).means(meaning) { result.has(meaning) }
  }

  Parse(grammar, text).meanings()
}

// Looks for one reading without listing the others, of which there may be millions.
pub fn include(grammar: Grammar, text: Str, meaning: Meaning) -> Bool {
  claim if of_text(grammar, text) returns all {
    if result { all.has(meaning) }
  }

  parse = Parse(grammar, text)
  parse.forest.has_meaning(parse.sentences, meaning)
}

// Whether `include` comes to an end and finds the meaning. By the claim on `replies.reads_back`,
// `read` then does too.
pub spec fn passes_check(grammar: Grammar, text: Str, meaning: Meaning) -> Bool {
  include(grammar, text, meaning) returns _ and include(grammar, text, meaning)
}

fn Parse.meanings(self) -> List<Meaning> {
  require @forest.has_nodes(@sentences)
  claim never panics except ["deep recursion", "deep values"]
  claim terminates

  var all = @forest.meanings_of(@sentences).into_list()
  all.sort_by(meaning => "{meaning}")
  all
}

spec fn Parse.means(self, meaning: Meaning) -> Bool {
  any top in @sentences { @forest.means(top, meaning) }
}

fn Parse.new(grammar: Grammar, text: Str) -> Parse {
  var parse = Parse {}
  chart = Chart(grammar, words.keys(text))
  top = chart.whole_sentence() else return parse
  var phrases: Phrases = Map()
  for spans in chart.spans_within(top) { parse.add_spans(grammar, chart, spans, edit phrases) }
  parse.sentences = nodes_of(phrases, top).map(((_, node)) => node)
  parse
}

fn nodes_of(phrases: Phrases, span: Span) -> [(Kind, Size)] {
  phrases.get(span) else panic("a span comes after its parts")
}

fn Parse.add_node(edit self, take ways: List<Way>) -> Size {
  // allow(slow-guard): it looks at each way just once.
  @forest.add(ways)
}

// The spans have the same words, so rules that add no word may build each from the others. Those
// apply to each round's new phrases until features stop them, as they do in an accepted grammar.
fn Parse.add_spans(
  edit self,
  grammar: Grammar,
  chart: Chart,
  spans: [Span],
  edit phrases: Phrases,
) {
  var newest =
    Map.of(spans, span => (copy span, @built_from_shorter(grammar, chart, span, phrases)))
  loop {
    for span, nodes in newest { phrases.get_or_insert(span, []).extend(nodes) }
    if newest.all((_, nodes) => nodes.is_empty()) { return }
    newest = Map.of(spans, span => (copy span, @built_around(grammar, chart, span, newest)))
  }
}

// Builds a span from its words and the phrases of shorter spans, which have all been found.
fn Parse.built_from_shorter(
  edit self,
  grammar: Grammar,
  chart: Chart,
  span: Span,
  shorter: Phrases,
) -> List<(Kind, Size)> {
  var found: WaysByKind = Map()
  for build in chart.builds_of(span) {
    rule = grammar.rules[build.rule]
    if not rule.adds_no_word() { @add_ways(chart, rule, build, shorter, edit found) }
  }

  @add_nodes(found)
}

// Builds a span by putting a rule that adds no word around one of the last round's phrases.
fn Parse.built_around(
  edit self,
  grammar: Grammar,
  chart: Chart,
  span: Span,
  newest: Phrases,
) -> List<(Kind, Size)> {
  var found: WaysByKind = Map()
  for build in chart.builds_of(span) {
    rule = grammar.rules[build.rule]
    if rule.adds_no_word() { @add_ways(chart, rule, build, newest, edit found) }
  }

  @add_nodes(found)
}

// Adds the ways for a build to take its parts from these phrases.
fn Parse.add_ways(
  edit self,
  chart: Chart,
  rule: Rule,
  build: Build,
  phrases: Phrases,
  edit found: WaysByKind,
) {
  for attempt in take @settled(rule, @attempts_at(chart, rule, build, phrases)) {
    edit ways = found.get_or_insert(attempt.state.kind(rule), [])
    if rule.meaning is some(pattern) { ways.push(Way { pattern, sources: attempt.sources }) }
  }
}

fn Parse.add_nodes(edit self, take found: WaysByKind) -> List<(Kind, Size)> {
  var nodes = List<(Kind, Size)>()
  for (kind, ways) in take found.into_list() { nodes.push((kind, @add_node(ways))) }
  nodes
}

fn State.kind(self, rule: Rule) -> Kind {
  added = rule.meaning?.roles.map(role => copy role.0) else []
  Kind { features: rule.phrase_features(@agreement), filled_roles: (@core_roles + added).sorted() }
}

// Lists the ways that a build's parts can agree, and fill no role twice.
fn Parse.attempts_at(
  edit self,
  chart: Chart,
  rule: Rule,
  build: Build,
  phrases: Phrases,
) -> List<Attempt> {
  var attempts: List<Attempt> = match build.opening {
    some(opening) => @attempts_within(chart, rule, opening, phrases)
    none => [Attempt { state: State { agreement: rule.slots } }]
  }

  for piece in build.pieces {
    attempts = @continued(@merged(attempts), rule, piece, phrases)
  }

  attempts
}

fn Parse.attempts_within(
  edit self,
  chart: Chart,
  rule: Rule,
  opening: Opening,
  phrases: Phrases,
) -> List<Attempt> {
  if @attempts_by_opening.get(opening) is some(known) { return known }
  all = chart.builds_of_opening(opening)
    .flat_map(build => @attempts_at(chart, rule, build, phrases))
  attempts = @merged(all)
  @attempts_by_opening[opening] = attempts
  attempts
}

// Leaves one attempt for each state, or their number would multiply with each part. Where there are
// several, a new node holds the values that each gives to its variables.
fn Parse.merged(edit self, take attempts: List<Attempt>) -> List<Attempt> {
  if attempts.size <= 1 { return attempts }
  attempts.group_by(attempt => copy attempt.state).map((state, alike) => {
    if alike is [only] { return copy only }
    pattern = bundle_of(alike[0].sources.flat_map(source => source.pattern.variables()))
    node = @add_node(alike.map(attempt => Way { pattern, sources: attempt.sources }))
    Attempt { state, sources: [Source { node, pattern }] }
  })
}

// A node only holds meanings, so values that belong together are packed into one, with a role for
// each variable. The same pattern unpacks it before it can reach a reading, so its concept needs no
// name.
fn bundle_of(variables: [Text]) -> Pattern {
  roles = variables.map(name => (copy name, Pattern { core: :variable(name) }))
  Pattern { core: :concept(""), roles }
}

fn Parse.continued(
  edit self,
  attempts: [Attempt],
  rule: Rule,
  piece: Piece,
  phrases: Phrases,
) -> List<Attempt> {
  part = rule.part_at(piece.item)
  var nodes_by_view = Map<Kind, List<Size>>()
  for (kind, node) in nodes_of(phrases, piece.span) {
    nodes_by_view.get_or_insert(kind.seen_by(rule, part) else continue, []).push(node)
  }

  finished = rule.slots_finished_at(piece.item, rule.phrase_slots)
  var longer = List<Attempt>()
  for view, nodes in nodes_by_view {
    for attempt in attempts {
      agreement = part.agree(attempt.state.agreement, view.features) else continue
      var sources = attempt.sources
      if part.variable is some(variable) { sources.push(Source(@union_of(nodes), variable)) }
      for slot in finished {
        variable = variable_in_meaning(rule, slot) else continue
        sources.push(Source(@node_of_values(agreement[slot].values), variable))
      }

      core_roles = attempt.state.core_roles + view.filled_roles
      state = State { agreement: forgetting(agreement, finished), core_roles }
      longer.push(Attempt { state, sources })
    }
  }

  longer
}

// Leaves out all that makes no difference to this part. Returns none if the rule would fill one of
// its roles again.
fn Kind.seen_by(self, rule: Rule, part: Part) -> Kind? {
  var filled_roles = List<Text>()
  if part.variable is some(variable) and rule.meaning is some(pattern) {
    if pattern.adds_any(variable, @filled_roles) { return none }
    if pattern.core is :variable(core) and core == variable { filled_roles = @filled_roles }
  }

  features =
    @features.filter(choice => part.slots.any(slot => rule.slots[slot].feature == choice.feature))
  Kind { features, filled_roles }
}

// A feature that goes into the meaning has just one value there, so the phrase has to carry that
// one. This splits the attempts by each such value that the parts have left open.
fn Parse.settled(edit self, rule: Rule, take attempts: List<Attempt>) -> List<Attempt> {
  for slot in rule.phrase_slots {
    variable = variable_in_meaning(rule, slot) else continue
    attempts = attempts.flat_map(attempt => attempt.state.agreement[slot].values.map(value => {
      var next = attempt
      next.state.agreement[slot].values = [value]
      next.sources.push(Source(@node_of_values([value]), variable))
      next
    }))
  }

  attempts
}

fn variable_in_meaning(rule: Rule, slot: Size) -> Text? {
  pattern = try rule.meaning
  for variable, own in rule.slots_by_variable {
    if own == slot and pattern.has_variable(variable) { return variable }
  }

  none
}

// Each value is a meaning of the node. That's why a word that's "two or many" has two readings.
fn Parse.node_of_values(edit self, values: List<Text>) -> Size {
  if @value_nodes.get(values) is some(known) { return known }
  names = values.map(value => Pattern { core: :concept(value) })
  node = @add_node(names.map(pattern => Way { pattern, sources: [] }))
  @value_nodes[values] = node
  node
}

// Returns a node that has the meanings of all of these.
fn Parse.union_of(edit self, nodes: List<Size>) -> Size {
  if nodes is [only] { return only }
  if @unions.get(nodes) is some(known) { return known }
  sources = nodes.map(member => Source(member, "?any"))
  node = @add_node(sources.map(source => Way { pattern: source.pattern, sources: [source] }))
  @unions[nodes] = node
  node
}
