// Works out how a template can be said, as plans.stet does for a complete meaning. It goes through
// the rules once for each part of the template, however many fillings there are.
import ./features { Choice, Features }
import ./grammars { Grammar }
import ./networks { Network, Way }
import ./patterns { Core, Pattern }
import ./rules { Agreement, Part, Rule }
import ./templates { Template }

// The parts of the template that one phrase has to mean. There are several if a rule uses the
// phrase's meaning twice, and none if its category only carries features.
type Targets = List<Pattern>

// The targets for each concept and variable in a rule's meaning.
type Split = Map<Core, Targets>

// The ways to get partway through a rule, by the agreement that they leave.
type Progress = Map<Agreement, List<Way>>

type NodesByFeatures = Map<Features, Size>

// A category with this few mixes of values gets a node for each, which all of its uses share. One
// with more is planned for what each use asks of it. A change here can change what a seed draws.
pub const few_mixes = 1000

// The values that a rule allows a part for one feature. If nothing else has to agree with it, the
// rule hands over its targets, and the part gives them their name and doesn't report the feature.
type Ask { choice: Choice, handed_over: Targets? }

// With no asks, a phrase may have any features, and reports them all.
type Goal { category: Text, targets: Targets, asks: List<Ask>? }

// How a rule's slots are used for one goal. `targets` has a list for each slot.
type Slots { start: Agreement, targets: List<Targets>, reported: List<Size> }

type Planner {
  grammar: read Grammar,
  template: read Template,
  last_lesson: Size,
  max_mixes: Size,
  network: Network = Network(),
  planned: Map<Goal, NodesByFeatures> = Map(),
}

// Returns a network, and its node for whole sentences. It uses nothing from after `last_lesson`.
pub fn plan(
  grammar: Grammar,
  template: Template,
  last_lesson: Size,
  max_mixes: Size,
) -> (Network, Size) {
  var planner = Planner { grammar, template, last_lesson, max_mixes }
  var goal = Goal { category: grammars.sentence, targets: [template.pattern], asks: none }
  if planner.needs_asks(goal.category) { goal.asks = List<Ask>() }
  sentences = planner.nodes_for(goal)
  top = planner.network.add(sentences.map((_, node) => Way { parts: [node] }))
  (take planner.network, top)
}

// Only its asks stop a circular category from being planned without end.
fn Planner.needs_asks(self, category: Str) -> Bool {
  @grammar.has_more_mixes_than(category, @max_mixes) or @grammar.repeats.is_circular(category)
}

fn Planner.nodes_for(edit self, goal: Goal) -> NodesByFeatures {
  if @planned.get(goal) is some(known) { return known }
  var found = Map<Features, List<Way>>()
  grammar = @grammar
  for index in @rules_for(goal.category, goal.targets) {
    for (features, ways) in @ways_through(grammar.rules[index], goal) {
      found.get_or_insert(features, []).extend(ways)
    }
  }

  var nodes = Map<Features, Size>()
  for features, ways in found { nodes[features] = @network.add(ways) }
  @planned[goal] = nodes
  nodes
}

fn Planner.rules_for(self, category: Str, targets: Targets) -> List<Size> {
  match targets.first()?.core {
    some(:concept(name)) => @grammar.rules_making(category, name, @last_lesson)
    else => @grammar.rules_of_category(category, @last_lesson)
  }
}

// Returns the ways for each set of reported features.
fn Planner.ways_through(edit self, rule: Rule, goal: Goal) -> List<(Features, List<Way>)> {
  var split = Map<Core, Targets>(), concepts = List<Way>()
  if rule.meaning is some(pattern) {
    for target in goal.targets {
      if not take_apart(pattern, target, edit split) { return [] }
    }
  }

  for core, inner in split {
    if core is :concept(name) { concepts.push(@naming(inner, name) else return []) }
  }

  var slots = slots_for(rule, split, goal.asks) else return []
  slots.start = @grammar.repeats.narrowed(rule, slots.start) else return []
  var progress = Map<Agreement, List<Way>>()
  progress[slots.start] = [Way {}]
  for index, item in rule.items {
    :part(part) = item else continue
    finished = part.slots.filter(
      slot => not (slots.reported.has(slot) or rule.has_slot_from(index + 1, slot))
    )
    var inner = Goal {
      category: part.category,
      targets: targets_of(part.variable, split),
      asks: none,
    }

    if @needs_asks(part.category) {
      inner.asks = part.slots.map(slot => @ask(progress, slot, finished.has(slot), edit slots))
    }

    progress = @past_part(progress, part, inner)
    if progress.is_empty() { return [] }
    for slot in finished { progress = @settled(progress, slots, slot) }
  }

  for slot in 0..slots.start.size {
    if slots.reported.has(slot) or not rule.has_slot_from(0, slot) {
      progress = @settled(progress, slots, slot)
    }
  }

  // Concepts come last, so that words which differ in nothing else can share a way.
  for concept in concepts {
    if concept.blanks.is_empty() { continue }
    for _, edit ways in progress { ways = [Way { ..concept, parts: [@network.add(ways)] }] }
  }

  progress.map((end, ways) => (slots.reported.map(slot => copy end[slot]), copy ways))
}

// Returns none if the rule can't give a feature any of the values that are asked for.
fn slots_for(rule: Rule, split: Split, asks: List<Ask>?) -> Slots? {
  var start = rule.slots, targets = List.filled(rule.slots.size, List<Pattern>())
  for variable, slot in rule.slots_by_variable { targets[slot] = targets_of(variable, split) }
  each_ask = asks else return Slots { start, targets, reported: rule.phrase_slots }
  var reported = List<Size>()
  for ask in each_ask {
    slot =
      rule.phrase_slots.first_where(own => start[own].feature == ask.choice.feature) else start.size

    // A feature that the rule doesn't mention can have any value.
    if slot == start.size {
      start.push(ask.choice)
      targets.push([])
    }

    if not start[slot].narrow([ask.choice]) { return none }
    if ask.handed_over is some(more) { targets[slot].extend(more) } else { reported.push(slot) }
  }

  Slots { start, targets, reported }
}

// A slot's targets can be handed over if it's finished, and the earlier parts all leave it alike.
fn Planner.ask(self, progress: Progress, slot: Size, is_finished: Bool, edit slots: Slots) -> Ask {
  var choice = slots.start[slot]
  choice.values.retain(value => {
    progress.any((before, _) => before[slot].values.has(value))
      and @naming(slots.targets[slot], value) is not none
  })

  is_alike = progress.all((before, _) => choice.values.all(value => before[slot].values.has(value)))
  if not (is_finished and is_alike) { return Ask { choice, handed_over: none } }

  // Sorting them lets rules that apply in any order share a goal.
  targets = replace(edit slots.targets[slot], [])
  Ask { choice, handed_over: targets.sorted_by(target => target.variables()) }
}

// Returns false if the target lacks one of the pattern's roles.
fn take_apart(pattern: Pattern, take target: Pattern, edit split: Split) -> Bool {
  for (name, inner) in pattern.roles {
    at = target.roles.find_where(role => role.0 == name) else return false
    if not take_apart(inner, target.roles.remove(at).1, edit split) { return false }
  }

  split.get_or_insert(pattern.core, []).push_unique(target)
  true
}

// The way for each target to be just this name. Returns none if one of them can't be.
fn Planner.naming(self, targets: Targets, name: Text) -> Way? {
  var blanks = List<Text>()
  for target in targets {
    if not target.roles.is_empty() { return none }
    match target.core {
      :concept(fixed) if fixed == name => {}
      :variable(blank) if @template.allows(blank, name) => blanks.push(blank)
      else => return none
    }
  }

  Way { blanks, names: [name] }
}

fn targets_of(variable: Text?, split: Split) -> Targets {
  split.get(:variable(variable else return [])) else []
}

fn Planner.past_part(edit self, progress: Progress, part: Part, goal: Goal) -> Progress {
  nodes = @nodes_for(goal)
  var next = Map<Agreement, List<Way>>()
  for before, ways in progress {
    earlier = @network.add(ways)
    for features, node in nodes {
      after = part.agree(copy before, features) else continue
      next.get_or_insert(after, []).push(Way { parts: [earlier, node] })
    }
  }

  next
}

// Finishes with a slot that no more parts will narrow. If it goes into the meaning, each of its
// values is a way of its own.
fn Planner.settled(edit self, progress: Progress, slots: Slots, slot: Size) -> Progress {
  targets = slots.targets[slot]
  var next = Map<Agreement, List<Way>>()
  for before, ways in progress {
    if targets.is_empty() {
      next.get_or_insert(leaving(copy before, slots, slot, before[slot].values), []).extend(ways)
      continue
    }

    earlier = @network.add(ways)
    for value in before[slot].values {
      way = @naming(targets, value) else continue
      after = leaving(copy before, slots, slot, [value])
      next.get_or_insert(after, []).push(Way { ..way, parts: [earlier] })
    }
  }

  next
}

// A finished slot's values are forgotten unless they're reported. Otherwise a rule with many
// parts would have an agreement for each mix of their features.
fn leaving(take agreement: Agreement, slots: Slots, slot: Size, values: [Text]) -> Agreement {
  agreement[slot].values = if slots.reported.has(slot) { values } else { [] }
  agreement
}
