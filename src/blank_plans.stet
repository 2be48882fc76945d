// Works out how a template can be said, as plans.stet does for a complete meaning. It goes through
// the rules once for each part of the template, however many fillings there are.
import ./features { Choice, Features }
import ./grammars { Grammar }
import ./networks { Network, Way }
import ./patterns { Core, Pattern }
import ./rules { Agreement, Part, Rule, forgetting }
import ./templates { Template }

// The parts of the template that one phrase has to mean. There are several if a rule uses the
// phrase's meaning twice, and none if its category only carries features.
type Targets = List<Pattern>

// The targets for each concept and variable in a rule's meaning.
type Split = Map<Core, Targets>

// A phrase to be planned.
type Query { category: Text, targets: Targets, scope: Scope }

// There are two ways to plan a phrase. Either way it gets a node for each set of the features that
// it reports, and the rule around it picks those that agree.
type Scope =
  // It may have any features, and reports them all, so all of its uses share its nodes.
  | unlimited
  // It's planned for one use, and reports no feature that isn't listed.
  | limited(List<Limit>)

// The values that one use allows for one feature. The phrase reports that feature, unless nothing
// else has to agree with it. Then the rule hands over the targets that the value has to name.
type Limit { choice: Choice, handed_over: Targets? }

// A category with more mixes of values than this is planned with limits. A change here can change
// what a seed draws.
pub const few_mixes = 1000

// How a rule's slots are used for one query. `targets` has a list for each slot.
type SlotUses { start: Agreement, targets: List<Targets>, reported: List<Size> }

// The ways to get partway through a rule, by the agreement that they leave.
type PartialWays = Map<Agreement, List<Way>>

type NodesByFeatures = Map<Features, Size>

// The order in which nodes and ways are added to the network affects what a seed draws.
type BlankPlanner {
  grammar: read Grammar,
  template: read Template,
  last_lesson: Size,
  max_mixes: Size,
  network: Network = Network(),
  planned: Map<Query, NodesByFeatures> = Map(),
}

// Returns a network, and its node for whole sentences. It uses nothing from after `last_lesson`.
pub fn plan(
  grammar: Grammar,
  template: Template,
  last_lesson: Size,
  max_mixes: Size,
) -> (Network, Size) {
  var planner = BlankPlanner { grammar, template, last_lesson, max_mixes }
  category = grammars.sentence
  scope: Scope = if planner.needs_limits(category) { :limited([]) } else { :unlimited }
  sentences = planner.nodes_for(Query { category, targets: [template.pattern], scope })
  top = planner.network.add(sentences.map((_, node) => Way { parts: [node] }))
  (take planner.network, top)
}

// Only its limits stop a circular category from being planned without end.
fn BlankPlanner.needs_limits(self, category: Str) -> Bool {
  @grammar.has_more_mixes_than(category, @max_mixes) or @grammar.repeats.is_circular(category)
}

fn BlankPlanner.nodes_for(edit self, query: Query) -> NodesByFeatures {
  if @planned.get(query) is some(known) { return known }
  var found = Map<Features, List<Way>>()
  grammar = @grammar
  for index in @rules_for(query.category, query.targets) {
    for (features, ways) in @ways_through(grammar.rules[index], query) {
      found.get_or_insert(features, []).extend(ways)
    }
  }

  var nodes = Map<Features, Size>()
  for features, ways in found { nodes[features] = @network.add(ways) }
  @planned[query] = nodes
  nodes
}

fn BlankPlanner.rules_for(self, category: Str, targets: Targets) -> List<Size> {
  match targets.first()?.core {
    some(:concept(name)) => @grammar.rules_making(category, name, @last_lesson)
    else => @grammar.rules_of_category(category, @last_lesson)
  }
}

// Returns the ways for each set of reported features.
fn BlankPlanner.ways_through(edit self, rule: Rule, query: Query) -> List<(Features, List<Way>)> {
  split = split_targets(rule, query.targets) else return []
  concepts = @concept_ways(split) else return []
  slots = @slot_uses(rule, split, query.scope) else return []
  past_parts = @past_parts(rule, split, slots) else return []
  whole = @with_concepts(@with_rest_settled(past_parts, rule, slots), concepts)
  whole.map((end, ways) => (slots.reported.map(slot => copy end[slot]), copy ways))
}

// Returns none if a target lacks one of the roles in the rule's meaning.
fn split_targets(rule: Rule, targets: Targets) -> Split? {
  var split: Split = Map()
  pattern = rule.meaning else return split
  for target in targets {
    if not add_to_split(pattern, target, edit split) { return none }
  }

  split
}

fn add_to_split(pattern: Pattern, take target: Pattern, edit split: Split) -> Bool {
  for (name, inner) in pattern.roles {
    at = target.roles.find_where(role => role.0 == name) else return false
    if not add_to_split(inner, target.roles.remove(at).1, edit split) { return false }
  }

  split.get_or_insert(pattern.core, []).push_unique(target)
  true
}

fn targets_of(variable: Text?, split: Split) -> Targets {
  split.get(:variable(variable else return [])) else []
}

// A way for each of the rule's own concepts to name its targets. Returns none if one of them can't.
fn BlankPlanner.concept_ways(self, split: Split) -> List<Way>? {
  var ways = List<Way>()
  for core, targets in split {
    if core is :concept(name) { ways.push(try @naming(targets, name)) }
  }

  ways
}

// The way for each target to be just this name. Returns none if one of them can't be.
fn BlankPlanner.naming(self, targets: Targets, name: Text) -> Way? {
  var blanks = List<Text>()
  for target in targets {
    if not target.roles.is_empty() { return none }
    match target.core {
      :concept(fixed) if fixed == name => {}
      :variable(blank) if @template.allows(blank, name) => blanks.push(blank)
      else => return none
    }
  }

  Way { blanks, names: [name] }
}

// Returns none if a slot has no value to start with.
fn BlankPlanner.slot_uses(self, rule: Rule, split: Split, scope: Scope) -> SlotUses? {
  var targets = List.filled(rule.slots.size, List<Pattern>())
  for variable, slot in rule.slots_by_variable { targets[slot] = targets_of(variable, split) }
  var slots = SlotUses { start: rule.slots, targets, reported: [] }
  match scope {
    :unlimited => slots.reported = rule.phrase_slots
    :limited(limits) => for limit in limits {
      if not slots.apply(limit, rule) { return none }
    }
  }

  slots.start = try @grammar.repeats.narrowed(rule, slots.start)
  slots
}

// Returns false if the rule can't give the feature any of the limit's values.
fn SlotUses.apply(edit self, limit: Limit, rule: Rule) -> Bool {
  feature = limit.choice.feature
  slot = rule.phrase_slots.first_where(own => rule.slots[own].feature == feature) else @start.size

  // A feature that the rule doesn't mention can have any value.
  if slot == @start.size {
    @start.push(limit.choice)
    @targets.push([])
  }

  if not @start[slot].narrow([limit.choice]) { return false }
  if limit.handed_over is some(more) { @targets[slot].extend(more) } else { @reported.push(slot) }
  true
}

// Plans each part in turn, and settles the slots that it finishes. Returns none if the parts can't
// all be said, or can't agree.
fn BlankPlanner.past_parts(edit self, rule: Rule, split: Split, slots: SlotUses) -> PartialWays? {
  var partial: PartialWays = Map()
  partial[slots.start] = [Way {}]
  for index, item in rule.items {
    :part(part) = item else continue
    finished = rule.slots_finished_at(index, slots.reported)
    query = Query {
      category: part.category,
      targets: targets_of(part.variable, split),
      scope: @scope_for(part, partial, slots, finished),
    }

    partial = @past_part(partial, part, query)
    if partial.is_empty() { return none }
    for slot in finished {
      is_named = query.scope.hands_over(rule.slots[slot].feature)
      partial = @settled(partial, slots, slot, if is_named { [] } else { slots.targets[slot] })
    }
  }

  partial
}

fn BlankPlanner.scope_for(
  self,
  part: Part,
  partial: PartialWays,
  slots: SlotUses,
  finished: [Size],
) -> Scope {
  if not @needs_limits(part.category) { return :unlimited }
  :limited(part.slots.map(slot => @limit_for(partial, slots, slot, finished.has(slot))))
}

// A slot's targets can be handed over if it's finished, and the earlier parts all leave it alike.
fn BlankPlanner.limit_for(
  self,
  partial: PartialWays,
  slots: SlotUses,
  slot: Size,
  is_finished: Bool,
) -> Limit {
  targets = slots.targets[slot]
  var choice = slots.start[slot]
  choice.values.retain(value => {
    partial.any((before, _) => before[slot].values.has(value))
      and @naming(targets, value) is not none
  })

  is_alike = partial.all((before, _) => choice.values.all(value => before[slot].values.has(value)))
  if not (is_finished and is_alike) { return Limit { choice, handed_over: none } }

  // Sorting them lets rules that apply in any order share a query.
  Limit { choice, handed_over: targets.sorted_by(target => target.variables()) }
}

fn Scope.hands_over(self, feature: Str) -> Bool {
  self is :limited(limits)
    and limits.any(limit => limit.choice.feature == feature and limit.handed_over is not none)
}

fn BlankPlanner.past_part(
  edit self,
  partial: PartialWays,
  part: Part,
  query: Query,
) -> PartialWays {
  nodes = @nodes_for(query)
  var next: PartialWays = Map()
  for before, ways in partial {
    earlier = @network.add(ways)
    for features, node in nodes {
      after = part.agree(copy before, features) else continue
      next.get_or_insert(after, []).push(Way { parts: [earlier, node] })
    }
  }

  next
}

// Settles the slots that no part finishes, because they're reported or no part has them.
fn BlankPlanner.with_rest_settled(
  edit self,
  take partial: PartialWays,
  rule: Rule,
  slots: SlotUses,
) -> PartialWays {
  for slot, targets in slots.targets {
    if slots.reported.has(slot) or not rule.has_slot_from(0, slot) {
      partial = @settled(partial, slots, slot, targets)
    }
  }

  partial
}

// Deals with a slot that no more parts will narrow. If it has targets to name, each of its values
// is a way of its own.
fn BlankPlanner.settled(
  edit self,
  partial: PartialWays,
  slots: SlotUses,
  slot: Size,
  targets: Targets,
) -> PartialWays {
  finished: List<Size> = if slots.reported.has(slot) { [] } else { [slot] }
  var next: PartialWays = Map()
  for before, ways in partial {
    if targets.is_empty() {
      next.get_or_insert(forgetting(copy before, finished), []).extend(ways)
      continue
    }

    earlier = @network.add(ways)
    for value in before[slot].values {
      way = @naming(targets, value) else continue
      var after = copy before
      after[slot].values = [value]
      next.get_or_insert(forgetting(after, finished), []).push(Way { ..way, parts: [earlier] })
    }
  }

  next
}

// Concepts come last, so that words which differ in nothing else can share a way.
fn BlankPlanner.with_concepts(
  edit self,
  take partial: PartialWays,
  concepts: [Way],
) -> PartialWays {
  for concept in concepts {
    if concept.blanks.is_empty() { continue }
    for _, edit ways in partial { ways = [Way { ..concept, parts: [@network.add(ways)] }] }
  }

  partial
}
