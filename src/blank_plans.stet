// Works out how a template can be said, as plans.stet does for a complete meaning. It goes through
// the rules once for each part of the template, however many fillings there are.
import ./features { Features }
import ./grammars { Grammar }
import ./networks { Network, Way }
import ./patterns { Core, Pattern }
import ./plans { is_used_after }
import ./rules { Agreement, Part, Rule }
import ./templates { Template }

// The parts of the template that one phrase has to mean. There are several if a rule uses the
// phrase's meaning twice, and none if its category only carries features.
type Targets = List<Pattern>

// The targets for each concept and variable in a rule's meaning.
type Split = Map<Core, Targets>

// The ways to get partway through a rule, by the agreement that they leave.
type Progress = Map<Agreement, List<Way>>

type NodesByFeatures = Map<Features, Size>

type Planner {
  grammar: read Grammar,
  template: read Template,
  last_lesson: Size,
  network: Network = Network(),
  planned: Map<(Text, Targets), NodesByFeatures> = Map(),  // by category and targets
}

// Returns a network, and its node for whole sentences. It uses nothing from after `last_lesson`.
pub fn plan(grammar: Grammar, template: Template, last_lesson: Size) -> (Network, Size) {
  var planner = Planner { grammar, template, last_lesson }
  sentences = planner.nodes_for(grammars.sentence, [template.pattern])
  top = planner.network.add(sentences.map((_, node) => Way { parts: [node] }))
  (take planner.network, top)
}

fn Planner.nodes_for(edit self, category: Str, targets: Targets) -> NodesByFeatures {
  goal = (Text(category), copy targets)
  if @planned.get(goal) is some(known) { return known }
  var found = Map<Features, List<Way>>()
  grammar = @grammar
  for index in @rules_for(category, targets) {
    rule = grammar.rules[index]
    for agreement, ways in @ways_through(rule, targets) {
      found.get_or_insert(rule.phrase_features(agreement), []).extend(ways)
    }
  }

  var nodes = Map<Features, Size>()
  for features, ways in found { nodes[features] = @network.add(ways) }
  @planned[goal] = nodes
  nodes
}

fn Planner.rules_for(self, category: Str, targets: Targets) -> List<Size> {
  match targets.first()?.core {
    some(:concept(name)) => @grammar.rules_making(category, name, @last_lesson)
    else => @grammar.rules_of_category(category, @last_lesson)
  }
}

fn Planner.ways_through(edit self, rule: Rule, targets: Targets) -> Progress {
  var split = Map<Core, Targets>(), concepts = List<Way>()
  if rule.meaning is some(pattern) {
    for target in targets {
      if not take_apart(pattern, target, edit split) { return Map() }
    }
  }

  for core, inner in split {
    if core is :concept(name) { concepts.push(@naming(inner, name) else return Map()) }
  }

  var progress = Map<Agreement, List<Way>>()
  progress[rule.slots] = [Way {}]
  for index, item in rule.items {
    :part(part) = item else continue
    progress = @past_part(progress, part, split)
    if progress.is_empty() { return progress }
    for slot in part.slots {
      if not is_used_after(rule, index, slot) { progress = @settled(progress, rule, slot, split) }
    }
  }

  for slot in rule.phrase_slots { progress = @settled(progress, rule, slot, split) }

  // Concepts come last, so that words which differ in nothing else can share a way.
  for concept in concepts {
    if concept.blanks.is_empty() { continue }
    for _, edit ways in progress { ways = [Way { ..concept, parts: [@network.add(ways)] }] }
  }

  progress
}

// Returns false if the target lacks one of the pattern's roles.
fn take_apart(pattern: Pattern, take target: Pattern, edit split: Split) -> Bool {
  for (name, inner) in pattern.roles {
    at = target.roles.find_where(role => role.0 == name) else return false
    if not take_apart(inner, target.roles.remove(at).1, edit split) { return false }
  }

  split.get_or_insert(pattern.core, []).push_unique(target)
  true
}

// The way for each target to be just this name. Returns none if one of them can't be.
fn Planner.naming(self, targets: Targets, name: Text) -> Way? {
  var blanks = List<Text>()
  for target in targets {
    if not target.roles.is_empty() { return none }
    match target.core {
      :concept(fixed) if fixed == name => {}
      :variable(blank) if @template.allows(blank, name) => blanks.push(blank)
      else => return none
    }
  }

  Way { blanks, names: [name] }
}

fn targets_of(variable: Text?, split: Split) -> Targets {
  split.get(:variable(variable else return [])) else []
}

fn Planner.past_part(edit self, progress: Progress, part: Part, split: Split) -> Progress {
  nodes = @nodes_for(part.category, targets_of(part.variable, split))
  var next = Map<Agreement, List<Way>>()
  for before, ways in progress {
    earlier = @network.add(ways)
    for features, node in nodes {
      after = part.agree(copy before, features) else continue
      next.get_or_insert(after, []).push(Way { parts: [earlier, node] })
    }
  }

  next
}

// Finishes with a slot that no more parts will narrow. If it goes into the meaning, each of its
// values is a way of its own.
fn Planner.settled(
  edit self,
  progress: Progress,
  rule: Rule,
  slot: Size,
  split: Split,
) -> Progress {
  variable = rule.slots_by_variable.filter((_, own) => own == slot).keys().first()
  targets = targets_of(variable, split)
  var next = Map<Agreement, List<Way>>()
  for before, ways in progress {
    if targets.is_empty() {
      next.get_or_insert(leaving(copy before, rule, slot, before[slot].values), []).extend(ways)
      continue
    }

    earlier = @network.add(ways)
    for value in before[slot].values {
      way = @naming(targets, value) else continue
      after = leaving(copy before, rule, slot, [value])
      next.get_or_insert(after, []).push(Way { ..way, parts: [earlier] })
    }
  }

  next
}

// A finished slot's values are forgotten unless the phrase keeps them. Otherwise a rule with many
// parts would have an agreement for each mix of their features.
fn leaving(take agreement: Agreement, rule: Rule, slot: Size, values: [Text]) -> Agreement {
  agreement[slot].values = if rule.phrase_slots.has(slot) { values } else { [] }
  agreement
}
