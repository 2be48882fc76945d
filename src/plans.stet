// Works out how a meaning can be said by features alone, without putting any of it into words. Each
// part of a meaning has few sets of features, however many wordings it has.
import ./derivations { Goal }
import ./features { Choice, Features }
import ./grammars { Grammar }
import ./meanings { Meaning }
import ./patterns { Bindings }
import ./rules { Agreement, Part, Rule, forgetting }

// A phrase is only planned with the values that the rule around it allows. Otherwise one that
// carries a feature from each of its parts would be planned for every mix of them, and one that
// holds its own category would be planned without end.
pub data Request { goal: Goal, allowed: Features = [] }

// What one part is allowed, and the agreement that follows from an earlier one and its features.
pub data Steps { allowed: Features, next: Map<(Agreement, Features), Agreement> = Map() }

// The sets of features that a part can have, within those that it's allowed.
type Offer { allowed: Features, choices: List<Features> }

// The ways that a rule's parts can agree. `steps` is by the position of the item.
pub data Plan { start: Agreement, steps: Map<Size, Steps> = Map(), ends: Set<Agreement> }

pub type Planner {
  grammar: read Grammar,
  last_lesson: Size,
  features_by_request: Map<Request, List<Features>> = Map(),
}

// It uses no word or rule from after `last_lesson`.
pub fn Planner.new(grammar: Grammar, last_lesson: Size) -> Planner {
  Planner { grammar, last_lesson }
}

pub fn has_sentence(grammar: Grammar, meaning: Meaning, last_lesson: Size) -> Bool {
  var planner = Planner(grammar, last_lesson)
  goal = Goal { category: grammars.sentence, meaning }
  not planner.features_for(Request { goal }).is_empty()
}

// Lists each set of features that such a phrase can have.
pub fn Planner.features_for(edit self, request: Request) -> List<Features> {
  if @features_by_request.get(request) is some(known) { return known }
  var found = Set<Features>()
  grammar = @grammar
  goal = request.goal
  for index in grammar.rules_making(goal.category, goal.meaning?.concept, @last_lesson) {
    rule = grammar.rules[index]
    bindings = bindings_for(rule, goal.meaning) else continue
    plan = @whole_plan(rule, bindings, request.allowed) else continue
    for end in plan.ends { found.add(rule.phrase_features(end)) }
  }

  @features_by_request[request] = found.keys()
  found.keys()
}

// Keeps just the steps that lead to a phrase with wanted features, and returns none if none do.
pub fn Planner.plan(
  edit self,
  rule: Rule,
  bindings: Bindings,
  allowed: [Choice],
  wanted: [Features],
) -> Plan? {
  var plan = try @whole_plan(rule, bindings, allowed)
  plan.ends.retain(end => wanted.has(rule.phrase_features(end)))
  if plan.ends.is_empty() { return none }

  var useful = plan.ends
  for index in reverse 0..rule.items.size {
    edit steps = plan.steps.get(index) else continue
    steps.next.retain((_, after) => useful.has(after))
    useful = Set.of(steps.next.map((before, _) => copy before.0))
  }

  plan
}

// Returns none if the rule's parts can't all be said, or can't agree.
fn Planner.whole_plan(edit self, rule: Rule, bindings: Bindings, allowed: [Choice]) -> Plan? {
  start = try @grammar.repeats.narrowed(rule, try first_agreement(rule, bindings, allowed))
  offers = try @offers_for(rule, bindings, start)
  var plan = Plan { start, ends: Set.of([start]) }
  for index, item in rule.items {
    :part(part) = item else continue
    offer = offers.get(index) else panic("each part has an offer")
    finished = rule.slots_finished_at(index, rule.phrase_slots)
    var steps = Steps { allowed: offer.allowed }
    for before in plan.ends {
      for features in offer.choices {
        after = part.agree(copy before, features) else continue
        steps.next[(copy before, copy features)] = forgetting(after, finished)
      }
    }

    if steps.next.is_empty() { return none }
    plan.ends = Set.of(steps.next.values())
    plan.steps[index] = steps
  }

  plan
}

// Returns an offer for each part, by its position, or none if one of them can't be said. Each
// narrows what the rest are allowed, so those that no meaning narrows go last.
fn Planner.offers_for(
  edit self,
  rule: Rule,
  bindings: Bindings,
  take agreement: Agreement,
) -> Map<Size, Offer>? {
  var offers = Map<Size, Offer>()
  for has_meaning in [true, false] {
    for index, item in rule.items {
      :part(part) = item else continue
      if (part.variable is not none) != has_meaning { continue }
      allowed = part.allowed(agreement)
      choices = @features_for(Request { goal: goal_for(part, bindings), allowed })
      agreement = try part.agree_with_any(agreement, choices)
      offers[index] = Offer { allowed, choices }
    }
  }

  offers
}

pub fn goal_for(part: Part, bindings: Bindings) -> Goal {
  meaning = part.variable.map(variable => {
    copy (bindings.get(variable) else panic("a part's variable is in the rule's meaning"))
  })

  Goal { category: part.category, meaning }
}

// Returns none if the rule can't have this meaning.
pub fn bindings_for(rule: Rule, meaning: Meaning?) -> Bindings? {
  pattern = rule.meaning else return Map<Text, Meaning>()
  pattern.take_apart(meaning else panic("a category's rules all have meanings, or none do"))
}

// Fixes each feature that's part of the meaning. Returns none if the rule doesn't allow its value.
fn first_agreement(rule: Rule, bindings: Bindings, allowed: [Choice]) -> Agreement? {
  var agreement = try rule.start_within(allowed)
  for variable, slot in rule.slots_by_variable {
    value = bindings.get(variable) else continue
    if not value.roles.is_empty() or not agreement[slot].values.has(value.concept) { return none }
    agreement[slot].values = [value.concept]
  }

  agreement
}
