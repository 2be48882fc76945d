// A rule that adds no word, or no meaning, may hold a phrase of its own category if features stop
// it from repeating. This works inward from a phrase, through the values that each part is allowed.
// Making a sentence narrows them in the same way, so it ends if no chain of rules is endless here.
import graph
import ./features { Features }
import ./rules { Agreement, Part, Rule }

// A rule and one of its parts.
pub data Link { rule: Rule, part: Part }

// A phrase's category, and the values that the rules around it allow.
type Place { category: Text, allowed: Features = [] }

// For each category that has no meaning, some sets of features that cover all of its phrases.
type Markers = Map<Text, List<Features>>

// A category is circular if, but for features, it could hold itself with the same meaning.
pub type Repeats { circular: Set<Text>, markers: Markers = Map() }

pub fn Repeats.new(rules: [Rule]) -> Repeats {
  links = circular_links(rules, rule => rule.adds_no_meaning())
  var repeats = Repeats { circular: Set.of(links.map(link => copy link.rule.category)) }
  if links.is_empty() { return repeats }

  // Each round looks one rule deeper, and rules out more.
  var earlier = List<Markers>()
  while not earlier.has(repeats.markers) {
    narrower = repeats.narrower_markers(rules)
    earlier.push(replace(edit repeats.markers, narrower))
  }

  repeats
}

// A rule gets a set of features for each that its first part has. Its other parts only narrow
// those, since they could have millions of mixes.
fn Repeats.narrower_markers(self, rules: [Rule]) -> Markers {
  var markers: Markers = Map()
  for rule in rules {
    if rule.meaning is not none { continue }
    var starts: List<Agreement> = [rule.slots]
    if rule.parts() is [first, ..] and @markers.get(first.category) is some(choices) {
      starts = choices.filter_map(features => first.agree(rule.slots, features))
    }

    edit known = markers.get_or_insert(rule.category, [])
    for start in starts {
      known.push_unique(rule.phrase_features(@with_markers(rule, start) else continue))
    }
  }

  markers
}

// The links that lead back to their own category, by rules that all pass `adds_nothing`.
pub fn circular_links(rules: [Rule], adds_nothing: fn(Rule) -> Bool) -> List<Link> {
  var links = List<Link>()
  for rule in rules {
    if adds_nothing(rule) { links.append(rule.parts().map(part => Link { rule, part })) }
  }

  edges = links.map(
    link => (Place { category: link.rule.category }, Place { category: link.part.category })
  )
  on_cycles(edges).map(at => copy links[at])
}

// Returns the positions of the edges that are on a cycle.
fn on_cycles(edges: [(Place, Place)]) -> List<Int> {
  places = Set.of(edges.flat_map(edge => [copy edge.0] + [copy edge.1])).keys()
  var groups = Map<Place, Size>()
  for group, members in graph.strongly_connected_components(places, edges) {
    for place in members { groups[place] = group }
  }

  List
    .filled_by(edges.size, at => at)
    .filter(at => groups.get(edges[at].0) == groups.get(edges[at].1))
}

pub fn Repeats.is_circular(self, category: Str) -> Bool { @circular.has(category) }

// What stops a rule may be one of its other parts, such as an ending that's only ever plural. So
// those narrow a rule that could repeat, before any part is planned. Returns none if they can't
// agree.
pub fn Repeats.narrowed(self, rule: Rule, take agreement: Agreement) -> Agreement? {
  if @is_circular(rule.category) and rule.adds_no_meaning() {
    @with_markers(rule, agreement)
  } else {
    agreement
  }
}

fn Repeats.with_markers(self, rule: Rule, take agreement: Agreement) -> Agreement? {
  for part in rule.parts() {
    agreement = try part.agree_with_any(agreement, @markers.get(part.category) else continue)
  }

  agreement
}

// Returns none if the link's rule can't make a phrase for this place.
fn Repeats.inside(self, place: Place, link: Link) -> Place? {
  if link.rule.category != place.category { return none }
  agreement = try @narrowed(link.rule, try link.rule.start_within(place.allowed))
  Place { category: link.part.category, allowed: link.part.allowed(agreement) }
}

// The places that a search is inside, outermost first, each with the number of links that it has
// tried from there. A map keeps its order, and can also find a place that comes up again.
type PlaceStack { tried_counts: Map<Place, Int> = Map() }

fn PlaceStack.push(edit self, place: Place) { @tried_counts[place] = 0 }

fn PlaceStack.top(self) -> Place? {
  if @tried_counts.is_empty() { none } else { @tried_counts.key_at(@tried_counts.size - 1) }
}

fn PlaceStack.pop(edit self) -> Place {
  place = @top() else panic("the stack isn't empty")
  @tried_counts.swap_remove(place)
  place
}

// Returns the position of the next link to try from the top place, and counts it as tried.
fn PlaceStack.advance(edit self) -> Int {
  edit count = @tried_counts.value_at(@tried_counts.size - 1)
  count += 1
  count - 1
}

// The positions of the links that were followed from this place on, if it's in the stack.
fn PlaceStack.links_since(self, place: Place) -> List<Int>? {
  start = try @tried_counts.position(place)
  @tried_counts.values()[start..].map(count => count - 1)
}

// Returns some of the links that can follow one another without end. It's empty if there are none.
pub fn Repeats.endless_chain(self, all_links: [Link]) -> List<Link> {
  // The latest rules are tried first, since they're the likeliest to be the mistake.
  links = @not_stopped_by_one_feature(copy all_links).reversed()
  var stack = PlaceStack {}, dead_ends = Set<Place>()
  for first in reverse links {
    stack.push(Place { category: first.rule.category })
    while stack.top() is some(place) {
      link = links.get(stack.advance()) else {
        dead_ends.put(stack.pop())
        continue
      }

      inner = @inside(place, link) else continue
      if stack.links_since(inner) is some(chain) { return chain.map(at => copy links[at]) }
      if not dead_ends.has(inner) { stack.push(inner) }
    }
  }

  []
}

// This only saves time, which each rule that changes a feature of its own would otherwise double.
fn Repeats.not_stopped_by_one_feature(self, take links: List<Link>) -> List<Link> {
  loop {
    count = links.size
    for feature in Set.of(links.flat_map(link => link.rule.slots.map(slot => copy slot.feature))) {
      links = @not_stopped_by(feature, links)
    }

    if links.size == count { return links }
  }
}

fn Repeats.not_stopped_by(self, feature: Str, links: [Link]) -> List<Link> {
  var places = Set.of(links.map(link => Place { category: link.rule.category }))
  var untried = places.keys(), edges = List<(Place, Place)>(), edge_links = List<Size>()
  while untried.pop() is some(place) {
    for at, link in links {
      var inner = @inside(place, link) else continue
      inner.allowed.retain(choice => choice.feature == feature)
      if places.add(inner) { untried.push(inner) }
      edges.push((place, inner))
      edge_links.push(at)
    }
  }

  Set.of(on_cycles(edges).map(edge => edge_links[edge])).keys().sorted().map(at => copy links[at])
}
