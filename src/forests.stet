// Holds all of a reply's readings without listing them. Each node stands for the meanings that a
// phrase can have, and is shared by all the readings that have that phrase.
import ./meanings { Meaning }
import ./patterns { Bindings, Pattern, includes }

// Gives values to a pattern's variables, by taking apart any one of a node's meanings.
pub data Source { node: Size, pattern: Pattern }

// The variable takes the whole meaning.
pub fn Source.new(node: Size, variable: Str) -> Source {
  Source { node, pattern: Pattern { core: :variable(variable) } }
}

// One way for a phrase to get its meaning.
pub data Way { pattern: Pattern, sources: List<Source> } where is_supplied(pattern, sources)

spec fn supplies(sources: [Source], name: Str) -> Bool {
  any source in sources { source.pattern.uses(name) }
}

fn is_supplied(pattern: Pattern, sources: [Source]) -> Bool {
  claim result == every name: Text {
    if pattern.uses(name) { supplies(sources, name) }
  }

  if pattern.core is :variable(name)
      and not sources.any(source => source.pattern.has_variable(name)) {
    return false
  }

  for (_, inner) in pattern.roles {
    if not is_supplied(inner, sources) { return false }
  }

  true
}

pub type Forest { nodes: List<List<Way>> }
  // A node comes after its sources.
  claim every node, ways in @nodes {
    every way in ways {
      every source in way.sources { source.node < node }
    }
  }

pub fn Forest.new() -> Forest { Forest { nodes: [] } }

pub fn Forest.has_nodes(self, nodes: [Size]) -> Bool { nodes.all(node => node < @nodes.size) }

// Returns the new node.
pub fn Forest.add(edit self, take ways: List<Way>) -> Size {
  require ways.all(way => way.sources.all(source => source.node < @nodes.size))

  @nodes.push(ways)
  @nodes.size - 1
}

// The meanings of some of the nodes.
type Listing = Map<Size, List<Meaning>>

spec fn Source.offers(self, listing: Listing, bindings: Bindings) -> Bool {
  listing.get(@node) is some(known) and any inner in known { @pattern.gives(bindings, inner) }
}

spec fn Way.draws_from(self, listing: Listing, bindings: Bindings) -> Bool {
  every source in @sources { source.offers(listing, bindings) }
}

spec fn Way.has_sources_in(self, listing: Listing) -> Bool {
  every source in @sources { listing.has(source.node) }
}

// Whether `found` has all that the way can make from its sources' meanings.
spec fn Way.is_covered(self, listing: Listing, found: [Meaning]) -> Bool {
  @has_sources_in(listing) and every bindings: Bindings {
    every meaning: Meaning {
      if @draws_from(listing, bindings) and @pattern.gives(bindings, meaning) { found.has(meaning) }
    }
  }
}

spec fn Forest.is_complete(self, listing: Listing) -> Bool {
  every node, found in listing {
    node < @nodes.size and every way in @nodes[node] { way.is_covered(listing, found) }
  }
}

// A node has a meaning if no complete listing could leave it out.
pub spec fn Forest.means(self, node: Size, meaning: Meaning) -> Bool {
  every listing: Listing {
    if @is_complete(listing) and listing.get(node) is some(found) { found.has(meaning) }
  }
}

pub fn Forest.meanings_of(self, tops: [Size]) -> Set<Meaning> {
  require @has_nodes(tops)
  claim never panics except ["deep recursion", "deep values"]
  claim terminates
  claim every meaning: Meaning {
    every top in tops {
      if @means(top, meaning) { result.has(meaning) }
    }
  }

  needed = @nodes_within(tops)
  var listing = Map<Size, List<Meaning>>()
  for node, ways in @nodes {
    invariant @is_complete(listing)
    invariant every listed, _ in listing { listed < node }
    invariant every earlier in needed { earlier >= node or listing.has(earlier) }

    if not needed.has(node) { continue }
    found = meanings_by(ways, listing)
    spec before = listing
    listing[node] = found

    // Listing a new node leaves the earlier ones complete.
    prove every way: Way {
      every known: List<Meaning> {
        if way.is_covered(before, known) { way.is_covered(listing, known) }
      }
    }
  }

  gathered(listing, Set.of(tops))
}

// There may be millions of meanings, so they're moved and not copied.
fn gathered(take listing: Listing, tops: Set<Size>) -> Set<Meaning> {
  claim every node, found in old listing {
    if tops.has(node) {
      every meaning in found { result.has(meaning) }
    }
  }

  var all = Set<Meaning>()
  for (node, found) in take listing.into_list() {
    if not tops.has(node) { continue }
    for meaning in take found { all.put(meaning) }
  }

  all
}

// Whether the set has the sources of each of its nodes, from `first` on.
spec fn Forest.has_sources_within(self, within: Set<Size>, first: Int) -> Bool {
  every node, ways in @nodes {
    if node >= first and within.has(node) {
      every way in ways {
        every source in way.sources { within.has(source.node) }
      }
    }
  }
}

fn Forest.nodes_within(self, tops: [Size]) -> Set<Size> {
  claim every top in tops { result.has(top) }
  claim @has_sources_within(result, 0)

  var within = Set.of(tops)
  for node, ways in reverse @nodes {
    invariant @has_sources_within(within, node)

    if not within.has(node) { continue }
    spec before = within
    for at, way in ways {
      invariant every other: Size {
        within.has(other)
          == (before.has(other) or any done in ways[..at] {
            any source in done.sources { source.node == other }
          })
      }

      within.extend(way.sources.map(source => source.node))
    }
  }

  within
}

fn meanings_by(ways: [Way], listing: Listing) -> List<Meaning> {
  proved require every way in ways { way.has_sources_in(listing) }
  claim never panics except ["deep recursion", "deep values"]
  claim terminates
  claim every way in ways { way.is_covered(listing, result) }

  var found = Set<Meaning>()
  for at, way in ways {
    invariant every done in ways[..at] { done.is_covered(listing, found.keys()) }

    way.collect(listing, 0, Map(), edit found)
  }

  found.into_list()
}

// Adds a meaning for each combination of the sources' meanings, from position `next` on. The
// earlier sources have given the bindings.
fn Way.collect(self, listing: Listing, next: Size, bindings: Bindings, edit found: Set<Meaning>) {
  proved require @has_sources_in(listing) and next <= @sources.size
  proved require every done in 0..next { @sources[done].pattern.has_values_in(bindings) }
  decreases @sources.size - next
  claim never panics except ["deep recursion", "deep values"]
  claim terminates
  claim every meaning in old found { found.has(meaning) }
  claim every wanted: Bindings {
    every meaning: Meaning {
      if includes(wanted, bindings)
          and @draws_from(listing, wanted)
          and @pattern.gives(wanted, meaning) {
        found.has(meaning)
      }
    }
  }

  source = @sources.get(next) else {
    proof patterns.unused_bindings_change_nothing(@pattern)
    if @pattern.fill_bound(bindings) is some(meaning) { found.put(meaning) }
    return
  }

  known = listing.get(source.node) else panic("a node comes after its sources")
  for at, inner in known {
    invariant every meaning in old found { found.has(meaning) }
    invariant every wanted: Bindings {
      every meaning: Meaning {
        if includes(wanted, bindings)
            and @draws_from(listing, wanted)
            and @pattern.gives(wanted, meaning) {
          found.has(meaning)
            or every done in 0..at { not source.pattern.gives(wanted, known[done]) }
        }
      }
    }

    own = source.pattern.take_apart(inner) else continue
    @collect(listing, next + 1, combined(own, bindings), edit found)
  }
}

fn combined(take bindings: Bindings, more: Bindings) -> Bindings {
  claim every name: Text {
    result.get(name) == (more.get(name) else (old bindings).get(name))
  }

  for name, meaning in more { bindings[name] = meaning }
  bindings
}

// Follows one meaning down from the tops, so it doesn't matter how many others they have.
pub fn Forest.has_meaning(self, tops: [Size], meaning: Meaning) -> Bool {
  require @has_nodes(tops)
  claim if result {
    any top in tops { @means(top, meaning) }
  }

  var search = Search { forest: self }
  for top in tops {
    if search.finds(top, meaning) { return true }
  }

  false
}

type Search { forest: read Forest, answers: Map<(Size, Meaning), Bool> = Map() }
  claim every question, is_found in @answers {
    if is_found { @forest.means(question.0, question.1) }
  }

fn Search.finds(edit self, node: Size, meaning: Meaning) -> Bool {
  claim identical(@forest, old @forest)
  claim if result { @forest.means(node, meaning) }

  question = (node, copy meaning)
  if @answers.get(question) is some(known) { return known }
  forest = @forest
  for way in forest.nodes[node] {
    bindings = way.pattern.take_apart(meaning) else continue
    if @finds_all(way, bindings) {
      prove every listing: Listing {
        if forest.is_complete(listing) and listing.get(node) is some(found) {
          way.is_covered(listing, found) and way.draws_from(listing, bindings)
        }
      }

      @answers[question] = true
      return true
    }
  }

  @answers[question] = false
  false
}

fn Search.finds_all(edit self, way: Way, bindings: Bindings) -> Bool {
  claim identical(@forest, old @forest)
  claim if result {
    every source in way.sources {
      any inner: Meaning {
        source.pattern.gives(bindings, inner) and @forest.means(source.node, inner)
      }
    }
  }

  for source in way.sources {
    inner = source.pattern.fill(bindings) else panic("a source's pattern has no role twice")
    if not @finds(source.node, inner) { return false }
  }

  true
}
