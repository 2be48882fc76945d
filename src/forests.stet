// Holds all of a reply's readings without listing them. Each node stands for the meanings that a
// phrase can have, and is shared by all the readings that have that phrase.
import ./meanings { Meaning }
import ./patterns { Bindings, Pattern }

// One way for a phrase to get its meaning. Each variable takes any meaning of its source node.
pub data Way { pattern: Pattern, sources: Map<Text, Size> }

pub type Forest { nodes: List<List<Way>> }

pub fn Forest.new() -> Forest { Forest { nodes: [] } }

// Returns the new node.
pub fn Forest.add(edit self, take ways: List<Way>) -> Size {
  @nodes.push(ways)
  @nodes.size - 1
}

pub fn Forest.meanings_of(self, nodes: [Size]) -> Set<Meaning> {
  var lister = Lister { forest: self }, found = Set<Meaning>()
  for node in nodes { found.extend(lister.meanings_of(node)) }
  found
}

type Lister { forest: read Forest, listed: Map<Size, List<Meaning>> = Map() }

fn Lister.meanings_of(edit self, node: Size) -> List<Meaning> {
  if @listed.get(node) is some(known) { return known }
  var found = Set<Meaning>()
  forest = @forest
  for way in forest.nodes[node] {
    for bindings in @bindings_for(way) {
      if way.pattern.fill(bindings) is some(meaning) { found.add(meaning) }
    }
  }

  @listed[node] = found.keys()
  found.keys()
}

// Lists each combination of the sources' meanings.
fn Lister.bindings_for(edit self, way: Way) -> List<Bindings> {
  var all: List<Bindings> = [Map()]
  for variable, source in way.sources {
    candidates = @meanings_of(source)
    all = all.flat_map(earlier => candidates.map(meaning => {
      var bindings = earlier
      bindings[variable] = meaning
      bindings
    }))
  }

  all
}
