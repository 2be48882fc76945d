// Holds all the ways to fill in a template without listing them. Each node stands for the names
// that one phrase can give to its blanks, and is shared by all the sentences that have that phrase.
import ./templates { Filling }

// One way to make a phrase. Its blanks, if it has any, all take the same one of its names, and each
// of the nodes in `parts` has to be made too.
pub data Way { blanks: List<Text> = [], names: List<Text> = [], parts: List<Size> = [] }

// A node comes after its parts, and each way's names are sorted.
pub type Network { nodes: Set<List<Way>> }

pub fn Network.new() -> Network { Network { nodes: Set() } }

// Returns the node for these ways. Those that differ only in their names become one, so a node for
// a thousand nouns is as quick to look at as a node for one.
pub fn Network.add(edit self, ways: [Way]) -> Size {
  var names_by_way = Map<Way, Set<Text>>()
  for way in ways {
    names_by_way.get_or_insert(Way { blanks: way.blanks, parts: way.parts }, Set())
      .extend(way.names)
  }

  node = names_by_way.map((way, names) => Way { ..way, names: names.keys().sorted() })
  @nodes.add(node)
  @nodes.position(node) else panic("it was just added")
}

fn Way.has_name(self, name: Str) -> Bool {
  @names.get(@names.partition_point(known => known < name)) is some(found) and found == name
}

fn Way.given_names(self, filling: Filling) -> List<Text> {
  @blanks.filter_map(blank => copy filling.get(blank))
}

// `open` says which of the earlier nodes can be made.
fn Way.is_open(self, filling: Filling, open: [Bool]) -> Bool {
  if not @parts.all(part => open[part]) { return false }
  given = @given_names(filling)
  given.all(name => name == given[0] and @has_name(name))
}

fn Network.open_nodes(self, filling: Filling) -> List<Bool> {
  var open = List<Bool>()
  for ways in @nodes { open.push(ways.any(way => way.is_open(filling, open))) }
  open
}

// Whether the node can be made with the names given so far. A repeated blank that has no name yet
// may take a different one in each place, so a yes is only certain once those all have names.
pub fn Network.allows(self, top: Size, filling: Filling) -> Bool { @open_nodes(filling)[top] }

// Lists every name that the blank could take next. Where blanks are repeated, it may list others.
pub fn Network.names_for(self, top: Size, filling: Filling, blank: Text) -> List<Text> {
  open = @open_nodes(filling)
  var names = Set<Text>(), is_needed = List.filled(@nodes.size, false)
  is_needed[top] = true
  for node in reverse 0..=top {
    if not is_needed[node] { continue }
    for way in @nodes.key_at(node) {
      if not way.is_open(filling, open) { continue }
      for part in way.parts { is_needed[part] = true }
      if not way.blanks.has(blank) { continue }
      given = way.given_names(filling)
      if given.is_empty() { names.extend(way.names) } else { names.extend(given) }
    }
  }

  names.into_list()
}

// Names are alike if they're in just the same ways, so that they could change places.
pub fn Network.group_alike(self, names: [Text]) -> List<List<Text>> {
  var places = Map<Text, List<(Size, Size)>>()
  for node in 0..@nodes.size {
    for at, way in @nodes.key_at(node) {
      for name in way.names { places.get_or_insert(name, []).push((node, at)) }
    }
  }

  names.group_by(name => copy places.get(name)).values()
}
