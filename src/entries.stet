// Teachers can give a word's values for a feature in several entries, often in different lessons.
// A clash has to speak of them all, so this joins such entries into one.
import ./features { Choice, Features, choice_of }
import ./grammars { Grammar }
import ./meanings { Meaning }
import ./rules { Rule }

// One or more entries, by their positions in the grammar. It has a choice for each declared
// feature, in order, so it doesn't matter which ones they mention.
type Group { entries: List<Size>, features: Features }

// Takes the positions of some entries that have the same words and category. For each, it returns
// the features that it has once it's joined with all that it can be.
pub fn joined_features(grammar: Grammar, entries: [Size]) -> Map<Size, Features> {
  var groups_by_meaning = Map<Meaning?, List<Group>>()
  for index in entries {
    entry = grammar.rules[index]
    var group = Group { entries: [index], features: all_features(grammar, entry) }
    edit others = groups_by_meaning.get_or_insert(meaning_of(entry), [])
    while others.find_where(other => group.can_join(other)) is some(at) {
      group = others.remove(at).joined(group, grammar.features)
    }

    others.push(group)
  }

  var joined = Map<Size, Features>()
  for _, groups in groups_by_meaning {
    for group in groups {
      for index in group.entries { joined[index] = group.features }
    }
  }

  joined
}

fn all_features(grammar: Grammar, entry: Rule) -> Features {
  grammar.features.map(declared => copy (choice_of(entry.slots, declared.feature) else declared))
}

// Each variable is named after its feature, so the teachers' names for them don't count.
fn meaning_of(entry: Rule) -> Meaning? {
  pattern = try entry.meaning
  var bindings = Map<Text, Meaning>()
  for variable, slot in entry.slots_by_variable {
    bindings[variable] = Meaning("?{entry.slots[slot].feature}")
  }

  pattern.fill(bindings) else panic("a feature's value has no role to be filled twice")
}

// If two features differed, joining would allow a pair of values that neither entry does.
fn Group.can_join(self, other: Group) -> Bool {
  var difference_count = 0
  for at, choice in @features {
    if choice != other.features[at] { difference_count += 1 }
  }

  difference_count <= 1
}

fn Group.joined(take self, other: Group, declared: [Choice]) -> Group {
  for at, edit choice in @features {
    choice.values = declared[at].values.filter(
      value => choice.values.has(value) or other.features[at].values.has(value)
    )
  }

  @entries.extend(other.entries)
  self
}
