part of derivations

// If each of a rule's items can be said, so can the whole phrase.
pub proof fn rule_makes_phrase(
  taught: [Rule],
  goal: Goal,
  rule: Rule,
  bindings: Bindings,
  pieces: List<Text>,
  text: Str,
) {
  require suits(rule, bindings, taught, goal)
  require pieces.size == rule.items.size and pieces.join(" ") == text
  require can_say_items(taught, rule.items, bindings, pieces)
  claim can_say(taught, goal, text)

  each_part_is_derived(taught, rule.items, bindings, pieces, pieces.size)
  prove every inner: Derivations {
    if inner.all.size == pieces.size and inner.derive(taught, rule.items, bindings, pieces) {
      derives(:built(rule, bindings, pieces, inner.all), taught, goal, text)
    }
  }
}

// A derivation for each of a rule's first few items.
spec data Derivations { all: List<Derivation> }

spec fn Derivations.derive(
  self,
  taught: [Rule],
  items: [Item],
  bindings: Bindings,
  pieces: [Text],
) -> Bool {
  @all.size <= pieces.size <= items.size and every index in 0..@all.size {
    if items[index] is :part(part) {
      derives(@all[index], taught, goal_of(part, bindings), pieces[index])
    }
  }
}

proof fn each_part_is_derived(
  taught: [Rule],
  items: [Item],
  bindings: Bindings,
  pieces: [Text],
  count: Int,
) {
  require 0 <= count <= pieces.size and can_say_items(taught, items, bindings, pieces)
  decreases count
  claim any inner: Derivations {
    inner.all.size == count and inner.derive(taught, items, bindings, pieces)
  }

  if count == 0 {
    prove Derivations { all: [] }.derive(taught, items, bindings, pieces)
    return
  }

  last = count - 1
  each_part_is_derived(taught, items, bindings, pieces, last)
  prove every earlier: Derivations {
    if earlier.all.size == last and earlier.derive(taught, items, bindings, pieces) {
      match items[last] {
        :spelling(_) => Derivations { all: earlier.all + [Derivation.spelled] }.derive(
          taught, items, bindings, pieces,
        )
        :part(part) => every next: Derivation {
          if derives(next, taught, goal_of(part, bindings), pieces[last]) {
            Derivations { all: earlier.all + [next] }.derive(taught, items, bindings, pieces)
          }
        }
      }
    }
  }
}
