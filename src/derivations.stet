// Says, for claims, what it takes for a text to be built from some rules. It leaves out whether the
// features agree.
part proofs/derivations

import ./grammars { Grammar }
import ./meanings { Meaning }
import ./patterns { Bindings }
import ./rules { Item, Part, Rule }

// A phrase to be made. It has no meaning if its category only carries features.
pub data Goal { category: Text, meaning: Meaning? }

// How a piece of text was made. A rule has a piece and a derivation for each of its items.
spec type Derivation = spelled | built(Rule, Bindings, pieces: List<Text>, inner: List<Derivation>)

pub spec fn rules_up_to(grammar: Grammar, last_lesson: Size) -> [Rule] {
  grammar.rules.filter(rule => rule.lesson <= last_lesson)
}

pub spec fn is_taught_sentence(
  grammar: Grammar,
  lesson: Size,
  meaning: Meaning,
  text: Str,
) -> Bool {
  can_say(rules_up_to(grammar, lesson), Goal { category: grammars.sentence, meaning }, text)
}

// Whether the text can be made for the goal with only the `taught` words and rules.
pub spec fn can_say(taught: [Rule], goal: Goal, text: Str) -> Bool {
  any derivation: Derivation { derives(derivation, taught, goal, text) }
}

spec fn derives(derivation: Derivation, taught: [Rule], goal: Goal, text: Str) -> Bool {
  :built(rule, bindings, pieces, inner) = derivation else return false
  suits(rule, bindings, taught, goal)
    and pieces.join(" ") == text
    and rule.items.size == pieces.size == inner.size
    and every index in 0..inner.size {
      match rule.items[index] {
        :spelling(spelling) => pieces[index] == spelling.text
        :part(part) => derives(inner[index], taught, goal_of(part, bindings), pieces[index])
      }
    }
}

// The rule has been taught, and gives the goal's category and meaning.
spec fn suits(rule: Rule, bindings: Bindings, taught: [Rule], goal: Goal) -> Bool {
  taught.any(known => identical(known, rule))
    and rule.category == goal.category
    and if rule.meaning is some(pattern) {
      goal.meaning is some(meaning) and pattern.gives(bindings, meaning)
    }
}

spec fn goal_of(part: Part, bindings: Bindings) -> Goal {
  meaning: Meaning? = if part.variable is some(name) { bindings.get(name) } else { none }
  Goal { category: part.category, meaning }
}

// Whether the pieces put the first few items into words.
pub spec fn can_say_items(
  taught: [Rule],
  items: [Item],
  bindings: Bindings,
  pieces: [Text],
) -> Bool {
  pieces.size <= items.size and every index in 0..pieces.size {
    match items[index] {
      :spelling(spelling) => pieces[index] == spelling.text
      :part(part) => can_say(taught, goal_of(part, bindings), pieces[index])
    }
  }
}
