// Random grammars, meanings and templates, for the tests that try the program on many of them.
import random { Rng }
import ../grammar_file
import ../grammars { Grammar }
import ../meanings { Meaning, Role }
import ../model/random_toys { random_toy }
import ../model/toy_sentences { all_short_texts, sentences_of }
import ../model/toy_soundness { is_sound }
import ../model/toys { Toy }
import ../plans
import ../readings
import ./helpers { parse_meaning }

pub const grammar_count = 300

// The limit is on sentences of up to three words. A few grammars go far past it, and have so many
// readings for four words that comparing them would take minutes.
const max_short_readings = 150

pub fn accepted_grammar(seed: Int) -> (Toy, Grammar) {
  var rng = random.new(seed)
  loop {
    toy = random_toy(edit rng)
    if is_sound(toy) and sentences_of(toy, longest: 3).size <= max_short_readings {
      return (toy, grammar_file.parse(toy.written()))
    }
  }
}

// The meanings that differ from this one by a concept, or by a role that's missing or added.
pub fn near_misses(meaning: Meaning) -> List<Meaning> {
  var near = ["k", "x", "y"].map(concept => {
    var renamed = Meaning(concept)
    for role in meaning.roles { _ = renamed.add_role(role) }
    renamed
  })

  var longer = meaning
  if longer.add_role(Role { name: "p", filler: Meaning("x") }) { near.push(longer) }
  for role in meaning.roles {
    var shorter = meaning
    _ = shorter.remove_role(role.name)
    near.push(shorter)
    for filler in near_misses(role.filler) {
      var changed = shorter
      _ = changed.add_role(Role { name: role.name, filler })
      near.push(changed)
    }
  }

  near
}

// The random grammars have no other concepts or values.
const toy_names: List<Text> = ["k", "x", "y", "z"]
const toy_blanks: List<Text> = ["?a", "?b", "?c"]

// Writes a meaning with blanks in place of some of its names.
fn with_blanks(edit rng: Rng, meaning: Meaning) -> Text {
  name = if rng.chance(0.6) { toy_blanks[rng.below(3)] } else { meaning.concept }
  roles = rng.sample(meaning.roles, meaning.roles.size)
    .map(role => "{role.name}={with_blanks(edit rng, role.filler)}")
  if roles.is_empty() { name } else { "{name}({roles.join(", ")})" }
}

// A template's text, and the filled-in meanings that the lessons up to `lesson` can say.
pub data Trial { grammar: Grammar, lesson: Size, text: Text, expected: List<Text> }

// Finds what's expected by writing in every name for every blank, and asking for a sentence.
fn random_trial(edit rng: Rng, grammar: Grammar, meaning: Meaning) -> Trial {
  var text = with_blanks(edit rng, meaning)
  var written: List<Text> = [text]
  for blank in toy_blanks {
    var names = toy_names
    if rng.chance(0.3) {
      names = rng.sample(toy_names, 1 + rng.below(3))
      text = text.replace(blank, "{blank}:{names.join("|")}")
    }

    written = written.flat_map(earlier => names.map(name => earlier.replace(blank, name)))
  }

  lesson = grammar.lessons.size - (if rng.chance(0.7) { 0 } else { rng.below(4) })
  sayable = Set.of(written)
    .map(filled => parse_meaning(filled))
    .filter(filled => plans.has_sentence(grammar, filled, lesson))
  Trial { grammar, lesson, text, expected: sayable.map(filled => "{filled}").sorted() }
}

pub fn for_each_trial(check: fn(Trial)) {
  var rng = random.new(0)
  for seed in 0..grammar_count {
    (_, grammar) = accepted_grammar(seed)
    meanings = all_short_texts().flat_map(text => readings.of_text(grammar, text))
    for _ in 0..20 {
      var meaning = rng.choice(meanings) else break
      if rng.chance(0.2) { meaning = rng.sample(near_misses(meaning), 1)[0] }
      check(random_trial(edit rng, grammar, meaning))
    }
  }
}
