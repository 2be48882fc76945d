import random { Rng }
import ./both_ways
import ./grammar_file
import ./meanings { Meaning }
import ./model/toy_sentences { all_short_texts }
import ./notation { parse_template }
import ./plans
import ./readings
import ./testing/helpers { parse_meaning }
import ./testing/samples

pub fn texts(template: Template, found: [Filling]) -> List<Text> {
  found.map(filling => "{templates.filled(template.pattern, filling)}")
}

fn listed(grammar: Grammar, text: Str, lesson: Size) -> List<Text> {
  template = parse_template(text)
  fillings = Fillings(grammar, template, lesson)
  expect fillings.is_empty() == fillings.all().is_empty()

  // These grammars are too small to have many mixes, so this plans them as if they had.
  expect Fillings(grammar, template, lesson, max_mixes: 0).all() == fillings.all()
  texts(template, fillings.all())
}

test "a repeated blank takes one name, which all of its lists allow" {
  text = "see(tense=past, who=?x:me|you|bird(number=one), what=?x:fish|me|you(number=two))"
  expect listed(samples.demo(), text, 3)
    == ["see(tense=past, what=you(number=two), who=you(number=one))"]
  expect listed(samples.demo(), text, 2).is_empty()
}

test "fillings are in the order of readings, whatever the order of the blanks" {
  names = ["ā", "z", "a-b", "a", "a'", "B"].map(name => "word \"zu\" N means {name}\n").join("")
  grammar = grammar_file.parse(names + "rule Sentence = ?a:N ?b:N means s(p=?a, q=?b)")
  expect listed(grammar, "s(q=?x, p=?y)", 0)
    == readings.of_text(grammar, "zu zu").map(meaning => "{meaning}")
}

// The random grammars have no other concepts or values.
const toy_names: List<Text> = ["k", "x", "y", "z"]
const toy_blanks: List<Text> = ["?a", "?b", "?c"]

// Writes a meaning with blanks in place of some of its names.
pub fn with_blanks(edit rng: Rng, meaning: Meaning) -> Text {
  name = if rng.chance(0.6) { toy_blanks[rng.below(3)] } else { meaning.concept }
  roles = rng.sample(meaning.roles, meaning.roles.size)
    .map(role => "{role.name}={with_blanks(edit rng, role.filler)}")
  if roles.is_empty() { name } else { "{name}({roles.join(", ")})" }
}

pub data Trial { grammar: Grammar, lesson: Size, text: Text, expected: List<Text> }

// Finds what's expected by writing in every name for every blank, and asking for a sentence.
fn random_trial(edit rng: Rng, grammar: Grammar, meaning: Meaning) -> Trial {
  var text = with_blanks(edit rng, meaning)
  var written: List<Text> = [text]
  for blank in toy_blanks {
    var names = toy_names
    if rng.chance(0.3) {
      names = rng.sample(toy_names, 1 + rng.below(3))
      text = text.replace(blank, "{blank}:{names.join("|")}")
    }

    written = written.flat_map(earlier => names.map(name => earlier.replace(blank, name)))
  }

  lesson = grammar.lessons.size - (if rng.chance(0.7) { 0 } else { rng.below(4) })
  sayable = Set.of(written)
    .map(filled => parse_meaning(filled))
    .filter(filled => plans.has_sentence(grammar, filled, lesson))
  Trial { grammar, lesson, text, expected: sayable.map(filled => "{filled}").sorted() }
}

pub fn for_each_trial(check: fn(Trial)) {
  var rng = random.new(0)
  for seed in 0..both_ways.grammar_count {
    (_, grammar) = both_ways.accepted_grammar(seed)
    meanings = all_short_texts().flat_map(text => readings.of_text(grammar, text))
    for _ in 0..20 {
      var meaning = rng.choice(meanings) else break
      if rng.chance(0.2) { meaning = rng.sample(both_ways.near_misses(meaning), 1)[0] }
      check(random_trial(edit rng, grammar, meaning))
    }
  }
}

test "the fillings are those found by trying every name in every blank" {
  set_time_limit(120s)
  var sizes = List<Size>()
  for_each_trial(trial => {
    expect listed(trial.grammar, trial.text, trial.lesson) == trial.expected
    sizes.push(trial.expected.size)
  })

  expect sizes.count(size => size == 0) > 500 and sizes.count(size => size > 1) > 500
}
