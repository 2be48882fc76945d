// Compares both directions with the plain model, on grammars that are made up at random.
import random
import ./clashes
import ./grammar_file
import ./grammars { Grammar }
import ./meanings { Meaning }
import ./model/random_toys { Construct, random_toy, relies_on }
import ./model/toy_clashes { fits_of, joinings_of, values_by_entry }
import ./model/toy_sentences { all_short_texts, max_words, sentences_of, texts_of }
import ./model/toy_soundness { is_sound }
import ./model/toys { Facts, Toy }
import ./plans
import ./readings
import ./replies
import ./sentences
import ./testing/trials { accepted_grammar, grammar_count, near_misses }
import ./words

fn facts_of(meaning: Meaning, path: Str = "") -> Facts {
  var facts: Facts = [(Text(path), meaning.concept)]
  for role in meaning.roles { facts.append(facts_of(role.filler, "{path}/{role.name}")) }
  facts.sorted()
}

// Returns how many pairs of a sentence and a meaning were compared.
fn compare_with_model(seed: Int) -> Int {
  (toy, grammar) = accepted_grammar(seed)
  expected = sentences_of(toy)
  var read = List<(Text, Facts)>(), meanings = Set<Meaning>()
  for text in all_short_texts() {
    for meaning in readings.of_text(grammar, text) {
      read.push((text, facts_of(meaning)))
      meanings.add(meaning)
    }
  }

  expect read.sorted() == expected.keys().sorted()

  for meaning in meanings.keys().first_items(3) { meanings.extend(near_misses(meaning)) }

  // The check that a sentence reads back finds a meaning just when the model does.
  for text in Set.of(read.map(pair => copy pair.0)).keys().first_items(3) {
    for meaning in meanings {
      expect readings.include(grammar, text, meaning) == expected.has((text, facts_of(meaning)))
    }
  }

  // The first four lessons have only words, so the fourth stands for them all.
  for last_lesson in 4..=grammar.lessons.size {
    taught = sentences_of(toy.up_to_lesson(last_lesson)).keys().group_by(pair => copy pair.1)
    for meaning in meanings {
      made = sentences.for_meaning(grammar, meaning, last_lesson)
      expect plans.has_sentence(grammar, meaning, last_lesson) == not made.is_empty()
      expect made.filter(text => text.words().count() <= max_words).sorted()
        == (taught.get(facts_of(meaning)) else []).map(pair => copy pair.0).sorted()
    }
  }

  expected.size
}

test "both directions find just what the model does" {
  set_time_limit(240s)
  sizes = List.filled_by(grammar_count, seed => compare_with_model(seed))
  expect sizes.count(size => size > 1) > grammar_count / 2  // Empty languages would show nothing.
}

test "a grammar is refused just when the model finds fault with it" {
  var rng = random.new(0), accepted_count = 0
  for _ in 0..1000 {
    toy = random_toy(edit rng)
    if is_sound(toy) {
      expect grammar_file.parse(toy.written()) succeeds
      accepted_count += 1
    } else {
      expect grammar_file.parse(toy.written()) fails _
    }
  }

  expect 100 < accepted_count < 900
}

test "the random grammars' sentences use each part of the notation" {
  set_time_limit(120s)
  toys = List.filled_by(grammar_count, seed => accepted_grammar(seed).0)
  for construct in Construct.all { expect toys.count(toy => relies_on(toy, construct)) >= 10 }
}

test "features clash just when they're all that keeps the words from fitting" {
  set_time_limit(120s)
  var clash_count = 0
  for seed in 0..grammar_count {
    (toy, grammar) = accepted_grammar(seed)
    agreeing = texts_of(toy.without_meanings())
    shaped = texts_of(toy.without_meanings().without_features())
    for text in all_short_texts() {
      has_clash = not clashes.fewest(grammar, words.keys(text)).is_empty()
      expect has_clash == (shaped.has(text) and not agreeing.has(text))
      if has_clash { clash_count += 1 }
    }
  }

  expect clash_count > 2 * grammar_count
}

// Few of the random grammars have entries that can be joined, so each comes again with some.
fn grammars_for_clashes() -> List<(Toy, Grammar)> {
  var rng = random.new(0), all = List<(Toy, Grammar)>()
  for seed in 0..grammar_count {
    (toy, grammar) = accepted_grammar(seed)
    larger = random_toys.with_more_entries(toy, edit rng)
    all.push((toy, grammar))

    // A new entry's values may let a rule repeat.
    if is_sound(larger) {
      all.push((larger, grammar_file.parse(larger.written())))
    } else {
      expect grammar_file.parse(larger.written()) fails _
    }
  }

  all
}

test "the clashes shown are those of a closest fit, with its own words and values" {
  set_time_limit(120s)
  var choice_count = 0
  for (toy, grammar) in grammars_for_clashes() {
    joinings = joinings_of(toy)
    for text in all_short_texts() {
      verdict = replies.interpret(grammar, text)
      var closest = List<List<Text>>(), has_choice = false
      for joined in joinings {
        fits = fits_of(joined, "Sentence", text.words().map(word => Text(word)))
        fewest = fits.map(fit => fit.clashes.size).min() else 0
        expect (verdict is :clashed(_)) == (fewest > 0)
        closest.append(fits.map(fit => copy fit.clashes).filter(lines => lines.size == fewest))
        if fits.any(fit => fit.clashes.size > fewest) { has_choice = true }
      }

      if verdict is not :clashed(_) { continue }
      expect closest.has(replies.describe(verdict, text)[1..].sorted())
      if has_choice { choice_count += 1 }
    }
  }

  expect choice_count > 150  // If all fits were as close, any of them would pass.
}

// This goes by what a learner would read, and doesn't use the model's account of clashes.
test "a word is shown with all of its values, apart from those that a named rule excludes" {
  set_time_limit(120s)
  var word_count = 0
  for (toy, grammar) in grammars_for_clashes() {
    joinings = joinings_of(toy)
    for text in all_short_texts() {
      verdict = replies.interpret(grammar, text)
      if verdict is not :clashed(_) { continue }
      for line in replies.describe(verdict, text)[1..] {
        (feature, some(sides)) = line.trim().cut(':') else panic("a clash names its feature")
        for side in sides.split_text(", but") {
          [_, quoted, said] = side.split('"').list() else continue
          if quoted.contains(" ") { continue }
          named_lines = words.keys(said).filter_map(word => word.to_int())
          expect joinings
            .flat_map(joined => values_by_entry(joined, quoted, feature, named_lines))
            .any(values => values.all(value => words.keys(said).has(value)))
          word_count += 1
        }
      }
    }
  }

  expect word_count > 2 * grammar_count
}

test "a reply gets the same response when a word's values are split among several entries" {
  set_time_limit(120s)
  var rng = random.new(0), clash_count = 0
  for seed in 0..grammar_count {
    (toy, grammar) = accepted_grammar(seed)
    split = grammar_file.parse(random_toys.with_entries_split(toy, edit rng).written())
    for text in all_short_texts() {
      verdict = replies.interpret(grammar, text)
      expect replies.describe(replies.interpret(split, text), text)
        == replies.describe(verdict, text)
      if verdict is :clashed(_) { clash_count += 1 }
    }
  }

  expect clash_count > 2 * grammar_count
}
