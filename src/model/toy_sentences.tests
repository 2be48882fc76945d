// Lists all of a toy grammar's short sentences, by trying every value of every feature.
import ./toys { Assignment, Facts, Toy, ToyRule, all_settings, vocabulary }

pub const max_words = 4

pub fn all_short_texts() -> List<Text> {
  var all = vocabulary, longest = vocabulary
  for _ in 1..max_words {
    longest = longest.flat_map(start => vocabulary.map(word => "{start} {word}"))
    all.extend(longest)
  }

  all
}

// `setting` has a value for every feature.
type Phrase { category: Text, setting: List<Text>, words: List<Text>, facts: Facts }

type Row { words: List<Text>, inner: List<Facts> }

fn ToyRule.apply(self, known: [Phrase], variables: Assignment, longest: Size) -> List<Phrase> {
  var rows: List<Row> = [Row { words: [], inner: [] }]
  for piece in @pieces {
    var options = Set<(List<Text>, Facts)>()
    match piece {
      :words(words) => options.add((words, []))
      :phrase(symbol) => for phrase in known {
        if phrase.category == symbol.category and symbol.allows(phrase.setting, variables) {
          options.add((phrase.words, phrase.facts))
        }
      }
    }

    var longer = List<Row>()
    for row in rows {
      for (words, facts) in options {
        if row.words.size + words.size > longest { continue }
        longer.push(Row { words: row.words + words, inner: row.inner + [copy facts] })
      }
    }

    rows = longer
  }

  var phrases = List<Phrase>()
  settings = all_settings().filter(setting => @result.allows(setting, variables))
  for row in rows {
    facts = @facts(row.inner, variables) else continue
    for setting in settings {
      phrases.push(Phrase { category: @result.category, setting, words: row.words, facts })
    }
  }

  phrases
}

// Every sentence of up to `longest` words, once with each of its meanings.
pub fn sentences_of(toy: Toy, longest: Size = max_words) -> Set<(Text, Facts)> {
  var known = Set<Phrase>()
  loop {
    before = known.keys()
    for rule in toy.rules {
      for variables in rule.assignments() { known.extend(rule.apply(before, variables, longest)) }
    }

    if known.size == before.size { break }
  }

  whole = known.filter(phrase => phrase.category == "Sentence")
  Set.of(whole.map(phrase => (phrase.words.join(" "), copy phrase.facts)))
}

pub fn texts_of(toy: Toy) -> Set<Text> { Set.of(sentences_of(toy).map(pair => copy pair.0)) }
