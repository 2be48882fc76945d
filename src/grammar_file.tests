import ./testing/characters
import ./testing/helpers { complaint }

// What follows this begins on line 3.
const declared = "feature number: one, two, many\nfeature tense: past, future\n"

const sample = """
  word "Fīm  sa" Noun[number=many|two] means child  # a comment
  word "sōl" Article[number=two]
  rule Sentence[number=?n] =
    Article[number=?n:one|two] "lo" ?noun:Noun[number=?n]
    means ?noun(number=?n)
  """

test "a word keeps its spelling, and its values are put in order" {
  word = parse(declared + sample).rules[0]
  expect word.items == [:spelling(Spelling { text: "Fīm  sa", keys: ["fīm", "sa"] })]
  expect word.slots == [Choice { feature: "number", values: ["two", "many"] }]
  expect word.meaning == Pattern { core: :concept("child") }
}

test "the uses of a variable share one slot" {
  rule = parse(declared + sample).rules[2]
  expect rule.line == 5 and rule.items.size == 3
  expect rule.slots == [Choice { feature: "number", values: ["one", "two"] }]
  expect rule.phrase_slots == [0] and rule.parts().all(part => part.slots == [0])
}

test "a file that was saved on Windows reads the same" {
  text = declared + sample
  expect parse("\u{feff}" + text.replace("\n", "\r\n")).rules == parse(text).rules
}

test "every kind of line break gives the same rules, on the same lines" {
  line_break = each("\r", "\u{b}", "\u{c}", "\u{85}", "\u{2028}", "\u{2029}")
  text = declared + sample
  expect parse(text.replace("\n", line_break)).rules == parse(text).rules
}

test "a comment ends at a soft line break" {
  text = "word \"zu\" Sentence means yes  # a comment\u{2028}word \"bo\" Sentence means no\n"
  expect parse(text).rules.size == 2
}

test "a no-break space or a zero-width space doesn't get a grammar refused" {
  pasted = each("word\u{a0}\"zu\" Sentence means yes", "word \"zu\" Sentence\u{200b} means yes")
  expect parse(pasted).rules == parse(`word "zu" Sentence means yes`).rules
}

const spelling = "vel\u{a0}#\u{200b}sā"
const prompt = "\u{2003}Say\u{ad} it."

// A grammar that has each part of the notation, with `change` made to all that's outside its
// quotes. A comment has a stray quote, and a spelling has a #, so neither can be taken for the
// other.
fn changed_outside_quotes(change: fn(Str) -> Text) -> Text {
  change("feature n : a , b # a 6\" nail\n lesson ba\u{304}la word ")
    + "\"{spelling}\""
    + change(" W [ n = a | b ] means w\n\n rule Sentence = ? x : W [ n = ? n : a ] ")
    + "\"{spelling}\""
    + change(" means ? x ( n = ? n , p = q ) exercise ")
    + "\"{prompt}\""
    + change(" means w ( n = a , p = q ) ")
}

fn expect_no_effect(change: fn(Str) -> Text) {
  plain = parse(changed_outside_quotes(text => Text(text)))
  text = changed_outside_quotes(change)
  grammar = parse(text)
  expect grammar.rules == plain.rules and grammar.lessons == plain.lessons
  expect grammar.rules[0].items is [:spelling(word)] and word.text == spelling
  expect grammar.lessons[0].exercises[0].prompt.filled(Map(), grammar.glossary) == prompt
  expect parse(text + change("\n word a")) fails Mistake {
    line: 5,
    message: `expected some words in straight "quotes"`,
  }
}

test "outside quotes, every kind of space is a plain one" {
  spaces = characters.spaces()
  expect spaces.size == 18
  for space in spaces { expect_no_effect(text => text.replace(" ", space)) }
}

test "outside quotes, every invisible character is ignored, wherever it is" {
  set_time_limit(120s)
  invisibles = characters.invisibles()
  expect invisibles.size > 4000
  for invisible in invisibles {
    expect_no_effect(text => characters.interleaved(text, invisible))
  }
}

// Has each kind of quoted text, with `extra` around each of its characters.
fn with_quotes_holding(extra: Str) -> Grammar {
  [word, item, asked, gloss] = [" ba\u{304}la sa ", "lo", `The {x}.`, "a bird"].map(
    text => "\"{characters.interleaved(text, extra)}\""
  ) else panic("there are four")
  parse("""
    lesson one word {word} Noun means bird
    rule Sentence = {item} ?x:Noun means ?x
    exercise {asked} means ?x
    gloss {gloss} means bird
    """)
}

test "inside quotes, any invisible character is accepted, and a direction control is absent" {
  set_time_limit(120s)
  direction_controls = "\u{61c}\u{200e}\u{200f}\u{202a}\u{202b}\u{202c}\u{202d}\u{202e}"
    + "\u{2066}\u{2067}\u{2068}\u{2069}"
  plain = with_quotes_holding("")
  for invisible in characters.invisibles() {
    expect (with_quotes_holding(invisible) == plain) == direction_controls.contains(invisible)
  }

  expect with_quotes_holding(direction_controls) == plain
}

test "an invisible character doesn't join two line breaks into one" {
  expect complaint(declared + "\r\u{200b}\nwrod")
    == "5: expected feature, lesson, word, rule, exercise or gloss"
}

test "a mistake in the notation is reported with its line" {
  (text, expected) = each(
    (`wrod "a" A`, "3: expected feature, lesson, word, rule, exercise or gloss"),
    ("feature tense: now", "3: the feature tense is declared twice"),
    ("lesson a lesson a", "3: there's already a lesson called a"),
    (`exercise "Hi" means hi`, "3: an exercise has to be in a lesson"),
    (`lesson a exercise "Hi" hi`, "3: expected means"),
    ("rule A = ?x:B means ?x:b", "3: expected feature, lesson, word, rule, exercise or gloss"),
    ("feature size: big, big", "3: the value big is given twice"),
    ("word a A", `3: expected some words in straight "quotes"`),
    ("word \"a A\nword \"b\" B", "3: expected a closing quote"),
    ("word \"a\tb\" A", "3: expected a closing quote"),
    (`word " ?" A`, "3: there's no word between the quotes"),
    (`word "a" noun`, "3: expected a category, which begins with a capital"),
    (`word "a" A[size=big]`, "3: the feature size hasn't been declared above"),
    (`word "a" A[tense=now]`, "3: tense has no value now. It has past, future"),
    (`word "a" A[tense=past, tense=past]`, "3: the feature tense is given twice"),
    (`word "a" A[tense=past number=one]`, "3: expected a comma or a closing bracket"),
    ("\nrule A = means a", `4: expected a category or some words in "quotes"`),
    ("rule A[tense=?x] = B[number=?x]", "3: one variable can't stand for both tense and number"),
    ("rule A[number=?n:one] = B[number=?n:two]", "3: no value of number is left for this variable"),
  )
  expect complaint(declared + text) == expected
}
