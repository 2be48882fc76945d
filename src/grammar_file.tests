const declared = "feature number: one, two, many\nfeature tense: past, future\n"

// Returns what's said about `text`, which begins on line 3.
fn complaint(text: Str) -> Text {
  _ = parse(declared + text) catch e { return "{e.line}: {e.message}" }
  "none"
}

const sample = """
  word "Fīm  sa" Noun[number=many|two] means child  # a comment
  word "sōl" Article[number=two]
  rule Sentence[number=?n] =
    Article[number=?n:one|two] "lo" ?noun:Noun[number=?n]
    means ?noun(number=?n)
  """

test "a word keeps its spelling, and its values are put in order" {
  word = parse(declared + sample).rules[0]
  expect word.items == [:spelling(Spelling { text: "Fīm  sa", keys: ["fīm", "sa"] })]
  expect word.slots == [Choice { feature: "number", values: ["two", "many"] }]
  expect word.meaning == Pattern { core: :concept("child") }
}

test "the uses of a variable share one slot" {
  rule = parse(declared + sample).rules[2]
  expect rule.line == 5 and rule.items.size == 3
  expect rule.slots == [Choice { feature: "number", values: ["one", "two"] }]
  expect rule.phrase_slots == [0] and rule.parts().all(part => part.slots == [0])
}

test "a file that was saved on Windows reads the same" {
  text = declared + sample
  expect parse("\u{feff}" + text.replace("\n", "\r\n")).rules == parse(text).rules
}

test "every kind of line break gives the same rules, on the same lines" {
  line_break = each("\r", "\u{b}", "\u{c}", "\u{85}", "\u{2028}", "\u{2029}")
  text = declared + sample
  expect parse(text.replace("\n", line_break)).rules == parse(text).rules
}

test "a comment ends at a soft line break" {
  text = "word \"zu\" Sentence means yes  # a comment\u{2028}word \"bo\" Sentence means no\n"
  expect parse(text).rules.size == 2
}

test "a no-break space or a zero-width space doesn't get a grammar refused" {
  pasted = each("word\u{a0}\"zu\" Sentence means yes", "word \"zu\" Sentence\u{200b} means yes")
  expect parse(pasted).rules == parse(`word "zu" Sentence means yes`).rules
}

test "a mistake in the notation is reported with its line" {
  (text, expected) = each(
    (`wrod "a" A`, "3: expected feature, lesson, word, rule or exercise"),
    ("feature tense: now", "3: the feature tense is declared twice"),
    ("lesson a lesson a", "3: there's already a lesson called a"),
    (`exercise "Hi" means hi`, "3: an exercise has to be in a lesson"),
    (`lesson a exercise "Hi" hi`, "3: expected means"),
    ("feature size: big, big", "3: the value big is given twice"),
    ("word a A", `3: expected some words in straight "quotes"`),
    ("word \"a A\nword \"b\" B", "3: expected a closing quote"),
    ("word \"a\tb\" A", "3: expected a closing quote"),
    (`word " ?" A`, "3: there's no word between the quotes"),
    (`word "a" noun`, "3: expected a category, which begins with a capital"),
    (`word "a" A[size=big]`, "3: the feature size hasn't been declared above"),
    (`word "a" A[tense=now]`, "3: tense has no value now. It has past, future"),
    (`word "a" A[tense=past, tense=past]`, "3: the feature tense is given twice"),
    (`word "a" A[tense=past number=one]`, "3: expected a comma or a closing bracket"),
    ("\nrule A = means a", `4: expected a category or some words in "quotes"`),
    ("rule A[tense=?x] = B[number=?x]", "3: one variable can't stand for both tense and number"),
    ("rule A[number=?n:one] = B[number=?n:two]", "3: no value of number is left for this variable"),
  )
  expect complaint(text) == expected
}
