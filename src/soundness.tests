import ./testing/helpers { complaint }

// What follows this begins on line 5.
const base = """
  feature number: one, two
  word "bala" Noun[number=one] means fish
  word "sel" Article
  rule Sentence = Article ?noun:Noun means ?noun

  """

test "a grammar needs sentences that mean something" {
  expect complaint("") == "1: no rule makes a Sentence"
  expect complaint("\nword \"zu\" Sentence") == "2: a Sentence needs a meaning"
}

test "a rule that couldn't run both ways is refused" {
  (text, expected) = each(
    ("rule A = Verb", "no word or rule makes a Verb"),
    ("rule A = Article[number=one]", "no Article has the feature number"),
    (`word "b" Noun`, "every Noun needs a meaning if one has, and line 2 does give one"),
    ("rule A = Noun means a", "the meaning of Noun would be lost. Name it, as in ?x:Noun"),
    ("rule A = ?x:Article means ?x", "Article has no meaning for ?x to stand for"),
    ("rule A = ?x:Noun ?x:Noun means ?x", "?x stands for two things"),
    ("rule A = ?x:Noun[number=?x] means ?x", "?x stands for two things"),
    ("rule A = ?x:Noun means a", "?x is left out of the rule's meaning"),
    ("rule A = ?x:Noun", "?x is left out of the rule's meaning"),
    ("rule A = Article means a(b=?x)", "nothing gives ?x a value"),
    (
      "rule A[number=?n] = ?x:Noun[number=?m] means ?x",
      "?n is used only once, so nothing agrees with it",
    ),
  )
  expect complaint(base + text) == "5: {expected}"
}

test "rules that could repeat forever are refused" {
  reason = "no feature stops the endless repeating"
  expect complaint(base + "rule Noun = ?x:Noun means big(of=?x)")
    == "5: rules can make Noun from Noun without adding a word, so a reply could have endless readings: {reason}"
  endless = "without adding to its meaning, so a meaning could have endless sentences: {reason}"
  expect complaint(base + `rule Article = Article "lo"`)
    == "5: rules can make Article from Article {endless}"
  expect complaint(base + `rule Noun = "lo" ?x:Sentence means ?x`)
    == "5: rules can make Noun from Sentence from Noun {endless}"
}

test "a rule may repeat if it adds both words and meaning" {
  expect complaint(base + `rule Noun = ?x:Noun "lo" ?y:Noun means ?x(owner=?y)`) == "none"
}
