import printf
import ./grammar_file
import ./replies
import ./testing/helpers { parse_meaning }
import ./testing/samples

fn make_demo(meaning: Str) -> List<Text> {
  demo = samples.demo()
  for_meaning(demo, parse_meaning(meaning), demo.lessons.size)
}

test "the pronoun depends on the number, and on whether the listener is included" {
  (we, pronoun) = each(
    ("number=two, listener=included", "zāvi"),
    ("number=two, listener=excluded", "dāvi"),
    ("number=many, listener=included", "zāvo"),
    ("number=many, listener=excluded", "dāvo"),
  )
  expect make_demo("sing(tense=present, who=we({we}))") == ["vel sa dāsi {pronoun}"]
}

test "the article and the noun agree, even across other words" {
  expect make_demo("sing(tense=past, who=child(number=one, quality=big))")
    == ["zu dāsi sel fim dōl"]
  expect make_demo("sing(tense=past, who=child(number=two, quality=big, owner=me(number=one)))")
    == ["zu dāsi sōl fīm dōl za vi"]
}

test "there's no sentence unless the grammar can say all of the meaning, and no more" {
  meaning = each(
    "sing(who=me(number=one))",
    "sing(tense=past, who=me(number=two))",
    "sing(tense=past(by=far), who=me(number=one))",
    "sing(tense=past, who=me(number=one), what=me(number=one))",
    "fly(tense=past, who=me(number=one))",
  )
  expect make_demo(meaning).is_empty()
}

test "every way of saying it is made once, as it was spelled" {
  grammar = grammar_file.parse("""
    word "Zu" Call means hello
    word "ba\u{304}" Call means hello
    word "Zu" Call means hello
    rule Sentence = ?x:Call means ?x
    rule Sentence = ?x:Call "lo!" means ?x
    """)
  expect for_meaning(grammar, Meaning("hello"), 0) == ["Zu", "ba\u{304}", "Zu lo!", "ba\u{304} lo!"]
}

test "a lesson uses the words and rules up to it, and no later ones" {
  grammar = grammar_file.parse("""
    word "zu" Call means hello
    lesson first
    rule Sentence = ?x:Call means ?x
    lesson second
    word "ba" Call means hello
    lesson third
    rule Sentence = ?x:Call "lo" means ?x
    """)
  expect for_meaning(grammar, Meaning("hello"), 1) == ["zu"]
  expect for_meaning(grammar, Meaning("hello"), 2) == ["zu", "ba"]
  expect for_meaning(grammar, Meaning("hello"), 3) == ["zu", "ba", "zu lo", "ba lo"]
}

test "words and lessons that differ only in their long marks are kept apart, both ways" {
  spellings = ["bala", "bāla", "balā", "bālā"]
  grammar = grammar_file.parse(
    spellings.map(word => "lesson {word} word \"{word}\" Sentence means {word}\n").join("")
  )
  for index, word in spellings {
    for typed in [Text(word), word.replace("ā", "a\u{304}")] {
      expect grammar.lesson_number(typed) == index + 1
      expect for_meaning(grammar, parse_meaning(typed), 4) == [word]
      expect readings.of_text(grammar, typed) == [Meaning(word)]
    }
  }
}

test "a long sentence that was made reads back, and so does an ambiguous one" {
  (list_size, owner_count) = each((1, 100), (9, 0), (4, 30))
  grammar = grammar_file.parse(
    samples.demo_text + """
      rule Group = ?x:NounPhrase means ?x
      rule Group = ?x:Group "sa" ?y:Group means and(left=?x, right=?y)
      rule Sentence = "bo" ?x:Group means here(who=?x)
      """
  )
  last = "child(number=one, owner=".repeat(owner_count) + "me(number=one)" + ")".repeat(owner_count)
  who = "and(left=me(number=one), right=".repeat(list_size - 1) + last + ")".repeat(list_size - 1)
  meaning = parse_meaning("here(who={who})")
  expect for_meaning(grammar, meaning, 4) is [sentence]
    and replies.reads_back(grammar, sentence, meaning)
}

// Returns false if the grammar is refused. What's read is the sentence as main would print it.
fn check_reads_back(first: Str, second: Str) -> Bool {
  text = "word \"{first}\" Call rule Sentence = Call \"{second}\" Call means hello"
  grammar = grammar_file.parse(text) catch _ { return false }
  made = for_meaning(grammar, Meaning("hello"), 0)
  expect made.size == 1
  expect readings.of_text(grammar, printf.replace_control_chars(made[0])) == [Meaning("hello")]
  true
}

test "a printed sentence reads back, whichever character begins or ends its words" {
  var accepted_count = 0
  for code in 0..0x2200 {
    letter = Char.of(u32(code)) else continue
    if check_reads_back("{letter}b", "a{letter}") { accepted_count += 1 }
  }

  expect accepted_count > 0x2100
}

test "a printed sentence reads back, however its words are spelled" (first: Text, second: Text) {
  // A straight double quote ends a spelling, so what follows it would be notation.
  _ = check_reads_back(first.cut('"').0, second.cut('"').0)
}

test "a straight double quote ends a spelling, even with no space after it" {
  grammar = grammar_file.parse(`word "a" Call rule Sentence = Call "a"Call means a#" Call means b`)
  expect for_meaning(grammar, Meaning("a"), 0) == ["a a a"]
  expect for_meaning(grammar, Meaning("b"), 0).is_empty()
}
