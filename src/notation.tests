import ./testing/characters
import ./testing/helpers { parse_meaning }

fn error_message(text: Str) -> Text {
  _ = parse_template(text) catch e { return e.message }
  "none"
}

test "a meaning prints with its roles in order" {
  meaning = parse_meaning(" see( who = we(number=two, listener=included), tense=past )")
  expect "{meaning}" == "see(tense=past, who=we(listener=included, number=two))"
  expect parse_meaning("{meaning}") == meaning
}

test "long vowels count in a meaning's names too" {
  expect parse_meaning("ba\u{304}la") == parse_meaning("bāla")
  expect parse_meaning("bala") != parse_meaning("bāla")
}

test "every kind of space in a meaning is a plain one, and invisible characters are ignored" {
  text = " see ( who = ba\u{304}la , tense = past ) "
  spaces = characters.spaces() + ["\n", "\r", "\u{b}", "\u{c}", "\u{85}", "\u{2028}", "\u{2029}"]
  pasted = spaces.map(space => text.replace(" ", space))
    + characters.invisibles().map(invisible => characters.interleaved(text, invisible))
  for meaning in pasted {
    expect "{parse_meaning(meaning)}" == "see(tense=past, who=bāla)"
  }
}

test "a space still ends a name, and a mistake's column counts only what can be seen" {
  expect parse_meaning("see\u{a0}you") fails _
  expect parse_meaning("s\u{200b}ee(\u{3000}") fails scan.ParseError { column: 6, .. }
}

test "a meaning can be nested 1,000 deep" {
  expect error_message("a(b=".repeat(999) + "a" + ")".repeat(999)) == "none"
}

test "a badly written meaning is refused" {
  expect error_message("") == "expected a meaning"
  expect error_message("see()") == "expected a role's name"
  expect error_message("see(who=me") == "expected a comma or a closing bracket"
  expect error_message("see(who=me, who=you)") == "the role who is given twice"
  expect error_message("see(who=?who:)") == "expected a name for the blank"
  expect error_message("a(b=".repeat(5000)) == "the meaning is nested too deeply"
  expect parse_meaning("see you") fails _
}
