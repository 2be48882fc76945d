import ./grammar_file
import ./testing/samples

fn read_demo(text: Str) -> List<Text> { of_text(samples.demo(), text).map(meaning => "{meaning}") }

test "a pronoun's features go into the meaning" {
  expect read_demo("Zu lūmo zāvi.") == ["sleep(tense=past, who=we(listener=included, number=two))"]
  expect read_demo("vel sa fēlu dāvo di lo")
    == ["see(tense=present, what=you(number=one), who=we(listener=excluded, number=many))"]
}

test "a long vowel makes another word" {
  expect read_demo("bo dāsi sel bāla") == ["sing(tense=future, who=bird(number=one))"]
  expect read_demo("bo dāsi sel bala") == ["sing(tense=future, who=fish(number=one))"]
  expect read_demo("bo dasi sel bala").is_empty()
}

test "a feature that the words leave open gives a reading for each value" {
  expect read_demo("zu dāsi sōl fīm")
    == ["sing(tense=past, who=child(number=many))", "sing(tense=past, who=child(number=two))"]
}

test "words that group in two ways have two readings" {
  grammar = grammar_file.parse("""
    word "bo" Sentence means b
    rule Sentence = ?x:Sentence "za" ?y:Sentence means and(left=?x, right=?y)
    """)
  expect of_text(grammar, "bo za bo za bo").map(meaning => "{meaning}")
    == ["and(left=and(left=b, right=b), right=b)", "and(left=b, right=and(left=b, right=b))"]
  expect of_text(grammar, "bo" + " za bo".repeat(6)).size == 132
}

test "there's no reading if features differ, a role is filled twice or the words don't fit" {
  text = each("zu dāsi sel fīm", "zu fēlu vi", "zu dāsi sel fim dōl sis", "dāsi zu vi", "vel", "")
  expect read_demo(text).is_empty()
}

test "no word of the demonstration could be taken for Māori" {
  for rule in samples.demo().rules {
    for item in rule.items {
      :spelling(spelling) = item else continue
      expect spelling.keys.all(
        key => key.chars.any(c => c is 'b' | 'd' | 'f' | 'l' | 's' | 'v' | 'z')
      )
    }
  }
}
