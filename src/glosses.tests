import ./grammar_file
import ./grammars { Mistake }
import ./testing/helpers { parse_meaning }
import ./testing/samples

// Each gloss's text is its position.
fn chosen(glosses: [Str], meaning: Str) -> Text {
  lines = List.filled_by(glosses.size, at => "gloss \"{at}\" means {glosses[at]}\n")
  more_names = `word "dil" Other means wash(who=cat, when=wāsh)`
  grammar = grammar_file.parse(lines.join("") + samples.demo_text + more_names)
  grammar.glossary.text_for(parse_meaning(meaning))
}

const washing = "wash(tense=past, who=cat(number=two), what=cat(number=one))"

test "a gloss fits a meaning that has its names and roles, and perhaps more roles" {
  gloss = each(
    "wash",
    washing,
    "wash(who=cat)",
    "?v",
    "?v(who=?x(number=?n:two|many))",
    "wash(who=?x, what=?x)",
    "wash(who=?x, what=?y)",
  )
  expect chosen([gloss], washing) == "0"
}

test "any other gloss leaves the bare name" {
  gloss = each(
    "wāsh",
    "cat",
    "wash(tense=future)",
    "wash(when=?w)",
    "wash(who=cat(number=one))",
    "wash(who=cat(number=two, owner=me))",
    "?v:see|sing",
    "wash(who=cat(number=?n), what=cat(number=?n))",
  )
  expect chosen([gloss], washing) == "wash"
}

test "the most roles win, at every depth, and then the earliest gloss" {
  expect chosen(["wash", "wash(tense=past)", "wash(tense=future, who=cat)"], washing) == "1"
  expect chosen(["wash(tense=past)", "?v(who=?x(number=?n))"], washing) == "1"
  expect chosen(["wash(who=cat(number=two))", "wash(tense=past, who=cat)"], washing) == "0"
  expect chosen(["?v", "wash"], washing) == "0" and chosen(["wash", "?v"], washing) == "0"
}

test "a gloss's text isn't vocabulary, and its names can't be listed" {
  text = `word "zu" Sentence means yes gloss "aye" means yes`
  expect not grammar_file.parse(text).has_word("aye")
  expect grammar_file.parse(
    text + "\ngloss \"nay\" means ?x:no\ngloss \"nay\" means no"
  ) fails Mistake { line: 2, .. }
}
