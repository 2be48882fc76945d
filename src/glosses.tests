import random { Rng }
import ./grammar_file
import ./grammars { Mistake }
import ./testing/helpers { parse_meaning }
import ./testing/samples

// Each gloss's text is its position.
fn chosen(glosses: [Str], meaning: Str) -> Text {
  lines = List.filled_by(glosses.size, at => "gloss \"{at}\" means {glosses[at]}\n")
  more_names = `word "dil" Other means wash(who=cat, when=wāsh)`
  grammar = grammar_file.parse(lines.join("") + samples.demo_text + more_names)
  grammar.glossary.text_for(parse_meaning(meaning))
}

const washing = "wash(tense=past, who=cat(number=two), what=cat(number=one))"

test "a gloss fits a meaning that has its names and roles, and perhaps more roles" {
  gloss = each(
    "wash",
    washing,
    "wash(who=cat)",
    "?v",
    "?v(who=?x(number=?n:two|many))",
    "wash(who=?x, what=?x)",
    "wash(who=?x, what=?y)",
  )
  expect chosen([gloss], washing) == "0"
}

test "any other gloss leaves the bare name" {
  gloss = each(
    "wāsh",
    "cat",
    "wash(tense=future)",
    "wash(when=?w)",
    "wash(who=cat(number=one))",
    "wash(who=cat(number=two, owner=me))",
    "?v:see|sing",
    "wash(who=cat(number=?n), what=cat(number=?n))",
  )
  expect chosen([gloss], washing) == "wash"
}

test "the most roles win, at every depth, and then the earliest gloss" {
  expect chosen(["wash", "wash(tense=past)", "wash(tense=future, who=cat)"], washing) == "1"
  expect chosen(["wash(tense=past)", "?v(who=?x(number=?n))"], washing) == "1"
  expect chosen(["wash(who=cat(number=two))", "wash(tense=past, who=cat)"], washing) == "0"
  expect chosen(["?v", "wash"], washing) == "0" and chosen(["wash", "?v"], washing) == "0"
}

test "a gloss's text isn't vocabulary, and its names can't be listed" {
  text = `word "zu" Sentence means yes gloss "aye" means yes`
  expect not grammar_file.parse(text).has_word("aye")
  expect grammar_file.parse(
    text + "\ngloss \"nay\" means ?x:no\ngloss \"nay\" means no"
  ) fails Mistake { line: 2, .. }
}

// Each name is used in just one way, which it's named after.
const statements: List<Text> = [
  "feature a_feature: value, unused_value",
  `word "spelling" Category[a_feature=value] means of_word(in_word=inner(deep_in_word=deep))`,
  "lesson a_lesson",
  `exercise "prompt" means of_exercise(in_exercise=value)`,
  "rule Sentence = ?variable:Category means of_rule(in_rule=?variable(deep_in_rule=lōng))",
]

const good_names: List<Text> = [
  "value", "unused_value", "of_word", "inner", "deep", "of_rule", "lōng", "?x", "?y:deep",
]

const good_roles: List<Text> = ["in_word", "deep_in_word", "in_rule", "deep_in_rule"]

const neither: List<Text> = [
  "a_feature", "spelling", "Category", "a_lesson", "of_exercise", "in_exercise", "variable", "long",
  "Value",
]

// Adds each name or role that it misuses to `slips`.
fn random_meaning(edit rng: Rng, depth: Int, edit slips: List<Text>) -> Text {
  name = rng.sample(if rng.chance(0.1) { neither + good_roles } else { good_names }, 1)[0]
  if not good_names.has(name) { slips.push(name) }
  pool = if rng.chance(0.1) { neither + ["value", "of_word"] } else { good_roles }
  roles = rng.sample(pool, if depth == 0 { 0 } else { rng.below(3) })
  slips.extend(roles.filter(role => not good_roles.has(role)))
  written = roles.map(role => "{role}=\n{random_meaning(edit rng, depth - 1, edit slips)}")
  if roles.is_empty() { name } else { "{name}({written.join(", ")})" }
}

test "a gloss is refused just when no meaning could have one of its names or roles" {
  var rng = random.new(0), refused_count = 0
  for _ in 0..1000 {
    var slips = List<Text>(), lines = statements
    at = rng.below(lines.size + 1)
    lines.insert(at, "gloss \"words\" means {random_meaning(edit rng, 3, edit slips)}")
    _ = grammar_file.parse(lines.join("\n")) catch e {
      expect e.line == at + 1 and slips.any(slip => e.message.contains("has {slip},"))
      refused_count += 1
      continue
    }

    expect slips == []
  }

  expect 200 < refused_count < 800
}
