import random { Rng }
import ./grammar_file
import ./testing/helpers { complaint }

test "a listed name can be any feature's value, or a concept at any depth, anywhere in the file" {
  expect grammar_file.parse("""
    lesson one exercise "Say it." means ?x:unused|outer|inner
    lesson two feature mood: unused
    rule Sentence = "zu" means outer(role=inner)
    """) succeeds
}

test "the first unknown listed name is reported, even if an exercise and a gloss share a line" {
  (first, second) = each(("exercise", "gloss"), ("gloss", "exercise"))
  expect complaint("""
    lesson one word "zu" Sentence means yes
    {first} "a" means ?x:yse{each(" ", "\n")}{second} "b" means ?x:eys
    """)
    == "2: ?x lists yse, which isn't a feature's value, or a word's or rule's concept"
}

// Each name is used in just one way, which it's named after.
const statements: List<Text> = [
  "feature a_feature: value, unused_value",
  `word "spelling" Category[a_feature=value] means of_word(in_word=inner(deep_in_word=deep))`,
  "lesson a_lesson",
  `exercise "prompt" means of_exercise(in_exercise=value)`,
  "rule Sentence = ?variable:Category means of_rule(in_rule=?variable(deep_in_rule=lōng))",
]

const good_names: List<Text> = [
  "value", "unused_value", "of_word", "inner", "deep", "of_rule", "lōng", "?x", "?y:deep",
]

const good_roles: List<Text> = ["in_word", "deep_in_word", "in_rule", "deep_in_rule"]

const neither: List<Text> = [
  "a_feature", "spelling", "Category", "a_lesson", "of_exercise", "in_exercise", "variable", "long",
  "Value",
]

// Adds each name or role that it misuses to `slips`.
fn random_meaning(edit rng: Rng, depth: Int, edit slips: List<Text>) -> Text {
  name = rng.sample(if rng.chance(0.1) { neither + good_roles } else { good_names }, 1)[0]
  if not good_names.has(name) { slips.push(name) }
  pool = if rng.chance(0.1) { neither + ["value", "of_word"] } else { good_roles }
  roles = rng.sample(pool, if depth == 0 { 0 } else { rng.below(3) })
  slips.extend(roles.filter(role => not good_roles.has(role)))
  written = roles.map(role => "{role}=\n{random_meaning(edit rng, depth - 1, edit slips)}")
  if roles.is_empty() { name } else { "{name}({written.join(", ")})" }
}

test "a gloss is refused just when no meaning could have one of its names or roles" {
  var rng = random.new(0), refused_count = 0
  for _ in 0..1000 {
    var slips = List<Text>(), lines = statements
    at = rng.below(lines.size + 1)
    lines.insert(at, "gloss \"words\" means {random_meaning(edit rng, 3, edit slips)}")
    _ = grammar_file.parse(lines.join("\n")) catch e {
      expect e.line == at + 1 and slips.any(slip => e.message.contains("has {slip},"))
      refused_count += 1
      continue
    }

    expect slips == []
  }

  expect 200 < refused_count < 800
}
