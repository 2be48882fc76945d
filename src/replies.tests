import random
import ./grammar_file
import ./sentences
import ./testing/helpers { parse_meaning, response }
import ./testing/samples { demo_text }

test "all readings are shown" {
  expect response(demo_text, "zu dāsi sōl bāla") == [
    "Understood in 2 ways:",
    "  sing(tense=past, who=bird(number=many))",
    "  sing(tense=past, who=bird(number=two))",
  ]
}

test "a clash names the feature, both values and the learner's own words" {
  expect response(demo_text, "Zu dāsi Sel FĪM dōl.") == [
    "Unrecognized as it stands. In the closest fit, these features clash:",
    `  number: "Sel" calls for one, but "FĪM dōl" is two or many`,
  ]
}

test "a clash with a rule names its line" {
  grammar = """
    feature tense: past, future
    word "bo" Tense[tense=future]
    rule Sentence = Tense[tense=past] "lūmo" means slept
    """
  expect response(grammar, "bo lūmo")[1]
    == `  tense: the rule on line 3 calls for past, but "bo" is future`
}

test "a word isn't blamed for a value that only the rule excludes" {
  grammar = """
    feature number: one, two, many
    word "sōl" Article[number=two|many]
    word "sel" Article[number=one]
    word "fīm" Noun[number=many]
    rule Sentence = Article[number=?n:one|two] Noun[number=?n] means ?n
    """
  (reply, source) = each(
    ("sōl fīm", `"sōl" with the rule on line 5 calls for two`),
    ("sel fīm", `"sel" calls for one`),
  )
  expect response(grammar, reply)[1..] == ["  number: {source}, but \"fīm\" is many"]
}

test "a word isn't blamed for a value that a rule around it excludes" {
  grammar = """
    feature number: one, two, many
    word "sōl" Article[number=two|many]
    word "fīm" Noun[number=many]
    rule Few[number=?n:one|two] = Article[number=?n]
    rule Sentence = Few[number=?n] Noun[number=?n] means ?n
    rule Sentence = Noun[number=?n] Few[number=?n] means ?n
    """
  (reply, clash) = each(
    ("sōl fīm", `"sōl" (by the rule on line 4) calls for two, but "fīm" is many`),
    ("fīm sōl", `"fīm" calls for many, but "sōl" (by the rule on line 4) is two`),
  )
  expect response(grammar, reply)[1..] == ["  number: {clash}"]
}

test "of the rules around a word, just those that account for its values are named" {
  (inner, outer, found) = each(
    ("?n", "?n", `"sōl" is b or c or d`),
    ("?n:a|b|c", "?n", `"sōl" (by the rule on line 3) is b or c`),
    ("?n:a|b|c", "?n:b|d", `"sōl" (by the rules on lines 3 and 4) is b`),
    ("?n:a|b|c", "?n:b", `"sōl" (by the rule on line 4) is b`),
  )
  grammar = """
    feature f: a, b, c, d
    word "sōl" Word[f=b|c|d]
    rule Inner[f={inner}] = Word[f=?n]
    rule Outer[f={outer}] = Inner[f=?n]
    rule Sentence = Outer[f=a] means yes
    """
  expect response(grammar, "sōl")[1..] == ["  f: the rule on line 5 calls for a, but {found}"]
}

const bo_in_two_tenses = """
  feature tense: past, present, future
  lesson one
  word "bo" Tense[tense=future]
  word "lūmo" Verb means sleep
  word "dil" Time[tense=past] means yesterday
  word "sōs" Time[tense=present] means now
  rule Sentence = Tense[tense=?t] ?v:Verb ?w:Time[tense=?t] means ?v(tense=?t, when=?w)
  lesson two
  word "bo" Tense[tense=present]
  """

test "a word calls for the values of both of its entries" {
  expect response(bo_in_two_tenses, "bo lūmo dil")[1..]
    == [`  tense: "bo" calls for present or future, but "dil" is past`]
}

test "a word's later entry stays out of the earlier lesson's sentences" {
  grammar = grammar_file.parse(bo_in_two_tenses)
  meaning = parse_meaning("sleep(tense=present, when=now)")
  expect sentences.for_meaning(grammar, meaning, 1).is_empty()
  expect sentences.for_meaning(grammar, meaning, 2) == ["bo lūmo sōs"]
}

test "a word with two entries is narrowed by the next one, as if it had one" {
  grammar = """
    feature number: one, two, many
    word "sel" Article[number=one]
    word "sel" Article[number=two]
    word "fīm" Noun[number=two|many] means child
    word "dōl" Quality[number=one] means big
    rule Sentence = Article[number=?n] ?x:Noun[number=?n] ?q:Quality[number=?n]
      means ?x(number=?n, quality=?q)
    """
  expect response(grammar, "sel fīm dōl")[1..]
    == [`  number: "sel" with "fīm" calls for two, but "dōl" is one`]
}

// Returns the values that a clash gives for "vel sa", when a rule calls for d.
fn values_shown(entries: [Str]) -> Text {
  features = "feature f: a, b, c, d feature g: x, y rule Sentence = ?w:W[f=d] means ?w\n"
  [_, line] = response(features + entries.join("\n"), "vel sa") else panic("there's one clash")
  line.trim_prefix(`  f: the rule on line 1 calls for d, but "vel sa" is `)
}

test "entries are joined however they're written" {
  (first, second) = each(
    (`word "vel sa" W[f=b] means m`, `word "Vel, sa!" W[f=a] means m`),
    (`word "vel sa" W[f=b] means m`, `rule W[f=a] = "vel" "sa" means m`),
    (`word "vel sa" W[f=b, g=x] means m`, `word "vel sa" W[g=x, f=a] means m`),
    (`word "vel sa" W[f=b, g=y|x] means m`, `word "vel sa" W[f=a] means m`),
    (`word "vel sa" W[f=b] means m(p=q, r=s)`, `word "vel sa" W[f=a] means m(r=s, p=q)`),
    (`word "vel sa" W[f=?n:b] means m(p=?n)`, `word "vel sa" W[f=?v:a] means m(p=?v)`),
  )
  expect values_shown([first, second]) == "a or b"
  expect values_shown([second, first]) == "a or b"
}

test "entries that have been joined can be joined again, in whatever order they come" (seed: Int) {
  var rng = random.new(seed)
  var entries =
    ["f=a, g=x", "f=a, g=y", "f=b", "f=c"].map(own => "word \"vel sa\" W[{own}] means m")
  rng.shuffle(edit entries)
  expect values_shown(entries.map(entry => entry[..])) == "a or b or c"
}

test "a word whose entries differ in two features is shown with just one of them" {
  grammar = """
    feature number: one, two, many
    feature class: a, o
    word "sōl" Article[number=many, class=a]
    word "fim" Noun[number=one, class=a] means child
    word "fim" Noun[number=two, class=o] means child
    rule Sentence = Article[number=?n, class=?c] ?x:Noun[number=?n, class=?c] means ?x(number=?n)
    """
  expect response(grammar, "sōl fim")[1..] == [`  number: "sōl" calls for many, but "fim" is one`]
}

test "entries that differ in more than one feature's values stay separate" {
  other = each(
    `word "vel sa" W[f=b, g=?n:y] means m(p=?n)`,
    `word "vel sa" W[f=b, g=?n] means m(p=?n)`,
    `word "vel sa" W[f=b, g=?n:x] means other(p=?n)`,
    `word "vel sa" W[f=?n:b, g=x] means m(p=?n)`,
    `word "vel sa" Other[f=b, g=?n:x] means m(p=?n)`,
    `word "vel sā" W[f=b, g=?n:x] means m(p=?n)`,
  )
  expect values_shown([`word "vel sa" W[f=a, g=?n:x] means m(p=?n)`, other]) == "a"
}

test "a word without its long mark isn't the word" {
  expect response(demo_text, "zu Lumo vi lumo zavi") == [
    "Unrecognized: this grammar doesn't cover the reply, so it can't judge it.",
    `  Not in the grammar: "Lumo", "zavi"`,
  ]
}

test "a colon isn't a long mark, and single quotes are part of the words that they touch" {
  expect response(demo_text, "zu dāsi sel bala:") == response(demo_text, "zu dāsi sel bala")
  expect response(demo_text, "‘zu lūmo vi’")[1..] == [`  Not in the grammar: "‘zu", "vi’"`]
}

test "known words in an unknown order are just unrecognized" {
  expect response(demo_text, each("vi lūmo zu", "vel", "?"))
    == ["Unrecognized: this grammar doesn't cover the reply, so it can't judge it."]
}

table DemoWord | text: Str {
  past         | "zu"
  sing         | "dāsi"
  see          | "fēlu"
  one          | "sel"
  several      | "sōl"
  child        | "fim"
  me           | "vi"
  unknown      | "blee"
}

test "no reply is called wrong" (reply: List<DemoWord>) {
  said = response(demo_text, reply.map(word => word.text).join(" ")).join("\n").lower_ascii()
  expect said.starts_with("understood") or said.starts_with("unrecognized")
  expect not ["wrong", "incorrect", "mistake", "error", "invalid"].any(word => said.contains(word))
}
