// A short answer mustn't cost as much as listing everything that could have gone into it.
import big { Nat }
import random { Rng }
import tasks
import ./draws { Draw }
import ./fillings { Fillings }
import ./grammar_file
import ./grammars { Grammar, Mistake }
import ./making
import ./notation { parse_template }
import ./readings
import ./sentences
import ./testing/helpers { little_memory, parse_meaning, response }
import ./testing/samples
import ./worksheets

fn cheap_response(grammar_text: Str, reply: Str) -> List<Text> {
  tasks.isolated(limits: little_memory, () => response(grammar_text, reply))
}

// This rule can group a list in any way, so a list of 14 has 742,900 readings.
const list_rule = `rule NounPhrase = ?x:NounPhrase "sa" ?y:NounPhrase means and(left=?x, right=?y)`

test "the sentence for a long list is made in little memory" {
  made = tasks.isolated(limits: little_memory, () => {
    grammar = grammar_file.parse(samples.demo_text + list_rule)
    who = "and(left=me(number=one), right=".repeat(13) + "me(number=one)" + ")".repeat(13)
    sentences.for_meaning(grammar, parse_meaning("sing(tense=past, who={who})"), 4)
  })

  expect made == ["zu dāsi vi" + " sa vi".repeat(13)]
}

test "a clash beside a long list is found in little memory" {
  reply = "zu fēlu vi" + " sa vi".repeat(13)
  expect cheap_response(samples.demo_text + list_rule, reply)[1..]
    == [`  object: the rule on line 29 calls for no, but "fēlu" is yes`]
}

type ListSize = Int where 1 <= it <= 24

// Returns a list's words, and its meaning for one way of grouping them.
fn random_list(edit rng: Rng, size: Int) -> (Text, Text) {
  if size == 1 {
    return if rng.chance(0.8) { ("vi", "me(number=one)") } else { ("sōl fīm", "child(number=two)") }
  }

  left_size = 1 + rng.below(size - 1)
  left = random_list(edit rng, left_size)
  right = random_list(edit rng, size - left_size)
  ("{left.0} sa {right.0}", "and(left={left.1}, right={right.1})")
}

test "an exercise is answered in little memory, however it groups a list" (
  seed: Int,
  size: ListSize,
) {
  var rng = random.new(seed)
  (list, who) = random_list(edit rng, size)
  answers = tasks.isolated(limits: little_memory, () => {
    exercise = "\nexercise \"Say it.\" means sing(tense=past, who={who})"
    grammar = grammar_file.parse(samples.demo_text + list_rule + exercise)
    copy worksheets.for_lesson(grammar, 4).questions[2].answers
  })

  expect answers == ["zu dāsi {list}"]
}

test "readings that come to nothing take little memory, whatever rules them out" {
  list = "vi" + " sa vi".repeat(23)
  (reply, count) = each(
    ("zu fēlu {list}", 0),  // The rule excludes the verb.
    ("zu fēlu {list} di sel fīm", 0),  // Two words disagree after the list.
    ("zu dāsi {list} sa sel fīm", 0),  // Two words disagree inside it.
    ("zu dāsi {list} sa sel fim dōl sis", 0),  // One of its items fills a role twice.
    ("zu dāsi {list} bo", 0),  // The last word fills a role that's filled in every grouping.
    ("zu sibo {list}", 1),  // Only the rule that doesn't group the list applies.
  )
  found = tasks.isolated(limits: little_memory, () => {
    grammar = grammar_file.parse(
      samples.demo_text + list_rule + """

        rule NounPhrase = ?x:NounPhrase "bo" means ?x(left=nothing, number=one)
        rule Sentence = "zu sibo {list}" means chant
        """
    )
    readings.of_text(grammar, reply)
  })

  expect found.size == count
}

test "a meaning that holds many features is read in little memory" {
  names = List.filled_by(16, index => "f{index}")
  declared = names.map(name => "feature {name}: a, b, c\n").join("")
  fixed = names.map(name => "{name}=b").join(", ")
  open = names.map(name => "{name}=?{name}").join(", ")
  text = declared + "word \"zu\" Word[{fixed}] rule Sentence = Word[{open}] means all({open})"
  found =
    tasks.isolated(limits: little_memory, () => readings.of_text(grammar_file.parse(text), "zu"))
  expect found == [parse_meaning("all({fixed})")]
}

test "a long list that has no sentence is refused in little memory" {
  (meaning, lesson) = each(
    ("here(who={samples.birds_and("zebra")})", 2),
    ("here(who={samples.birds_and("fish")})", 1),
    ("see(who={samples.birds_and("fish")})", 2),
  )
  made = tasks.isolated(limits: little_memory, () => {
    sentences.for_meaning(grammar_file.parse(samples.lists_text), parse_meaning(meaning), lesson)
  })

  expect made.is_empty()
}

test "the lesson that a long list has to wait for is found in little memory" {
  grammar = grammar_file.parse(samples.lists_text)
  meaning = parse_template("here(who={samples.birds_and("fish")})")
  expect tasks.isolated(limits: little_memory, () => making.why_no_sentence(grammar, meaning, 1))
    == "There's no sentence for {meaning} until the lesson two."
}

test "an exercise is refused in little memory, however many answers the earlier ones have" {
  possible = "exercise \"Here.\" means here(who={samples.birds_and("fish")})"
  (before, lesson) =
    each((Text(""), "two"), (possible, "two"), ("{possible} lesson three", "three"))
  meaning = parse_meaning("see(who={samples.birds_and("fish")})")
  grammar = grammar_file.parse(samples.lists_text + "{before} exercise \"See.\" means {meaning}")
  mistake: Mistake? = tasks.isolated(limits: little_memory, () => {
    _ = worksheets.for_all_lessons(grammar, none) catch e { return e }
    none
  })

  expect mistake
    == Mistake { line: 13, message: "the lessons up to {lesson} have no sentence for {meaning}" }
}

// Each thing in a list of birds has three wordings, which differ in their class. Only "ba" is
// plain.
const birds_and_whale = """
  feature class: a, i, u
  feature style: plain, fancy
  feature size: small, large
  lesson one
  word "ba" Thing[class=a, style=plain] means bird
  word "bi" Thing[class=i, style=fancy] means bird
  word "bu" Thing[class=u, style=fancy] means bird
  word "dōl" Thing[size=large] means whale
  word "fēlu" Verb[size=large] means see
  word "lūmo" Verb[size=small] means sleep
  rule Sentence = ?x:Thing[size=?s:small] ?v:Verb[size=?s] means ?v(who=?x)
  rule Sentence = ?x:Thing[style=plain] "zu" means chant(who=?x)

  """

const fish = `lesson two word "fo" Thing means fish`

// Returns a rule that lists `width` things. They have to agree in size, and so does the list.
fn rule_for_list(width: Int, has_style: Bool) -> Text {
  shared = if has_style { "size=?s, style=?t" } else { "size=?s" }
  parts = List.filled_by(width, at => "?x{at}:Thing[{shared}, class=a|i|u]").join(" ")
  roles = List.filled_by(width, at => "r{at}=?x{at}").join(", ")
  "rule Thing[{shared}] = \"sa{width}\" {parts} means and({roles})\n"
}

// Groups the things at random, by rules of any width. Returns the words that use "ba" throughout,
// and the meaning.
fn random_grouping(edit rng: Rng, things: [Text]) -> (Text, Text) {
  if things is [only] { return ("ba", only) }
  width = if rng.chance(0.7) { 2 } else { rng.between(2, things.size) }
  var said = "sa{width}", roles = List<Text>(), start = 0
  for at in 0..width {
    latest = things.size - (width - 1 - at)
    end = if at == width - 1 { latest } else { rng.between(start + 1, latest) }
    inner = random_grouping(edit rng, things[start..end])
    said += " {inner.0}"
    roles.push("r{at}={inner.1}")
    start = end
  }

  (said, "and({roles.join(", ")})")
}

fn birds_grammar(has_style: Bool) -> Grammar {
  lists = List.filled_by(19, index => rule_for_list(index + 2, has_style)).join("")
  grammar_file.parse(birds_and_whale + lists + fish)
}

type Position = Int where 0 <= it < 20

test "a list of 20 is refused in little memory, whatever rules it out and wherever" (
  seed: Int,
  position: Position,
) {
  (verb, odd_one) = each(
    ("sleep", "zebra"),  // A thing has no word.
    ("fly", "bird"),     // The verb after the list has none.
    ("sleep", "fish"),   // A thing's word is in a later lesson.
    ("sleep", "whale"),  // A thing's feature is passed up to a rule that excludes it.
    ("see", "bird"),     // The verb after the list disagrees.
  )
  var rng = random.new(seed), things = List.filled(20, Text("bird"))
  things[position] = odd_one
  meaning = parse_meaning("{verb}(who={random_grouping(edit rng, things).1})")
  grammar = birds_grammar(has_style: false)
  expect tasks
    .isolated(limits: little_memory, () => sentences.for_meaning(grammar, meaning, 1))
    .is_empty()
}

test "wordings that the whole sentence can't use take little memory" (seed: Int) {
  var rng = random.new(seed)
  (list, who) = random_grouping(edit rng, List.filled(20, Text("bird")))
  grammar = birds_grammar(has_style: true)
  made = tasks.isolated(limits: little_memory, () => {
    sentences.for_meaning(grammar, parse_meaning("chant(who={who})"), 1)
  })

  expect made == ["{list} zu"]
}

test "millions of fillings are ruled out in little memory, whatever rules them out" {
  rules = """
    rule Sentence = ?s:Sentence "di" ?p:Phrase[class=c2] means ?s(with=?p)
    rule Sentence = ?s:Sentence "za" ?a:Noun[class=c0] ?b:Noun[class=c1] means ?s(from=?a, to=?b)
    rule Sentence = ?s:Sentence "za" ?a:Noun[class=c1] ?b:Noun[class=c0] means ?s(from=?a, to=?b)
    rule Sentence = ?s:Sentence "lo" ?a:Noun[class=?c] ?b:Noun[class=?c] means ?s(as=?a, like=?b)
    rule Sentence = ?a:Sentence "sa" ?b:Sentence means and(left=?a, right=?b)
    """
  added = each(
    "when=?w",                         // No rule adds the role.
    "with=?z(number=?k)",              // No noun has the class.
    "as=?v, like=?z",                  // No verb is a noun.
    "from=?y, to=?y",                  // Any noun fits either place, but none fits both.
    "from=?x, to=?y, as=?x, like=?y",  // Any noun fits either blank, but no two fit together.
  )
  right = "{samples.someone_sees.trim_suffix(")")}, {added})"
  template = parse_template(each(right, "and(left={samples.someone_sees}, right={right})"))
  grammar = grammar_file.parse(samples.large_text() + rules)
  expect tasks.isolated(limits: little_memory, () => Fillings(grammar, template, 1).is_empty())
}

// Eight features of ten values each can be mixed in 100 million ways.
const carried: List<Text> = ["A", "B", "C", "D", "E", "F", "G", "H"]

fn passed_on(names: [Text]) -> Text { names.map(name => "{name}=?{name}").join(", ") }

// Adds rules that gather the features into one phrase, in random groups. Returns that as a part.
fn random_carrier(edit rng: Rng, names: [Text], edit rules: Text) -> Text {
  phrase = "{names.join("")}[{passed_on(names)}]"
  if names.size == 1 { return phrase }
  var parts = List<Text>(), start = 0
  while start < names.size {
    end = rng.between(start + 1, if start == 0 { names.size - 1 } else { names.size })
    parts.push(random_carrier(edit rng, names[start..end], edit rules))
    start = end
  }

  rules.add("rule {phrase} = {parts.join(" ")}\n")
  phrase
}

test "features that a phrase carries take little memory, however they reach the meaning" (
  seed: Int,
) {
  set_time_limit(120s)
  var rng = random.new(seed), rules = carried.map(name => samples.numbered_words(name, 10)).join("")
  (all, carrier) = (passed_on(carried), random_carrier(edit rng, carried, edit rules))
  rules.add("word \"zu\" Verb[A=1|2] means meet\n")
  rules.add(
    each(
      "rule Sentence = ?v:Verb {carrier} means ?v({all})",
      "rule Sentence = ?v:Verb[A=?A] {carrier} means ?v({all})",
      "rule Sentence[{all}] = ?v:Verb {carrier} means ?v({all})",
      "rule When[{all}] = {carrier} rule Sentence = ?v:Verb When[{all}] means ?v({all})",
      "rule Act[{all}] = ?v:Verb {carrier} means ?v rule Sentence = ?x:Act[{all}] means ?x({all})",
      "rule Act[{all}] = ?v:Verb {carrier} means ?v({all}) rule Sentence = ?x:Act means ?x",
    )
  )
  grammar = grammar_file.parse(rules)
  tasks.isolated(limits: little_memory, () => {
    meaning = parse_meaning("meet(A=1, B=2, C=3, D=4, E=5, F=6, G=7, H=8)")
    expect sentences.for_meaning(grammar, meaning, 0) == ["zu zA1 zB2 zC3 zD4 zE5 zF6 zG7 zH8"]
    draw = Draw { count: Nat.from_u64(3), seed: Nat.from_u64(1) }
    expect draw.from(Fillings(grammar, parse_template("?v({all})"), 0), 0, 0).size == 3
    expect Fillings(grammar, parse_template("part({all})"), 0).is_empty()
  })
}

const date = "Month=?a, Day=?b, Hour=?c, Minute=?d"

fn dates() -> Grammar {
  parts = [("Month", 12), ("Day", 31), ("Hour", 24), ("Minute", 60)]
  grammar_file.parse(
    parts.map(part => samples.numbered_words(part.0, part.1)).join("") + """
      rule Date[{date}] = Month[Month=?a] Day[Day=?b] Hour[Hour=?c] Minute[Minute=?d]
      rule Sentence = "zu" Date[{date}] means meet({date})
      lesson dates
      exercise "We meet on \{b}/\{a} at \{c}.\{d}." means meet({date})
      """
  )
}

test "a few dates are made in little memory" {
  grammar = dates()
  meaning = parse_template("meet(Month=1, Day=8, Hour=9, Minute=?m:15|30|45)")
  expect tasks.isolated(limits: little_memory, () => making.made_lines(grammar, meaning, 1)) == [
    "meet(Day=8, Hour=9, Minute=15, Month=1)",
    "  zu zMonth1 zDay8 zHour9 zMinute15",
    "meet(Day=8, Hour=9, Minute=30, Month=1)",
    "  zu zMonth1 zDay8 zHour9 zMinute30",
    "meet(Day=8, Hour=9, Minute=45, Month=1)",
    "  zu zMonth1 zDay8 zHour9 zMinute45",
  ]
}

test "a worksheet of 20 dates is drawn in little memory" {
  grammar = dates()
  draw = Draw { count: Nat.from_u64(20), seed: Nat.from_u64(1) }
  sections = tasks.isolated(limits: little_memory, () => worksheets.for_all_lessons(grammar, draw))
  expect sections[0].questions.size == 20
}

// "di" joins two things in three ways, and also comes between a sentence's things.
const di = """
  feature number: one, two, many
  feature object: yes, no
  word "fēlu" Verb[object=yes] means see
  word "lūmo" Verb[object=no] means sleep
  word "bala" Thing[number=?n] means fish(number=?n)
  rule Thing[number=?n] = ?x:Thing[number=?n] "di" ?y:Thing means ?x(owner=?y)
  rule Thing[number=?n] = ?x:Thing[number=?n] "di" ?y:Thing means ?x(place=?y)
  rule Thing[number=?n] = ?x:Thing[number=?n] "di" ?y:Thing means ?x(source=?y)

  """

const five_things = di + """
  rule Sentence = ?a:Thing "di" ?b:Thing "di" ?c:Thing "di" ?d:Thing "di" ?e:Thing
    ?v:Verb[object=yes] means ?v(a=?a, b=?b, c=?c, d=?d, e=?e)
  """

const owned_fish = "fish(number=one, owner=fish(number=one))"

test "one sentence is made in little memory, though a word in it has several uses" {
  roles = ["a", "b", "c", "d", "e"].map(role => "{role}={owned_fish}").join(", ")
  made = tasks.isolated(limits: little_memory, () => {
    sentences.for_meaning(grammar_file.parse(five_things), parse_meaning("see({roles})"), 0)
  })

  expect made == ["bala di ".repeat(9) + "bala fēlu"]
}

test "one clash is found in little memory, though a word beside it has several uses" {
  expect cheap_response(five_things, "bala di ".repeat(14) + "bala lūmo")[1..]
    == [`  object: the rule on line 9 calls for yes, but "lūmo" is no`]
}

const three_entries = """
  feature number: one, two, many
  word "bala" Noun[number=one] means fish
  word "bala" Noun[number=two] means fish
  word "bala" Noun[number=many] means fish

  """

fn joined(count: Int, separator: Str, piece: fn(Int) -> Text) -> Text {
  List.filled_by(count, at => piece(at)).join(separator)
}

test "one reading is found in little memory, though each of its words has three entries" {
  parts = joined(12, " ", at => "?x{at}:Noun")
  rule = "rule Sentence = {parts} means list({joined(12, ", ", at => "r{at}=?x{at}")})"
  expect cheap_response(three_entries + rule, "bala ".repeat(12))[1..]
    == ["  {parse_meaning("list({joined(12, ", ", at => "r{at}=fish")})")}"]
}

type Width = Int where 12 <= it <= 16

test "a long rule takes little memory, whatever it does with each part's features" (
  seed: Int,
  width: Width,
) {
  set_time_limit(120s)
  var rng = random.new(seed), parts = "", roles = List<Text>(), asked = List<Text>()
  for at in 0..width {
    (features, role) = match rng.below(4) {
      0 => (Text(""), Text(""))
      1 => (Text("[number=one|two]"), Text(""))
      2 => ("[number=?n{at}] Echo[number=?n{at}]", Text(""))
      else => ("[number=?n{at}]", "(number=?n{at})")
    }

    parts.add(" ?x{at}:Noun{features}")
    roles.push("r{at}=?x{at}{role}")
    asked.push("r{at}=fish{role.replace("?n{at}", "two")}")
  }

  text = three_entries + """
    word "bala" Echo[number=one|two] word "bala" Echo[number=many]
    word "sel" End[number=one] word "sōl" End[number=two]
    rule Sentence = {parts} End[number=one] means list({roles.join(", ")})
    """
  list = "bala ".repeat(width + parts.count("Echo"))
  meaning = parse_meaning("list({asked.join(", ")})")
  expect tasks.isolated(
    limits: little_memory,
    () => sentences.for_meaning(grammar_file.parse(text), meaning, 0),
  ) == ["{list}sel"]
  expect cheap_response(text, "{list}sōl")[1..]
    == [`  number: the rule on line 7 calls for one, but "sōl" is two`]
}

test "a long rule takes little memory, however its words could be shared among its parts" {
  set_time_limit(120s)
  width = each(3, 7, 11)
  text = di + """
    rule Sentence = {joined(width, ` "di" `, at => "?x{at}:Thing")} ?v:Verb[object=yes]
      means ?v({joined(width, ", ", at => "r{at}=?x{at}")})
    """
  list = "bala di ".repeat(2 * width - 1) + "bala"
  meaning = parse_meaning("see({joined(width, ", ", at => "r{at}={owned_fish}")})")
  expect tasks.isolated(
    limits: little_memory,
    () => sentences.for_meaning(grammar_file.parse(text), meaning, 0),
  ) == ["{list} fēlu"]
  expect cheap_response(text, "{list} lūmo")[1..]
    == [`  object: the rule on line 9 calls for yes, but "lūmo" is no`]
}
