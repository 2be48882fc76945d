// Reads the file in which teachers write a grammar. README.md describes its notation.
import scan { Scanner }
import unicode
import ./features { Choice, common_values }
import ./glosses { Gloss, Glossary }
import ./grammars { Exercise, Grammar, Lesson, Mistake }
import ./known_names
import ./notation { read_name, read_pattern, read_template, read_variable }
import ./patterns { Pattern }
import ./prompts { Prompt }
import ./rules { Item, Part, Rule, Spelling }
import ./soundness
import ./templates { Template }
import ./words

type Reader {
  input: Scanner,
  lines: scan.LineIndex,
  values_by_feature: Map<Text, List<Text>> = Map(),
  rules: List<Rule> = [],
  lessons: List<Lesson> = [],
  glossary: Glossary = Glossary(),
}

// The slots of the rule that's being read.
type Slots { choices: List<Choice> = [], by_variable: Map<Text, Size> = Map() }

const keyword_letters = ascii_set_where(c => c is 'a'..='z')

// The scanner only ends a comment, and counts a line, at a line feed.
fn with_line_feeds(file: Str) -> Text {
  var text = Text(file)
  for line_break in ["\r\n", "\r", "\u{b}", "\u{c}", "\u{85}", "\u{2028}", "\u{2029}"] {
    text = text.replace(line_break, "\n")
  }

  text
}

const quote_or_comment = ascii_set("\"#")

// These come with pasted text, and can't be seen.
fn is_direction_control(c: Char) -> Bool {
  c is '\u{61c}' | '\u{200e}' | '\u{200f}' | '\u{202a}'..='\u{202e}' | '\u{2066}'..='\u{2069}'
}

// Quoted text only loses its direction controls. So does a comment, in which a quote opens nothing.
fn with_plain_notation(text: Str) -> Text {
  var input = scan.new(text), plain = ""
  while not input.is_at_end() {
    plain.add(notation.with_plain_spaces(input.eat_until_one_of(quote_or_comment)))
    start = input.offset()
    if input.eat("\"") {
      _ = input.eat_until('"')
      _ = input.eat("\"")
    } else {
      _ = input.eat_until('\n')
    }

    plain.add(unicode.split_where(input.text_since(start), is_direction_control).join(""))
  }

  plain
}

pub fn parse(file: Str) -> Grammar fails Mistake {
  text = with_plain_notation(with_line_feeds(file))
  var reader = Reader {
    input: scan.new(text, scan.Comments { line: "#" }),
    lines: scan.LineIndex.new(text),
  }

  while reader.input.skip_to_token() is not none {
    reader.read_statement() catch e { fail Mistake { line: e.line, message: e.message } }
  }

  features = reader.values_by_feature.map((feature, values) => Choice { feature, values })
  grammar = Grammar(features, reader.rules, reader.lessons, reader.glossary)
  soundness.check(grammar)
  known_names.check_grammar(grammar)
  grammar
}

fn Reader.read_statement(edit self) {
  start = @input.offset()
  line = @lines.line_at(start)
  match @input.eat_word(keyword_letters) {
    "feature" => @read_feature()
    "lesson" => @read_lesson()
    "word" => @read_word(line)
    "rule" => @read_rule(line)
    "exercise" => @read_exercise(start, line)
    "gloss" => @read_gloss(line)
    else => fail @input.error_at(start, "expected feature, lesson, word, rule, exercise or gloss")
  }
}

// feature number: one, two, many
fn Reader.read_feature(edit self) {
  feature = read_name(edit @input, "a feature's name")
  if @values_by_feature.has(feature) {
    fail @input.error("the feature {feature} is declared twice")
  }

  @input.expect_token(":")
  var values = List<Text>()
  loop {
    value = read_name(edit @input, "a value of {feature}")
    if values.has(value) { fail @input.error("the value {value} is given twice") }
    values.push(value)
    if not @input.eat_token(",") { break }
  }

  @values_by_feature[feature] = values
}

// lesson pronouns
fn Reader.read_lesson(edit self) {
  name = read_name(edit @input, "a lesson's name")
  if @lessons.any(lesson => lesson.name == name) {
    fail @input.error("there's already a lesson called {name}")
  }

  @lessons.push(Lesson { name })
}

// exercise "The {x} slept." means sleep(tense=past, who=?x)
fn Reader.read_exercise(edit self, start: Size, line: Int) {
  if @lessons.is_empty() { fail @input.error("an exercise has to be in a lesson") }
  text = @read_quoted()
  template = @read_means()
  prompt = Prompt(text, template) catch _ {
    blanks = template.blanks.map(blank => "\{{blank.trim_prefix("?")}}").join(", ")
    fail @input.error_at(start, "a brace in the prompt has to enclose one of its blanks: {blanks}")
  }

  @lessons[@lessons.size - 1].exercises.push(Exercise { line, prompt, template })
}

// gloss "two birds" means bird(number=two)
fn Reader.read_gloss(edit self, line: Int) {
  text = @read_quoted()
  template = @read_means()
  @glossary.add(Gloss { line, text, template })
}

fn Reader.read_means(edit self) -> Template {
  if not @input.eat_keyword("means", keyword_letters) { fail @input.error("expected means") }
  read_template(edit @input)
}

// word "fīm" Noun[number=two|many] means child
fn Reader.read_word(edit self, line: Int) {
  var slots = Slots {}
  spelling = @read_spelling()
  category = @read_category()
  phrase_slots = @read_features(edit slots)
  @finish_rule(line, category, phrase_slots, [:spelling(spelling)], slots)
}

// rule Phrase = Article[number=?n] ?noun:Noun[number=?n] means ?noun(number=?n)
fn Reader.read_rule(edit self, line: Int) {
  var slots = Slots {}, items = List<Item>()
  category = @read_category()
  phrase_slots = @read_features(edit slots)
  @input.expect_token("=")
  while @read_item(edit slots) is some(item) { items.push(item) }
  if items.is_empty() {
    fail @input.error("expected a category or some words in \"quotes\"")
  }

  @finish_rule(line, category, phrase_slots, items, slots)
}

fn Reader.finish_rule(
  edit self,
  line: Int,
  category: Str,
  take phrase_slots: List<Size>,
  take items: List<Item>,
  take slots: Slots,
) {
  has_meaning = @input.eat_keyword("means", keyword_letters)
  meaning: Pattern? = if has_meaning { read_pattern(edit @input) } else { none }
  @rules.push(Rule {
    line,
    lesson: @lessons.size,
    category,
    items,
    meaning,
    slots: slots.choices,
    phrase_slots,
    slots_by_variable: slots.by_variable,
  })
}

// Categories begin with a capital, and keywords don't, which is how a rule's end is found.
fn Reader.is_at_category(edit self) -> Bool {
  _ = @input.skip_to_token()
  @input.peek() is some(first) and unicode.is_upper(first)
}

fn Reader.read_category(edit self) -> Text {
  if not @is_at_category() {
    fail @input.error("expected a category, which begins with a capital")
  }

  read_name(edit @input, "a category")
}

// Returns none after a rule's last item.
fn Reader.read_item(edit self, edit slots: Slots) -> Item? {
  if @input.skip_to_token() == '"' { return :spelling(@read_spelling()) }
  variable = read_variable(edit @input)
  if variable is not none { @input.expect_token(":") } else if not @is_at_category() { return none }
  category = @read_category()
  :part(Part { category, slots: @read_features(edit slots), variable })
}

fn Reader.read_quoted(edit self) -> Text {
  if not @input.eat_token("\"") {
    fail @input.error("expected some words in straight \"quotes\"")
  }

  text = Text(@input.eat_chars_while(c => c != '"' and not c.is_unsafe_to_print()))
  if not @input.eat("\"") { fail @input.error("expected a closing quote") }
  text
}

fn Reader.read_spelling(edit self) -> Spelling {
  text = @read_quoted()
  keys = words.keys(text)
  if keys.is_empty() { fail @input.error("there's no word between the quotes") }
  Spelling { text: unicode.trim(text), keys }
}

// Reads a list such as [number=?n, tense=past], if there is one, and returns a slot for each entry.
fn Reader.read_features(edit self, edit slots: Slots) -> List<Size> {
  var listed = List<Size>()
  if not @input.eat_token("[") { return listed }
  loop {
    feature = read_name(edit @input, "a feature's name")
    if listed.any(slot => slots.choices[slot].feature == feature) {
      fail @input.error("the feature {feature} is given twice")
    }

    listed.push(@read_slot(feature, edit slots))
    if @input.eat_token("]") { return listed }
    if not @input.eat_token(",") { fail @input.error("expected a comma or a closing bracket") }
  }
}

// Reads what follows a feature's name: =two|many, =?n or =?n:two|many.
fn Reader.read_slot(edit self, feature: Str, edit slots: Slots) -> Size {
  declared = copy (@values_by_feature.get(feature)
    else fail @input.error("the feature {feature} hasn't been declared above"))
  @input.expect_token("=")
  variable = read_variable(edit @input)
  is_open = variable is not none and not @input.eat_token(":")
  values = if is_open { declared } else { @read_values(feature, declared) }

  new_slot = slots.choices.size
  slot = if variable is some(name) {
    slots.by_variable.get_or_insert(name, new_slot)
  } else {
    new_slot
  }

  if slot == new_slot {
    slots.choices.push(Choice { feature, values })
    return slot
  }

  edit shared = slots.choices[slot]
  if shared.feature != feature {
    fail @input.error("one variable can't stand for both {shared.feature} and {feature}")
  }

  shared.values = common_values(shared.values, values)
    else fail @input.error("no value of {feature} is left for this variable")
  slot
}

// Returns the values in the order that they were declared.
fn Reader.read_values(edit self, feature: Str, declared: [Text]) -> List<Text> {
  var named = List<Text>()
  loop {
    value = read_name(edit @input, "a value of {feature}")
    if not declared.has(value) {
      fail @input.error("{feature} has no value {value}. It has {declared.join(", ")}")
    }

    named.push(value)
    if not @input.eat_token("|") { return declared.filter(known => named.has(known)) }
  }
}
