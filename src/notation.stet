// Reads names, meanings and patterns, which are written the same way in a grammar and on the
// command line.
import scan { Scanner }
import unicode
import ./patterns { Core, Pattern }
import ./templates { NameList, Template }
import ./words

// The scanner only knows ASCII's spaces. This makes any other space a plain one, and drops
// invisible characters. Line feeds stay, since lines are counted.
pub fn with_plain_spaces(text: Str) -> Text {
  var plain = ""
  for c in text.chars {
    if words.is_visible(c) {
      plain.push_char(if c.is_space() and c != '\n' { ' ' } else { c })
    }
  }

  plain
}

fn is_name_char(c: Char) -> Bool {
  unicode.is_letter(c)
    or unicode.is_digit(c)
    or c is '-' | '_' | '\''
    or unicode.category(c) is :nonspacing_mark | :spacing_mark
}

// `what` describes the name, for the message if there isn't one.
pub fn read_name(edit input: Scanner, what: Str) -> Text {
  _ = input.skip_to_token()
  name = input.eat_chars_while(is_name_char)
  if name.is_empty() { fail input.error("expected {what}") }
  unicode.nfc(name)
}

// A name in quotes or in an option has to be evened out as those that are read here were.
pub fn name_key(name: Str) -> Text { unicode.nfc(words.visible_part(name)) }

// Returns the name with its question mark, or none if no variable comes next.
pub fn read_variable(edit input: Scanner) -> Text? {
  if not input.eat_token("?") { return none }
  "?" + read_name(edit input, "a variable's name")
}

// bird|child
fn read_listed_names(edit input: Scanner) -> Set<Text> {
  var names = Set<Text>()
  loop {
    names.add(read_name(edit input, "a name for the blank"))
    if not input.eat_token("|") { return names }
  }
}

// Adds the blanks' lists to `lists`. That's none in a rule, whose variables can't have any.
fn read_nested_pattern(edit input: Scanner, edit lists: List<NameList>?) -> Pattern {
  max_depth 1000  // This only keeps the stack from overflowing.

  core = if read_variable(edit input) is some(name) {
    if edit lists is some(found) and input.eat_token(":") {
      offset = input.offset()
      found.push(NameList { offset, blank: name, names: read_listed_names(edit input) })
    }

    Core.variable(name)
  } else {
    Core.concept(read_name(edit input, "a meaning"))
  }

  var pattern = Pattern { core }
  if not input.eat_token("(") { return pattern }
  loop {
    role = read_name(edit input, "a role's name")
    if pattern.roles.any(((had, _)) => had == role) {
      fail input.error("the role {role} is given twice")
    }

    input.expect_token("=")
    pattern.roles.push((role, read_nested_pattern(edit input, edit lists)))
    if input.eat_token(")") { return pattern }
    if not input.eat_token(",") { fail input.error("expected a comma or a closing bracket") }
  }
}

fn read_whole_pattern(edit input: Scanner, edit lists: List<NameList>?) -> Pattern {
  read_nested_pattern(edit input, edit lists) catch TooDeep {} {
    fail input.error("the meaning is nested too deeply")
  }
}

pub fn read_pattern(edit input: Scanner) -> Pattern {
  var lists: List<NameList>? = none
  read_whole_pattern(edit input, edit lists)
}

pub fn read_template(edit input: Scanner) -> Template {
  var lists: List<NameList>? = List<NameList>()
  pattern = read_whole_pattern(edit input, edit lists)
  Template(pattern, lists else panic("lists are only added to"))
}

pub fn parse_template(text: Str) -> Template {
  plain = with_plain_spaces(text)
  var input = scan.new(plain)
  template = read_template(edit input)
  input.expect_end()
  template
}
