// Short ways for tests to call the program.
import scan
import tasks
import ../grammar_file
import ../meanings { Meaning }
import ../notation
import ../patterns { Pattern }
import ../replies
import ../templates { Filling, Template }

pub fn parse_meaning(text: Str) -> Meaning {
  notation.parse_template(text).complete_meaning() else panic("it has no blanks")
}

pub fn pattern(text: Str) -> Pattern {
  var input = scan.new(text)
  notation.read_pattern(edit input)
}

pub fn filled_texts(template: Template, found: [Filling]) -> List<Text> {
  found.map(filling => "{templates.filled(template.pattern, filling)}")
}

// The line and the message with which a grammar is refused, or "none".
pub fn complaint(grammar_text: Str) -> Text {
  _ = grammar_file.parse(grammar_text) catch e { return "{e.line}: {e.message}" }
  "none"
}

// The lines that `read` prints for a reply.
pub fn response(grammar_text: Str, reply: Str) -> List<Text> {
  replies.describe(replies.interpret(grammar_file.parse(grammar_text), reply), reply)
}

pub const little_memory = tasks.Limits { memory: 64 << 20 }
