// How an exercise asks for a meaning, in the teachers' own words.
import scan
import ./glosses { Glossary }
import ./notation
import ./patterns { Pattern }
import ./templates { Filling, Template }

// A blank in braces stands for the part of the template where it's first written.
type Piece = text(Text) | blank(Pattern)

pub type Prompt { pieces: List<Piece> }

pub type StrayBrace {}

const braces = ascii_set("\{}")

// Braces are ordinary text if the template has no blanks.
pub fn Prompt.new(text: Str, template: Template) -> Prompt {
  if template.blanks.is_empty() { return Prompt { pieces: [:text(text)] } }
  var input = scan.new(text), pieces = List<Piece>()
  loop {
    pieces.push(:text(input.eat_until_one_of(braces)))
    if input.is_at_end() { return Prompt { pieces } }
    if not input.eat("\{") { fail StrayBrace {} }
    blank = "?" + notation.name_key(input.eat_until_one_of(braces))
    if not input.eat("}") { fail StrayBrace {} }
    pieces.push(:blank(first_place(template.pattern, blank) else fail StrayBrace {}))
  }
}

fn first_place(pattern: Pattern, blank: Str) -> Pattern? {
  if pattern.core is :variable(name) and name == blank { return pattern }
  for (_, inner) in pattern.roles {
    if first_place(inner, blank) is some(found) { return found }
  }

  none
}

pub fn Prompt.filled(self, filling: Filling, glossary: Glossary) -> Text {
  var prompt = ""
  for piece in @pieces {
    match piece {
      :text(text) => prompt.add(text)
      :blank(place) => prompt.add(glossary.text_for(templates.filled(place, filling)))
    }
  }

  prompt
}
