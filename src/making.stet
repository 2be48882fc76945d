// Decides what `make` says about a meaning, which may have blanks.
import ./fillings { Fillings }
import ./grammars { Grammar }
import ./sentences
import ./templates { Filling, Template }

pub fn made_lines(grammar: Grammar, template: Template, last_lesson: Size) -> List<Text> {
  // The lines have all the sentences for the meaning, or for each filling, and no others.
  claim match template.complete_meaning() {
    some(asked) => result == sentences.for_meaning(grammar, asked, last_lesson)
    none => result == Fillings(grammar, template, last_lesson)
      .all()
      .flat_map(filling => filled_lines(grammar, template, filling, last_lesson))
  }

  match template.complete_meaning() {
    some(meaning) => sentences.for_meaning(grammar, meaning, last_lesson)
    none => Fillings(grammar, template, last_lesson)
      .all()
      .flat_map(filling => filled_lines(grammar, template, filling, last_lesson))
  }
}

fn filled_lines(
  grammar: Grammar,
  template: Template,
  filling: Filling,
  last_lesson: Size,
) -> List<Text> {
  spec all =
    sentences.for_meaning(grammar, templates.filled(template.pattern, filling), last_lesson)
  claim result.size == all.size + 1
  claim every index, sentence in all { result[index + 1] == "  {sentence}" }

  meaning = templates.filled(template.pattern, filling)
  made = sentences.for_meaning(grammar, meaning, last_lesson)
  ["{meaning}"] + made.map(sentence => "  {sentence}")
}

pub fn why_no_sentence(grammar: Grammar, template: Template, last_lesson: Size) -> Text {
  // A lesson can say all that the earlier ones can, so only a few have to be tried.
  later = List.filled_by(grammar.lessons.size - last_lesson, index => last_lesson + index + 1)
  first = later.partition_point(number => not fillings.exist(grammar, template, number))
  number = later.get(first) else return "The grammar has no sentence for {template}."
  "There's no sentence for {template} until the lesson {grammar.lessons[number - 1].name}."
}
