// Turns exercises into questions and their answers, and lays those out for `worksheet` and `check`.
import ./derivations { is_taught_sentence }
import ./draws { Draw }
import ./fillings { Fillings }
import ./grammars { Exercise, Grammar, Lesson, Mistake }
import ./meanings { Meaning }
import ./readings
import ./sentences
import ./templates { Filling }

pub data Question { prompt: Text, meaning: Meaning, answers: List<Text> }
  where not answers.is_empty()

// One lesson's part of a worksheet or a practice.
pub data Section { lesson: Text, questions: List<Question> }

pub fn for_all_lessons(grammar: Grammar, draw: Draw?) -> List<Section> {
  for_lessons(grammar, List.filled_by(grammar.lessons.size, index => index + 1), draw)
}

// Answers can be costly, so none is made if any of the lessons' exercises has to be refused.
pub fn for_lessons(grammar: Grammar, numbers: [Size], draw: Draw?) -> List<Section> {
  for number in numbers {
    lesson = grammar.lessons[number - 1]
    for exercise in lesson.exercises {
      if not fillings.exist(grammar, exercise.template, number) { fail no_answer(lesson, exercise) }
    }
  }

  var sections = List<Section>()
  for number in numbers { sections.push(for_lesson(grammar, number, draw)) }
  sections
}

fn no_answer(lesson: Lesson, exercise: Exercise) -> Mistake {
  message = "the lessons up to {lesson.name} have no sentence for {exercise.template}"
  Mistake { line: exercise.line, message }
}

spec fn without_answers(questions: [Question]) -> [(Text, Meaning)] {
  questions.map(question => (question.prompt, question.meaning))
}

// Fails if an exercise can't be answered from this lesson and the ones before it.
pub fn for_lesson(grammar: Grammar, number: Size, draw: Draw? = none) -> Section {
  // The questions are those of that lesson's exercises, in order.
  claim if succeeds {
    without_answers(result.questions)
      == range_list(0, grammar.lessons[number - 1].exercises.size)
        .flat_map(position => asked_by(grammar, number, position, draw))
  }

  // Each answer reads back as its question's meaning, and uses nothing from a later lesson.
  claim if succeeds {
    every question in result.questions {
      every answer in question.answers {
        is_taught_sentence(grammar, number, question.meaning, answer)
          and readings.passes_check(grammar, answer, question.meaning)
          and if readings.of_text(grammar, answer) returns all { all.has(question.meaning) }
      }
    }
  }

  lesson = grammar.lessons[number - 1]
  var questions = List<Question>()
  for position, exercise in lesson.exercises {
    invariant without_answers(questions)
      == range_list(0, position).flat_map(done => asked_by(grammar, number, done, draw))

    asked = asked_by(grammar, number, position, draw)
    if asked.is_empty() { fail no_answer(lesson, exercise) }
    spec earlier = without_answers(questions)
    for at, (prompt, meaning) in asked {
      invariant without_answers(questions) == earlier + asked[..at]

      answers = sentences.for_meaning(grammar, meaning, number)
      if answers.is_empty() { fail no_answer(lesson, exercise) }
      questions.push(Question { prompt, meaning, answers })
    }
  }

  Section { lesson: lesson.name, questions }
}

// The prompt and the meaning of each of an exercise's questions.
fn asked_by(grammar: Grammar, number: Size, position: Size, draw: Draw?) -> List<(Text, Meaning)> {
  // An exercise without blanks is asked just once, whatever the draw.
  claim if grammar.lessons[number - 1].exercises[position].template.complete_meaning()
      is some(meaning) {
    result.size == 1 and result[0].1 == meaning
  }

  exercise = grammar.lessons[number - 1].exercises[position]
  template = exercise.template
  found: List<Filling> = if template.blanks.is_empty() {
    [Map()]
  } else {
    sayable = Fillings(grammar, template, number)
    if draw is some(few) { few.from(sayable, number, position) } else { sayable.all() }
  }

  found.map(
    filling => (
      exercise.prompt.filled(filling, grammar.glossary),
      templates.filled(template.pattern, filling),
    )
  )
}

// Lists the answers for a teacher, along with anything else that a learner could take them to mean.
pub fn Section.check_lines(self, grammar: Grammar) -> List<Text> {
  var lines: List<Text> = ["Lesson {@lesson}"]
  for question in @questions {
    lines.push("  {question.prompt}")
    for answer in question.answers {
      lines.push("    {answer}")
      for reading in readings.of_text(grammar, answer) {
        if reading != question.meaning { lines.push("      also reads as {reading}") }
      }
    }
  }

  lines
}

// Puts the lessons on one sheet, with the questions numbered throughout and the answers at the end.
pub fn worksheet_lines(sections: [Section]) -> List<Text> {
  var lines = List<Text>(), answers = List<Text>()
  for section in sections {
    if not section.questions.is_empty() { lines.push("Lesson {section.lesson}") }
    for question in section.questions {
      number = answers.size + 1
      lines.push("{number}. {question.prompt}")
      answers.push("{number}. {question.answers.join(" / ")}")
    }
  }

  lines + ["", "Answers"] + answers
}
