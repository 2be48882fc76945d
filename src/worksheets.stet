// A lesson's exercises, with the sentences that answer them.
import ./derivations { is_taught_sentence }
import ./grammars { Exercise, Grammar, Lesson, Mistake }
import ./plans
import ./readings
import ./sentences

pub data Question { exercise: Exercise, answers: List<Text> } where not answers.is_empty()
pub data Worksheet { lesson: Text, questions: List<Question> }

// Answers can be costly, so none is made if any of the lessons' exercises has to be refused.
pub fn for_lessons(grammar: Grammar, numbers: [Size]) -> List<Worksheet> {
  for number in numbers {
    lesson = grammar.lessons[number - 1]
    for exercise in lesson.exercises {
      if not plans.has_sentence(grammar, exercise.meaning, number) {
        fail no_answer(lesson, exercise)
      }
    }
  }

  var sheets = List<Worksheet>()
  for number in numbers { sheets.push(for_lesson(grammar, number)) }
  sheets
}

fn no_answer(lesson: Lesson, exercise: Exercise) -> Mistake {
  message = "the lessons up to {lesson.name} have no sentence for {exercise.meaning}"
  Mistake { line: exercise.line, message }
}

// Fails if an exercise can't be answered from this lesson and the ones before it.
pub fn for_lesson(grammar: Grammar, number: Size) -> Worksheet {
  // The questions are that lesson's exercises, in order.
  claim if succeeds {
    result.questions.map(question => copy question.exercise)
      == grammar.lessons[number - 1].exercises
  }

  // Each answer reads back as its exercise's meaning, and uses nothing from a later lesson.
  claim if succeeds {
    every question in result.questions {
      every answer in question.answers {
        is_taught_sentence(grammar, number, question.exercise.meaning, answer)
          and readings.passes_check(grammar, answer, question.exercise.meaning)
          and if readings.of_text(grammar, answer) returns all {
            all.has(question.exercise.meaning)
          }
      }
    }
  }

  lesson = grammar.lessons[number - 1]
  var questions = List<Question>()
  for exercise in lesson.exercises {
    answers = sentences.for_meaning(grammar, exercise.meaning, number)
    if answers.is_empty() { fail no_answer(lesson, exercise) }
    questions.push(Question { exercise, answers })
  }

  Worksheet { lesson: lesson.name, questions }
}

// Lists the answers for a teacher, along with anything else that a learner could take them to mean.
pub fn Worksheet.answer_key(self, grammar: Grammar) -> List<Text> {
  var lines: List<Text> = ["Lesson {@lesson}"]
  for question in @questions {
    lines.push("  {question.exercise.prompt}")
    for answer in question.answers {
      lines.push("    {answer}")
      for reading in readings.of_text(grammar, answer) {
        if reading != question.exercise.meaning { lines.push("      also reads as {reading}") }
      }
    }
  }

  lines
}
