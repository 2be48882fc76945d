import ./grammar_file
import ./testing/samples

test "check lists each lesson's own answers, and their other readings" {
  grammar = grammar_file.parse("""
    lesson first
    word "zu" Sentence means hello
    exercise "Say hello." means hello
    lesson second
    word "ba" Sentence means hello
    word "ba" Sentence means goodbye
    exercise "Again." means hello
    """)
  expect for_lesson(grammar, 1).check_lines(grammar) == ["Lesson first", "  Say hello.", "    zu"]
  expect for_lesson(grammar, 2).check_lines(grammar)
    == ["Lesson second", "  Again.", "    zu", "    ba", "      also reads as goodbye"]
}

test "an exercise that needs a later lesson is a mistake" {
  grammar = grammar_file.parse("""
    lesson first
    exercise "Say hello." means hello
    lesson second
    word "zu" Sentence means hello
    """)
  expect for_lesson(grammar, 1) fails Mistake {
    line: 2,
    message: "the lessons up to first have no sentence for hello",
  }
}

test "every lesson of the demonstration has exercises that it can answer" {
  demo = samples.demo()
  expect List.filled_by(demo.lessons.size, index => for_lesson(demo, index + 1).questions.size)
    == [2, 2, 18, 2]
}

test "an exercise has a question for each filling that its own lessons can say" {
  exercise = `exercise "{x}, {n}" means sleep(tense=past, who=?x:child|fish(number=?n:one|two))`
  grammar = grammar_file.parse(samples.two_lessons(exercise, exercise))
  expect for_lesson(grammar, 1).check_lines(grammar)
    == ["Lesson one", "  child, one", "    zu lūmo sel fim"]
  expect for_lesson(grammar, 2).questions.map(question => copy question.prompt)
    == ["child, one", "child, two", "fish, one", "fish, two"]
}
