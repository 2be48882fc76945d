// The bothways command. This is the only module that reads files or prints.
import big { Nat }
import cli
import io
import printf
import system
import ./draws { Draw }
import ./grammar_file
import ./grammars { Grammar, Mistake }
import ./known_names
import ./making
import ./marks { Attempt }
import ./notation
import ./practice { Outcome }
import ./replies
import ./worksheets { Question, Section }

// Makes practice sentences from meanings, and reads learners' replies, with one grammar.
type Command =
  // print every sentence that has a meaning
  | make(grammar: cli.File, meaning: Text, MakeOptions)
  // show what a reply means, or what clashed
  | read(grammar: cli.File, reply: Reply)
  // look for mistakes in a grammar, and list its answers
  | check(grammar: cli.File, DrawOptions)
  // ask the exercises, and respond to each reply
  | practice(grammar: cli.File, LessonOption, DrawOptions, MarkOption)
  // print the exercises, and then their answers
  | worksheet(grammar: cli.File, LessonOption, DrawOptions)

Command is cli.Cli

data MakeOptions {
  lesson: Text?,  // use only this lesson and the ones before it
}

MakeOptions is cli.Cli { lesson as "--lesson NAME" }

data LessonOption {
  lesson: Text?,  // ask only this lesson's exercises
}

LessonOption is cli.Cli { lesson as "--lesson NAME" }

data MarkOption {
  mark: Bool,  // end with a mark, and the wrong answers to go over
}

data DrawOptions {
  count: Count?,             // keep only this many of each exercise's questions
  seed: Nat = default_seed,  // decides which are kept
}

DrawOptions is cli.Cli { count as "--count N", seed as "--seed S" }

type Count = Nat where not it.is_zero(), "must be at least 1"

const default_seed = Nat.from_u64(1)

fn DrawOptions.draw(self) -> Draw? { Draw { count: try @count, seed: @seed } }

type Reply = List<Text> where it.size > 0

// Stops a command, with a message for the user.
type Failure { message: Text }

fn load(file: cli.File) -> Grammar { grammar_file.parse(io.read_text(file.path())) }

// Apart from --help, only `show` prints, so the claims on its calls cover all of the output.
claim never uses Stdout except [show, cli.read, cli.report]

// Replies come from learners, so nothing in them may reach the terminal as a control code.
fn show(lines: [Text]) {
  // Each line is printed once, in order.
  claim Console.print.calls.size == lines.size
  claim every index, call in Console.print.calls {
    call.args.t == printf.replace_control_chars(lines[index])
  }

  for line in lines { Console.print(printf.replace_control_chars(line)) }
}

fn lesson_number(grammar: Grammar, name: Str) -> Size {
  if grammar.lesson_number(name) is some(number) { return number }
  names = grammar.lessons.map(lesson => copy lesson.name).join(", ")
  known = if names.is_empty() { Text("none") } else { names }
  fail Failure { message: "there's no lesson called {name}. The grammar has {known}" }
}

fn last_lesson_for(grammar: Grammar, lesson: Text?) -> Size {
  claim if succeeds {
    if lesson is some(name) {
      grammar.lesson_number(name) == result
    } else {
      result == grammar.lessons.size
    }
  }

  if lesson is some(name) { lesson_number(grammar, name) } else { grammar.lessons.size }
}

fn make(grammar: Grammar, meaning_text: Str, lesson: Text?) -> u8 {
  // It prints all the lines for that meaning and lesson, and nothing else.
  claim show.calls.size <= 1
  claim if succeeds {
    asked = notation.parse_template(meaning_text)
    all = making.made_lines(grammar, asked, last_lesson_for(grammar, lesson))
    if all.is_empty() {
      show never called
    } else {
      any show(lines) returned _ { lines == all }
    }
  }

  template = notation.parse_template(meaning_text) catch e {
    fail Failure { message: "the meaning, column {e.column}: {e.message}" }
  }

  known_names.check_template(grammar, template) catch e {
    fail Failure { message: "the meaning: {e.message}" }
  }

  last_lesson = last_lesson_for(grammar, lesson)
  made = making.made_lines(grammar, template, last_lesson)
  if made.is_empty() {
    io.print_error(making.why_no_sentence(grammar, template, last_lesson))
    return 1
  }

  show(made)
  0
}

fn read_reply(grammar: Grammar, reply: Str) -> u8 {
  // It prints the whole description, and nothing else.
  claim show.calls.size == 1
  claim before show(lines) {
    lines == replies.describe(replies.interpret(grammar, reply), reply)
  }

  verdict = replies.interpret(grammar, reply)
  show(replies.describe(verdict, reply))
  if verdict is :understood(_) { 0 } else { 1 }
}

fn check(grammar: Grammar, draw: Draw?) -> u8 {
  for section in worksheets.for_all_lessons(grammar, draw) { show(section.check_lines(grammar)) }
  show(["The grammar passed its checks."])
  0
}

fn sections_to_ask(grammar: Grammar, lesson: Text?, draw: Draw?) -> List<Section> {
  sections = match lesson {
    some(name) => worksheets.for_lessons(grammar, [lesson_number(grammar, name)], draw)
    none => worksheets.for_all_lessons(grammar, draw)
  }

  if sections.all(section => section.questions.is_empty()) {
    fail Failure { message: "there are no exercises to ask" }
  }

  sections
}

fn print_worksheet(grammar: Grammar, lesson: Text?, draw: Draw?) -> u8 {
  sections = sections_to_ask(grammar, lesson, draw)
  show(worksheets.worksheet_lines(sections))
  0
}

fn run_practice(grammar: Grammar, lesson: Text?, draw: Draw?, is_marked: Bool) -> u8 {
  // The mark is for all the replies, and is only shown if it was asked for, after everything else.
  claim if not is_marked { marks.report never called }
  claim if succeeds and is_marked {
    last ask_questions returned asked
      and last show(lines) returned _
      and lines == [""] + marks.report(asked)
  }

  sections = sections_to_ask(grammar, lesson, draw)
  show(["Type a sentence for each exercise. An empty line skips it, and Ctrl-D stops."])
  attempts = ask_questions(grammar, sections)
  show(["", practice.summary(attempts.map(attempt => attempt.outcome))])
  if is_marked { show([""] + marks.report(attempts)) }
  0
}

// Stops early if the input ends.
fn ask_questions(grammar: Grammar, sections: [Section]) -> List<Attempt> {
  // There are as many attempts as responses, and each has the outcome of its own question and
  // reply.
  claim if succeeds { result.size == respond_to.calls.size }
  claim if succeeds {
    every attempt in result {
      attempt.outcome == practice.respond(grammar, attempt.question, attempt.reply).outcome
    }
  }

  var input = io.stdin(), attempts = List<Attempt>()
  for section in sections {
    if not section.questions.is_empty() { show(["", "Lesson {section.lesson}"]) }
    for question in section.questions {
      show([""])
      show(practice.ask(question))
      line = input.read_line() else return attempts

      // Bytes that aren't UTF-8 become U+FFFD, so a garbled long vowel can't pass for a short one.
      reply = line.utf8_lossy()
      outcome = respond_to(grammar, question, reply)
      attempts.push(Attempt { question, reply, outcome })
    }
  }

  attempts
}

fn respond_to(grammar: Grammar, question: Question, reply: Str) -> Outcome {
  // It prints the whole response, and nothing else.
  claim show.calls.size == 1
  claim before show(lines) { lines == practice.respond(grammar, question, reply).lines }
  claim result == practice.respond(grammar, question, reply).outcome

  feedback = practice.respond(grammar, question, reply)
  show(feedback.lines)
  feedback.outcome
}

fn run(command: Command) -> u8 {
  match command {
    :make(file, meaning, options) => make(load(file), meaning, options.lesson)
    :read(file, reply) => read_reply(load(file), reply.join(" "))
    :check(file, drawing) => check(load(file), drawing.draw())
    :practice(file, only, drawing, marking) =>
      run_practice(load(file), only.lesson, drawing.draw(), marking.mark)
    :worksheet(file, only, drawing) => print_worksheet(load(file), only.lesson, drawing.draw())
  }
}

pub fn main() -> u8 {
  command = cli.read<Command>("bothways") catch e { return cli.report(e) }
  run(command) catch e {
    message = match e {
      io.Error(reason) => "{reason}"
      Failure(failure) => failure.message
      Mistake(mistake) => "the grammar, line {mistake.line}: {mistake.message}"
    }

    io.report(2, "bothways: {system.unquoted_line(message)}")
  }
}
