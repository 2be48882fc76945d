// Marks a practice, and lists the wrong answers to go over.
import unicode
import ./practice { Outcome }
import ./worksheets { Question }

pub data Attempt { question: read Question, reply: Text, outcome: Outcome }

type Mark = right | wrong | unmarked

// A reply with no reading may be a good one that the grammar doesn't cover, so it's never wrong.
table mark_for(outcome: Outcome) -> Mark {
  :as_asked                             => :right
  :other_meaning                        => :wrong
  :clashed or :unrecognized or :skipped => :unmarked
}

// Returns the lines to show.
pub fn report(attempts: [Attempt]) -> List<Text> {
  spec credited = attempts.count(attempt => attempt.outcome == :as_asked)
  spec differing = attempts.filter(attempt => attempt.outcome == :other_meaning)
  claim result[0] == mark_line(credited, differing.size)

  // Each reply that's counted wrong is listed once, in order, and no other is.
  claim if differing.is_empty() {
    result.size == 1
  } else {
    result[2..] == differing.flat_map(attempt => review_lines(attempt))
  }

  right = attempts.count(attempt => mark_for(attempt.outcome) == :right)
  wrong = attempts.filter(attempt => mark_for(attempt.outcome) == :wrong)
  var lines: List<Text> = [mark_line(right, wrong.size)]
  if not wrong.is_empty() { lines.push("Wrong answers to go over:") }
  lines + wrong.flat_map(attempt => review_lines(attempt))
}

fn mark_line(right: Size, wrong: Size) -> Text {
  if right + wrong == 0 { return "No mark." }
  "Mark: {right} right, {wrong} wrong ({percentage(right, right + wrong)}%)."
}

fn percentage(part: Size, whole: Int) -> Int {
  require part <= whole, whole > 0

  // It's at most a half above the exact share, and less than a half below it.
  claim -whole < 2 * (result * whole - 100 * part) <= whole

  100.mul_div(part, whole, :half_up) else never
}

fn review_lines(attempt: Attempt) -> List<Text> {
  written = unicode.trim(attempt.reply).replace("\t", " ")
  ["  {attempt.question.prompt}", "    You wrote: {written}"]
    + practice.answer_lines(attempt.question).map(line => "    {line}")
}
