// Compares a learner's reply with the meaning that an exercise asked for.
import ./grammars { Grammar }
import ./meanings { Meaning }
import ./readings
import ./replies { Verdict }
import ./worksheets { Question }

// An unrecognized reply may be a good one, so it's kept apart from one that means something else.
pub table Outcome | label: Str {
  as_asked        | "meant what was asked"
  other_meaning   | "meant something else"
  clashed         | "had features that clashed"
  unrecognized    | "unrecognized"
  skipped         | "skipped"
}

pub data Feedback { outcome: Outcome, lines: List<Text> }

pub fn ask(question: Question) -> List<Text> { [question.prompt, "Meaning: {question.meaning}"] }

fn outcome_of(verdict: Verdict, asked: Meaning) -> Outcome {
  // Any one of a reply's readings can answer the exercise, and nothing else can.
  claim (result == :as_asked) == (verdict is :understood(all) and all.has(asked))

  // A reply is only said to mean something else if it was understood.
  claim if result == :other_meaning { verdict is :understood(_) }

  // A reply beyond the grammar is never counted as one whose features clashed.
  claim (result == :clashed) == (verdict is :clashed(_))

  match verdict {
    :understood(all) => if all.has(asked) { :as_asked } else { :other_meaning }
    :clashed(_) => :clashed
    :unrecognized(_) => :unrecognized
  }
}

pub fn respond(grammar: Grammar, question: Question, reply: Str) -> Feedback {
  // A learner who says what was asked always gets the credit, and nobody else does.
  claim (result.outcome == :as_asked)
    == (not reply.is_blank() and readings.of_text(grammar, reply).has(question.meaning))

  // Just those learners are told so.
  claim (result.outcome == :as_asked) == (result.lines.last() == "That says what was asked.")

  // This is the outcome that's marked wrong, so a reply beyond the grammar must never have it.
  spec said = readings.of_text(grammar, reply)
  claim (result.outcome == :other_meaning)
    == (not reply.is_blank() and not said.is_empty() and not said.has(question.meaning))

  // The response begins with all that `read` would show, so it has a line for each reading.
  spec description = replies.describe(replies.interpret(grammar, reply), reply)
  claim reply.is_blank() or description.is_prefix_of(result.lines)

  // If there's no reading, it adds the lesson's answers and nothing else, so it passes no judgment.
  claim if not reply.is_blank() and readings.of_text(grammar, reply).is_empty() {
    result.outcome is :clashed | :unrecognized
      and result.lines == description + answer_lines(question)
  }

  answers = answer_lines(question)
  if reply.is_blank() { return Feedback { outcome: :skipped, lines: answers } }

  asked = question.meaning
  verdict = replies.interpret(grammar, reply)
  outcome = outcome_of(verdict, asked)
  var lines = replies.describe(verdict, reply)
  if outcome == :as_asked {
    lines.push("That says what was asked.")
    return Feedback { outcome, lines }
  }

  if verdict is :understood(all) {
    each_reading = all.map(reading => differences(asked, reading, ""))
    lines.push("That differs from what was asked:")
    lines.extend(each_reading.min_by(found => found.size) else panic("there's a reading"))
  }

  Feedback { outcome, lines: lines + answers }
}

pub fn answer_lines(question: Question) -> List<Text> {
  // The claims on `respond` rely on this, or a judgment could be added here.
  claim result.size == question.answers.size
  claim every index, answer in question.answers { result[index].ends_with(answer) }

  question.answers.map(answer => "From the lesson: {answer}")
}

// `path` has the roles that lead to these two meanings, as in "who.owner".
fn differences(asked: Meaning, said: Meaning, path: Str) -> List<Text> {
  var lines = List<Text>()
  if asked.concept != said.concept { lines.push(difference(path, asked.concept, said.concept)) }

  var unmatched = copy said
  for role in asked.roles {
    inner_path = path_to(path, role.name)
    match unmatched.remove_role(role.name) {
      some(filler) => lines.append(differences(role.filler, filler, inner_path))
      none => lines.push(difference(inner_path, "{role.filler}", "nothing"))
    }
  }

  for role in unmatched.roles {
    lines.push(difference(path_to(path, role.name), "nothing", "{role.filler}"))
  }

  lines
}

fn path_to(path: Str, role: Str) -> Text {
  if path.is_empty() { role } else { "{path}.{role}" }
}

fn difference(path: Str, asked: Str, said: Str) -> Text {
  place = if path.is_empty() { Text("") } else { "{path}: " }
  "  {place}asked for {asked}, but the reply says {said}"
}

pub fn summary(outcomes: [Outcome]) -> Text {
  counts = Outcome.all.filter_map(kind => {
    count = outcomes.count(outcome => outcome == kind)
    if count == 0 { none } else { "{count} {kind.label}" }
  })

  if counts.is_empty() { "No replies." } else { "Replies: {counts.join(", ")}." }
}
