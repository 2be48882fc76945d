import printf
import ./testing/characters
import ./testing/samples
import ./worksheets

const right_reply = "zu dāsi sel bāla"
const wrong_reply = "zu lūmo sel bāla"

// Gives each of the replies to "The bird sang."
fn report_on(replies: [Str]) -> List<Text> {
  demo = samples.demo()
  question = worksheets.for_lesson(demo, 1).questions[0]
  report(replies.map(reply => {
    Attempt { question, reply, outcome: practice.respond(demo, question, reply).outcome }
  }))
}

test "the percentage is the nearest whole number, and a half rounds up" {
  expect percentage(1, 3) == 33 and percentage(2, 3) == 67
  expect percentage(1, 8) == 13 and percentage(5, 8) == 63
  expect percentage(1, 200) == 1 and percentage(1, 201) == 0
  expect percentage(199, 200) == 100 and percentage(198, 199) == 99
}

test "a reply that's skipped, unrecognized or has a clash isn't marked or listed" {
  unmarked = each("", " ", "zu dasi sel bāla", "dāsi zu", "zu dāsi sel fīm")
  expect report_on([unmarked]) == ["No mark."]
  expect report_on([unmarked, right_reply]) == ["Mark: 1 right, 0 wrong (100%)."]
  expect report_on([wrong_reply, unmarked]) == report_on([wrong_reply])
}

test "wrong answers are listed in order, each time that they're given" {
  answer = "    From the lesson: zu dāsi sel bāla"
  expect report_on([wrong_reply, right_reply, wrong_reply, "zu dāsi sel bala"]) == [
    "Mark: 1 right, 3 wrong (25%).",
    "Wrong answers to go over:",
    "  The bird sang.",
    "    You wrote: zu lūmo sel bāla",
    answer,
    "  The bird sang.",
    "    You wrote: zu lūmo sel bāla",
    answer,
    "  The bird sang.",
    "    You wrote: zu dāsi sel bala",
    answer,
  ]
}

test "a reply is listed as it was typed, without any kind of space at its ends" {
  typed = "ZU  lu\u{304}mo\u{a0}sel bāla?"
  for space in characters.spaces() {
    expect report_on(["{space} {typed} {space}"])[3] == "    You wrote: {typed}"
  }
}

test "any kind of space between a reply's words is printed as a space" {
  for space in characters.spaces() {
    shown = if space == "\t" { Text(" ") } else { space }
    line = report_on(["zu{space}lūmo {space}{space}sel bāla"])[3]
    expect printf.replace_control_chars(line)
      == "    You wrote: zu{shown}lūmo {shown}{shown}sel bāla"
  }
}
