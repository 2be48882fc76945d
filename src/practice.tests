import ./grammar_file
import ./testing/samples
import ./worksheets

fn feedback(lesson: Size, index: Size, reply: Str) -> Feedback {
  demo = samples.demo()
  respond(demo, worksheets.for_lesson(demo, lesson).questions[index], reply)
}

test "a reply with several readings counts if one was asked for, and all are shown" {
  expect feedback(1, 1, "Bo lūmo sōl fīm.") == Feedback {
    outcome: :as_asked,
    lines: [
      "Understood in 2 ways:",
      "  sleep(tense=future, who=child(number=many))",
      "  sleep(tense=future, who=child(number=two))",
      "That says what was asked.",
    ],
  }
}

test "every reading is shown, however many there are and whether or not one was asked for" {
  count = each(2, 4, 100)
  names = List.filled_by(count, index => "m{index.zero_pad(3)}")
  entries = names.map(name => "word \"bo\" Sentence means {name}\n").join("")
  (asked, ending) = each(
    (names[count - 1], "That says what was asked."),
    (Text("other"), "That differs from what was asked:"),
  )
  grammar = grammar_file.parse(
    entries + "word \"zu\" Sentence means other lesson one exercise \"Say it.\" means {asked}"
  )
  lines = respond(grammar, worksheets.for_lesson(grammar, 1).questions[0], "bo").lines
  expect lines[0] == "Understood in {count} ways:"
  expect lines[1..count + 1] == names.map(name => "  {name}")
  expect lines[count + 1] == ending
}

test "a reply with no reading gets only a description, and the lesson's answer" {
  answer = "From the lesson: zu dāsi sel bāla"
  expect feedback(1, 0, "zu dāsi sel fīm") == Feedback {
    outcome: :clashed,
    lines: [
      "Unrecognized as it stands. In the closest fit, these features clash:",
      `  number: "sel" calls for one, but "fīm" is two or many`,
      answer,
    ],
  }

  expect feedback(1, 0, "dāsi zu") == Feedback {
    outcome: :unrecognized,
    lines: ["Unrecognized: this grammar doesn't cover the reply, so it can't judge it.", answer],
  }

  expect feedback(1, 0, " ") == Feedback { outcome: :skipped, lines: [answer] }
}

test "the differences are those of the nearest reading" {
  expect feedback(1, 1, "zu lūmo sōl fīm").lines[3..] == [
    "That differs from what was asked:",
    "  tense: asked for future, but the reply says past",
    "From the lesson: bo lūmo sōl fīm",
  ]

  // Here the nearest is the first one listed.
  grammar = grammar_file.parse(
    samples.demo_text + `exercise "Many." means sleep(tense=future, who=child(number=many))`
  )
  question = worksheets.for_lesson(grammar, 4).questions[2]
  expect respond(grammar, question, "zu lūmo sōl fīm").lines[4..]
    == ["  tense: asked for future, but the reply says past", "From the lesson: bo lūmo sōl fīm"]
}

test "leaving the listener out is another meaning" {
  expect feedback(2, 0, "zu lūmo dāvi") == Feedback {
    outcome: :other_meaning,
    lines: [
      "Understood as:",
      "  sleep(tense=past, who=we(listener=excluded, number=two))",
      "That differs from what was asked:",
      "  who.listener: asked for included, but the reply says excluded",
      "From the lesson: zu lūmo zāvi",
    ],
  }
}

test "a reply gets the credit whatever its punctuation" {
  reply =
    each("Zu dāsi—sel bāla.", "zu dāsi - sel bāla", "zu [dāsi] sel bāla", "«Zu dāsi sel bāla»")
  expect feedback(1, 0, reply).outcome == :as_asked
}

test "a reply that looks just like the lesson's answer gets the credit" {
  // A soft hyphen and a zero-width space, as in a word that was pasted from a web page.
  (taught, typed) = each(("bā\u{ad}la", "bāla"), ("bāla", "bāla\u{200b}"))
  grammar = grammar_file.parse(
    "word \"{taught}\" Sentence means bird lesson one exercise \"A bird!\" means bird"
  )
  question = worksheets.for_lesson(grammar, 1).questions[0]
  expect respond(grammar, question, typed).outcome == :as_asked
}

test "a missing long mark can change the meaning" {
  expect feedback(1, 0, "zu dāsi sel bala").lines
    .has("  who: asked for bird, but the reply says fish")
}

test "differences include what's missing and what's added, even from a later lesson" {
  expect feedback(2, 0, "zu dāsi sōl fīm dōl").lines[4..] == [
    "  asked for sleep, but the reply says sing",
    "  who: asked for we, but the reply says child",
    "  who.listener: asked for included, but the reply says nothing",
    "  who.quality: asked for nothing, but the reply says big",
    "From the lesson: zu lūmo zāvi",
  ]
}

test "each outcome is counted apart" {
  typed = ["zu dāsi sel bāla", "zu dāsi vi", "zu dāsi sel fīm", "zu dasi", "blee", " "]
  expect summary(typed.map(reply => feedback(1, 0, reply).outcome))
    == "Replies: 1 meant what was asked, 1 meant something else, 1 had features that clashed, 2 unrecognized, 1 skipped."
  expect summary([]) == "No replies."
}
