import ./samples
import ./worksheets

fn feedback(lesson: Size, index: Size, reply: Str) -> Feedback {
  demo = samples.demo()
  respond(demo, worksheets.for_lesson(demo, lesson).questions[index], reply)
}

test "a reply with several readings counts if one was asked for, and all are shown" {
  expect feedback(1, 1, "Bo lūmo sōl fīm.") == Feedback {
    outcome: :as_asked,
    lines: [
      "Understood in 2 ways:",
      "  sleep(tense=future, who=child(number=many))",
      "  sleep(tense=future, who=child(number=two))",
      "That says what was asked.",
    ],
  }
}

test "leaving the listener out is another meaning" {
  expect feedback(2, 0, "zu lūmo dāvi") == Feedback {
    outcome: :other_meaning,
    lines: [
      "Understood as:",
      "  sleep(tense=past, who=we(listener=excluded, number=two))",
      "That differs from what was asked:",
      "  who.listener: asked for included, but the reply says excluded",
      "From the lesson: zu lūmo zāvi",
    ],
  }
}

test "a missing long mark can change the meaning" {
  expect feedback(1, 0, "zu dāsi sel bala").lines
    .has("  who: asked for bird, but the reply says fish")
}

test "differences include what's missing and what's added, even from a later lesson" {
  expect feedback(2, 0, "zu dāsi sōl fīm dōl").lines[4..] == [
    "  asked for sleep, but the reply says sing",
    "  who: asked for we, but the reply says child",
    "  who.listener: asked for included, but the reply says nothing",
    "  who.quality: asked for nothing, but the reply says big",
    "From the lesson: zu lūmo zāvi",
  ]
}

test "each outcome is counted apart" {
  typed = ["zu dāsi sel bāla", "zu dāsi vi", "zu dāsi sel fīm", "zu dasi", "blee", " "]
  expect summary(typed.map(reply => feedback(1, 0, reply).outcome))
    == "Replies: 1 meant what was asked, 1 meant something else, 1 had features that clashed, 2 unrecognized, 1 skipped."
  expect summary([]) == "No replies."
}
