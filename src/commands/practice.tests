// Tries `practice` from the command line. Its mark is tried in mark.tests.
import server/scenarios { CommandResult, becomes_true, run_command, start_command }
import ../testing/tool { refusal, with_tool }

test "practice asks a lesson's exercises, and responds to each reply" with scenarios {
  with_tool(() => {
    expected = """
      Type a sentence for each exercise. An empty line skips it, and Ctrl-D stops.

      Lesson pronouns

      You and I slept.
      Meaning: sleep(tense=past, who=we(listener=included, number=two))
      Understood as:
        sleep(tense=past, who=we(listener=included, number=two))
      That says what was asked.

      They and I are singing, but not you.
      Meaning: sing(tense=present, who=we(listener=excluded, number=many))
      Unrecognized: this grammar doesn't cover the reply, so it can't judge it.
        Not in the grammar: "davo"
      From the lesson: vel sa dāsi dāvo

      Replies: 1 meant what was asked, 1 unrecognized.

      """
    expect run_command("practice demo --lesson pronouns", input: "Zu lūmo zāvi\r\nvel sa dāsi davo")
      == CommandResult { stdout: expected }
    expect run_command("practice tiny") == refusal("there are no exercises to ask")
  })
}

test "practice goes through the lessons in order, until the input ends" with scenarios {
  with_tool(() => {
    output = run_command("practice demo", input: "\n".repeat(5)).stdout
    expect output.lines().filter(line => line.starts_with("Lesson"))
      == ["Lesson actions", "Lesson pronouns", "Lesson objects"]
    expect output.ends_with("Replies: 5 skipped.\n")
  })
}

test "each exercise is shown before its reply is awaited" with scenarios {
  with_tool(() => {
    learner = start_command("practice demo")
    expect becomes_true(1s, () => learner.stdout().contains("The bird sang."))
    learner.type_text("zu dāsi sel bāla\n")
    expect becomes_true(1s, () => learner.stdout().contains("The two children will sleep."))
    learner.signal(:kill)
  })
}

test "a long vowel in another encoding isn't taken for a short one" with scenarios {
  with_tool(() => {
    output = run_command("practice demo", input: concat(["zu dāsi sel ba", [0xaf], "la"])).stdout
    expect output.ends_with("Replies: 1 unrecognized.\n")
  })
}
