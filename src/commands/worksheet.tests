// Tries `worksheet` from the command line.
import server/scenarios { CommandResult, run_command, write_file }
import ../testing/samples
import ../testing/tool { with_tool }

test "a worksheet numbers its questions through the lessons, and then answers them" with scenarios {
  with_tool(() => {
    first = """
      exercise "The \{x} \{v}." means ?v(tense=?t, who=?x:bird|child|fish(number=?n:one|two))
      exercise "Say \{this}: many birds slept." means sleep(tense=past, who=bird(number=many))
      gloss "slept" means sleep(tense=past)
      lesson rest
      """
    second = """
      exercise "The fish \{v} (\{t})." means ?v(tense=?t, who=fish(number=one))
      gloss "two birds" means bird(number=two)
      gloss "sleeps" means sleep
      gloss "now" means present
      """
    expected = """
      Lesson one
      1. The bird slept.
      2. The two birds slept.
      3. The child slept.
      4. Say \{this}: many birds slept.
      Lesson two
      5. The fish slept (past).
      6. The fish sleeps (now).

      Answers
      1. zu lūmo sel bāla
      2. zu lūmo sōl bāla
      3. zu lūmo sel fim
      4. zu lūmo sōl bāla
      5. zu lūmo sel bala / zu lūmo sel sibo
      6. vel lūmo sel bala / vel lūmo sel sibo

      """
    write_file("g", samples.two_lessons(first, second))
    expect run_command("worksheet g") == CommandResult { stdout: expected }
  })
}

test "a worksheet for one lesson counts from 1" with scenarios {
  with_tool(() => {
    expect run_command("worksheet demo --lesson pronouns").stdout.lines() == [
      "Lesson pronouns",
      "1. You and I slept.",
      "2. They and I are singing, but not you.",
      "",
      "Answers",
      "1. zu lūmo zāvi",
      "2. vel sa dāsi dāvo",
    ]
  })
}

test "worksheet fails where practice does" with scenarios {
  with_tool(() => {
    rest = each("tiny", "early", "early --lesson two", "broken", "demo --lesson verbs")
    refused = run_command("practice {rest}")
    expect refused.exit_code == 2 and run_command("worksheet {rest}") == refused
  })
}
