// Tries `--count` and `--seed`, which `practice`, `worksheet` and `check` share.
import server/scenarios { CommandResult, run_command, write_file }
import ../testing/samples
import ../testing/tool { with_tool }

const any_sleeper = `exercise "Q {t} {x} {n}" means sleep(tense=?t, who=?x(number=?n)) `

// The prompts that a command prints, for a grammar whose exercises are all `any_sleeper`.
fn prompts_of(command: Str) -> List<Text> {
  ran = run_command(command, input: "\n".repeat(100))
  expect ran.exit_code == 0
  ran.stdout.lines().filter_map(line => copy line.cut('Q').1)
}

test "a draw is the same in each command, with or without a lesson, on whatever line"
    with scenarios {
  with_tool(() => {
    write_file("g", samples.two_lessons(any_sleeper, any_sleeper.repeat(2)))
    write_file("spaced", samples.two_lessons("\n{any_sleeper}", "{any_sleeper}\n".repeat(2)))
    options = "--count 3 --seed {each("0", "7", "123456789012345678901234567890123456789012")}"
    all = prompts_of("check g {options}")
    expect all.size == 9 and all[3..6] != all[6..]
    for command in ["practice g", "worksheet g", "worksheet spaced"] {
      expect prompts_of("{command} {options}") == all
      expect prompts_of("{command} {options} --lesson one") == all[..3]
      expect prompts_of("{command} {options} --lesson two") == all[3..]
    }
  })
}

test "the seed is 1 by default, and only matters if some questions are left out" with scenarios {
  with_tool(() => {
    write_file("g", samples.two_lessons("", any_sleeper))
    expect prompts_of("check g --count 4") == prompts_of("check g --count 4 --seed 01")
    expect prompts_of("check g --count 4") != prompts_of("check g --count 4 --seed 2")
    expect prompts_of("check g --seed 2") == prompts_of("check g")
    expect prompts_of("check g --count {"9".repeat(30)}") == prompts_of("check g")
  })
}

test "practice asks all the questions if there are fewer than the count" with scenarios {
  with_tool(() => {
    first = """
      exercise "The \{x} slept." means sleep(tense=past, who=?x(number=one))
      gloss "tūī" means bird
      """
    second = `exercise "The {x} sleeps." means sleep(tense=present, who=?x(number=one))`
    expected = """
      Type a sentence for each exercise. An empty line skips it, and Ctrl-D stops.

      Lesson one

      The tūī slept.
      Meaning: sleep(tense=past, who=bird(number=one))
      Understood as:
        sleep(tense=past, who=bird(number=one))
      That says what was asked.

      The child slept.
      Meaning: sleep(tense=past, who=child(number=one))
      Understood as:
        sleep(tense=past, who=bird(number=one))
      That differs from what was asked:
        who: asked for child, but the reply says bird
      From the lesson: zu lūmo sel fim

      Replies: 1 meant what was asked, 1 meant something else.

      """
    write_file("g", samples.two_lessons(first, second))
    expect run_command(
      "practice g --lesson one --count 5 --seed 7",
      input: "Zu lūmo sel bāla.\nzu lūmo sel bāla\n",
    ) == CommandResult { stdout: expected }
  })
}

test "a bad count or seed is refused" with scenarios {
  with_tool(() => {
    command = each("practice", "worksheet", "check")
    for option in ["--count", "--seed"] {
      for value in ["-1", "1.5", "ten", "''", "1e3", "' 1'"] {
        ran = run_command("{command} demo {option} {value}")
        expect ran.exit_code == 2 and ran.stdout.is_empty() and ran.stderr.contains(option)
      }
    }

    expect run_command("{command} demo --count 0").exit_code == 2
  })
}

test "a seed draws the questions that it always has" with scenarios {
  with_tool(() => {
    added = `exercise "{n} {x} saw {m} {y}." means see(who=?x(number=?n), what=?y(number=?m))`
    write_file("g", samples.endings_text + added)
    expected = """
      Lesson two
      1. many bird saw two bird.
      2. two bird saw two bird.
      3. one child saw many child.
      4. many child saw one child.

      Answers
      1. zu fēlu sōl bāla vo di sōl bāla / zu fēlu sōl bāla vo di sōl bāla vo
      2. zu fēlu sōl bāla di sōl bāla / zu fēlu sōl bāla di sōl bāla vo / zu fēlu sōl bāla vo di sōl bāla / zu fēlu sōl bāla vo di sōl bāla vo
      3. zu fēlu sel fim di sōl fim vo
      4. zu fēlu sōl fim vo di sel fim

      """
    expect run_command("worksheet g --count 4 --seed 7") == CommandResult { stdout: expected }
  })
}

test "a seed draws the dates that it always has, from thousands of mixes" with scenarios {
  with_tool(() => {
    parts = [("Month", 12), ("Day", 31), ("Hour", 24)]
    all = "Month=?Month, Day=?Day, Hour=?Hour"
    rules = """
      rule Date[{all}] = Month[Month=?Month] Day[Day=?Day] Hour[Hour=?Hour]
      rule Sentence = "zu" Date[{all}] means meet({all})
      lesson dates
      exercise "We meet on \{Day}/\{Month} at \{Hour}." means meet({all})
      """
    write_file("g", parts.map(part => samples.numbered_words(part.0, part.1)).join("") + rules)
    expected = """
      Lesson dates
      1. We meet on 17/9 at 6.
      2. We meet on 23/11 at 9.
      3. We meet on 29/4 at 3.

      Answers
      1. zu zMonth9 zDay17 zHour6
      2. zu zMonth11 zDay23 zHour9
      3. zu zMonth4 zDay29 zHour3

      """
    expect run_command("worksheet g --count 3 --seed 7") == CommandResult { stdout: expected }
  })
}
