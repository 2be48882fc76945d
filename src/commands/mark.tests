// Tries `practice --mark` from the command line.
import server/scenarios { CommandResult, run_command, write_file }
import ../testing/samples
import ../testing/tool { refusal, with_tool }

const birds = """
  feature tense: past, future
  feature number: one, two
  lesson one
  word "zu" Tense[tense=past]
  word "bo" Tense[tense=future]
  word "lūmo" Verb means sleep
  word "dāsi" Verb means sing
  word "sel" Article[number=one]
  word "sōl" Article[number=two]
  word "bāla" Noun means bird
  rule Phrase = Article[number=?n] ?x:Noun means ?x(number=?n)
  rule Sentence = Tense[tense=?t] ?v:Verb ?who:Phrase means ?v(tense=?t, who=?who)

  """

const birds_and_fish = birds + """
  exercise "The bird sang." means sing(tense=past, who=bird(number=one))
  exercise "The two birds will sleep." means sleep(tense=future, who=bird(number=two))
  lesson two
  word "bala" Noun means fish
  word "sibo" Noun means fish
  exercise "The fish slept." means sleep(tense=past, who=fish(number=one))
  """

// What `--mark` adds to a practice, after an empty line. All the rest has to be the same without
// it.
fn mark_of(arguments: Str, input: Str) -> Text {
  plain = run_command("practice {arguments}", input: input)
  marked = run_command("practice {arguments} --mark", input: input)
  expect plain.exit_code == 0 and marked.exit_code == 0 and marked.stderr.is_empty()
  expect marked.stdout.starts_with(plain.stdout + "\n")
  marked.stdout[plain.stdout.size + 1..]
}

test "practice can end with a mark, and the wrong answers" with scenarios {
  with_tool(() => {
    expected = """
      Type a sentence for each exercise. An empty line skips it, and Ctrl-D stops.

      Lesson one

      The bird sang.
      Meaning: sing(tense=past, who=bird(number=one))
      Understood as:
        sleep(tense=past, who=bird(number=one))
      That differs from what was asked:
        asked for sing, but the reply says sleep
      From the lesson: zu dāsi sel bāla

      The two birds will sleep.
      Meaning: sleep(tense=future, who=bird(number=two))
      Understood as:
        sleep(tense=future, who=bird(number=two))
      That says what was asked.

      Lesson two

      The fish slept.
      Meaning: sleep(tense=past, who=fish(number=one))
      Understood as:
        sleep(tense=past, who=fish(number=one))
      That says what was asked.

      Replies: 2 meant what was asked, 1 meant something else.

      Mark: 2 right, 1 wrong (67%).
      Wrong answers to go over:
        The bird sang.
          You wrote: Zu lūmo sel bāla.
          From the lesson: zu dāsi sel bāla

      """
    write_file("g", birds_and_fish)
    input = "Zu lūmo sel bāla.\nbo lūmo sōl bāla\nzu lūmo sel sibo\n"
    expect run_command("practice g --mark", input: input) == CommandResult { stdout: expected }
  })
}

test "a question that's skipped or gets no reply isn't marked" with scenarios {
  with_tool(() => {
    write_file("g", birds_and_fish)
    expect mark_of("g", "\nBo lūmo sōl bāla!\n") == "Mark: 1 right, 0 wrong (100%).\n"
    expect mark_of("g --lesson one", "\n") == "No mark.\n"
    expect mark_of("g", "") == "No mark.\n"
  })
}

test "a wrong answer is listed under its own question, with all its sentences" with scenarios {
  with_tool(() => {
    expected = """
      Mark: 0 right, 1 wrong (0%).
      Wrong answers to go over:
        The fish slept.
          You wrote: ZU  lūmo sel bāla?
          From the lesson: zu lūmo sel bala
          From the lesson: zu lūmo sel sibo

      """
    write_file("g", birds_and_fish)
    expect mark_of("g --lesson two", "  ZU  lūmo sel bāla?  \n") == expected
    expect mark_of("g", "\r\nbo lumo sōl bāla\r\nZU  lūmo sel bāla?\r\n") == expected
  })
}

test "drawn questions are marked, and listed by their glossed prompts" with scenarios {
  with_tool(() => {
    exercise = """
      exercise "The \{x} \{v}." means ?v(tense=?t, who=?x(number=?n))
      gloss "sang" means sing(tense=past)
      gloss "will sing" means sing(tense=future)
      gloss "slept" means sleep(tense=past)
      gloss "will sleep" means sleep(tense=future)
      gloss "two birds" means bird(number=two)
      """
    input = """
      bo dāsi sel bāla
      bo dāsi sel bāla
      zu dāsi sel bāla
      zu dāsi sōl bāla
      bo dāsi sel bāla
      bo lūmo sōl bāla
      zu lūmo sel bāla
      bo lūmo sōl bāla

      """
    expected = """
      Mark: 5 right, 3 wrong (63%).
      Wrong answers to go over:
        The two birds will sing.
          You wrote: bo dāsi sel bāla
          From the lesson: bo dāsi sōl bāla
        The bird will sleep.
          You wrote: bo dāsi sel bāla
          From the lesson: bo lūmo sel bāla
        The two birds slept.
          You wrote: bo lūmo sōl bāla
          From the lesson: zu lūmo sōl bāla

      """
    write_file("g", birds + exercise)
    expect mark_of("g --count 8 --seed 3", input) == expected
  })
}

test "a mark agrees with what each reply was told" (picks: List<u8>, seed: u8) with scenarios {
  with_tool(() => {
    choices = ["zu dāsi sel bāla", "bo lūmo sōl fīm", "zu lūmo zāvi", "zu dāsi sel fīm", "blee", ""]
    typed = picks.map(pick => choices[pick % choices.size])
    input = typed.map(reply => "{reply}\n").join("")
    arguments = "demo --count 3 --seed {seed}"

    var right = 0, wrong = List<Text>()
    plain = run_command("practice {arguments}", input: input).stdout
    for index, exchange in plain.split_text("\n\n").filter(part => part.contains("\nMeaning: ")) {
      lines = exchange.lines()
      if lines.has("That says what was asked.") { right += 1 }
      if lines.has("That differs from what was asked:") {
        wrong.push("  {lines[0]}\n    You wrote: {typed[index]}\n    {lines[lines.size - 1]}\n")
      }
    }

    var expected = "No mark.\n"
    marked = right + wrong.size
    if marked > 0 {
      percent = (200 * right + marked) / (2 * marked)
      expected = "Mark: {right} right, {wrong.size} wrong ({percent}%).\n"
    }

    if not wrong.is_empty() { expected.add("Wrong answers to go over:\n" + wrong.join("")) }
    expect mark_of(arguments, input) == expected
  })
}

test "a wrong answer can't send control codes to the terminal" with scenarios {
  with_tool(() => {
    expect mark_of("demo", "zu {each("\r", "\u{202e}")}dāsi vi").lines()[3]
      == "    You wrote: zu \u{fffd}dāsi vi"
  })
}

test "each tab in a wrong answer is shown as a space" with scenarios {
  with_tool(() => {
    expect mark_of("demo", "zu\tdāsi\t\tvi").lines()[3] == "    You wrote: zu dāsi  vi"
  })
}

test "a pasted word, gloss or prompt may have direction controls" with scenarios {
  with_tool(() => {
    write_file(
      "g",
      birds + """
        word "\u{2066}fo\u{2069}\u{200e}" Noun means fox
        gloss "\u{202a}red fox\u{202c}" means fox
        exercise "The \{x}\u{200f} slept.\u{61c}" means sleep(tense=past, who=?x:fox(number=one))
        """,
    )
    expect mark_of("g", "zu lūmo sel bāla").lines()[2..] == [
      "  The red fox slept.",
      "    You wrote: zu lūmo sel bāla",
      "    From the lesson: zu lūmo sel fo",
    ]
  })
}

test "no other command takes --mark" with scenarios {
  with_tool(() => {
    write_file("g", birds_and_fish)
    command = each("worksheet g", "check g", "make g bird", "read g zu")
    expect run_command("{command} --mark") == refusal("unknown option --mark (see --help)")
  })
}

test "a clash and an unknown word are counted apart, and left out of the mark" with scenarios {
  with_tool(() => {
    added = """
      exercise "The child slept." means sleep(who=child(number=one))
      exercise "The bird slept." means sleep(who=bird(number=one))
      exercise "The children slept." means sleep(who=child(number=many))
      exercise "The child saw the bird." means see(who=child(number=one), what=bird(number=one))
      """
    write_file("g", samples.endings_text + added)
    input = "zu lūmo sōl fim\nzu lūmo sel bala\nzu lūmo sōl fim vo\nzu lūmo sel fim\n"
    expected = """
      Type a sentence for each exercise. An empty line skips it, and Ctrl-D stops.

      Lesson two

      The child slept.
      Meaning: sleep(who=child(number=one))
      Unrecognized as it stands. In the closest fit, these features clash:
        number: "sōl" calls for two or many, but "fim" is one
      From the lesson: zu lūmo sel fim

      The bird slept.
      Meaning: sleep(who=bird(number=one))
      Unrecognized: this grammar doesn't cover the reply, so it can't judge it.
        Not in the grammar: "bala"
      From the lesson: zu lūmo sel bāla

      The children slept.
      Meaning: sleep(who=child(number=many))
      Understood in 2 ways:
        sleep(who=child(number=many))
        sleep(who=child(number=two))
      That says what was asked.

      The child saw the bird.
      Meaning: see(what=bird(number=one), who=child(number=one))
      Understood as:
        sleep(who=child(number=one))
      That differs from what was asked:
        asked for see, but the reply says sleep
        what: asked for bird(number=one), but the reply says nothing
      From the lesson: zu fēlu sel fim di sel bāla

      Replies: 1 meant what was asked, 1 meant something else, 1 had features that clashed, 1 unrecognized.

      Mark: 1 right, 1 wrong (50%).
      Wrong answers to go over:
        The child saw the bird.
          You wrote: zu lūmo sel fim
          From the lesson: zu fēlu sel fim di sel bāla

      """
    expect run_command("practice g --mark", input: input) == CommandResult { stdout: expected }
  })
}
