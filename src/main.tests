// Tries what several commands have in common. Each has tests of its own in commands/.
import server/scenarios { CommandResult, run_command, write_file }
import ./testing/samples
import ./testing/tool { refusal, with_tool }

const way_count = 30

fn numbered(line: fn(Str) -> Text) -> Text {
  List.filled_by(way_count, index => line(index.zero_pad(2)) + "\n").join("")
}

// One meaning has many sentences here, and one sentence has many readings.
fn many_ways() -> Text {
  "lesson one exercise \"Yes!\" means yes\n"
    + numbered(number => "word \"zū{number}\" Sentence means yes")
    + numbered(number => "word \"zū00\" Sentence means m{number}")
}

// Only features stop the last two rules from repeating.
const once_only = """
  feature number: one, two, many
  feature object: yes, no
  lesson one
  word "sel" Article[number=one]
  word "sōl" Article[number=two|many]
  word "bāla" Noun means bird
  word "fim" Noun[number=one] means child
  word "lūmo" Verb[object=no] means sleep
  word "fēlu" Verb[object=yes] means see
  rule NounPhrase = Article[number=?n] ?x:Noun[number=?n] means ?x(number=?n)
  rule Sentence = "zu" ?v:Verb[object=no] ?w:NounPhrase means ?v(who=?w)
  lesson two
  rule Noun[number=many] = ?x:Noun[number=one] "vo" means ?x
  rule Verb[object=no] = ?v:Verb[object=yes] means ?v

  """

test "each command prints every sentence and every reading" with scenarios {
  with_tool(() => {
    write_file("many", many_ways())
    expect run_command("make many yes")
      == CommandResult { stdout: numbered(number => "zū{number}") }

    understood = "Understood in 31 ways:\n" + numbered(number => "  m{number}") + "  yes\n"
    expect run_command("read many zū00") == CommandResult { stdout: understood }
    expect run_command("practice many", input: "zū00\n").stdout.cut_text("Meaning: yes\n").1
      == understood + "That says what was asked.\n\nReplies: 1 meant what was asked.\n"
    expect run_command("practice many", input: "\n").stdout.cut_text("Meaning: yes\n").1
      == numbered(number => "From the lesson: zū{number}") + "\nReplies: 1 skipped.\n"

    expect run_command("check many").stdout
      == "Lesson one\n  Yes!\n    zū00\n"
        + numbered(number => "      also reads as m{number}")
        + numbered(number => "    zū{number}").trim_prefix("    zū00\n")
        + "The grammar passed its checks.\n"
  })
}

test "a clash is printed with no judgment, by read and by practice" with scenarios {
  with_tool(() => {
    clash = """
      Unrecognized as it stands. In the closest fit, these features clash:
        number: "sel" calls for one, but "fīm" is two or many

      """
    expect run_command("read demo zu dāsi sel fīm") == CommandResult { exit_code: 1, stdout: clash }

    practiced = run_command("practice demo --lesson actions", input: "zu dāsi sel fīm\n")
    expect practiced.exit_code == 0 and practiced.stderr.is_empty()
    expect practiced.stdout.cut_text("who=bird(number=one))\n").1 == clash + """
      From the lesson: zu dāsi sel bāla

      The two children will sleep.
      Meaning: sleep(tense=future, who=child(number=two))

      Replies: 1 had features that clashed.

      """
  })
}

test "a long mark is printed as the teachers or the learner typed it" with scenarios {
  with_tool(() => {
    long = each("bāla", "BĀLA", "ba\u{304}la")
    write_file("marked", "word \"{long}\" Sentence means bāla")
    expect run_command("make marked {each("bāla", "ba\u{304}la")}").stdout == "{long}\n"
    expect run_command("read marked bāla").stdout == "Understood as:\n  bāla\n"
    expect run_command("read tiny {long}").stdout.ends_with("grammar: \"{long}\"\n")
    expect run_command("read marked bala").exit_code == 1
    expect run_command("make marked bala").exit_code == 1
  })
}

test "rules that can only apply once work both ways, and their clashes are explained"
    with scenarios {
  with_tool(() => {
    write_file(
      "g",
      once_only + """
        exercise "The children saw." means see(who=child(number=many))
        exercise "The child saw." means see(who=child(number=one))
        exercise "The children slept." means sleep(who=child(number=many))
        """,
    )
    expected = """
      Type a sentence for each exercise. An empty line skips it, and Ctrl-D stops.

      Lesson two

      The children saw.
      Meaning: see(who=child(number=many))
      Understood as:
        see(who=child(number=many))
      That says what was asked.

      The child saw.
      Meaning: see(who=child(number=one))
      Unrecognized as it stands. In the closest fit, these features clash:
        number: "sōl" calls for two or many, but "fim" is one
      From the lesson: zu fēlu sel fim

      The children slept.
      Meaning: sleep(who=child(number=many))
      From the lesson: zu lūmo sōl fim vo

      Replies: 1 meant what was asked, 1 had features that clashed, 1 skipped.

      """
    expect run_command("practice g", input: "zu fēlu sōl fim vo\nzu fēlu sōl fim\n\n")
      == CommandResult { stdout: expected }
    expect run_command("make g 'see(who=?x(number=many))'").stdout.lines() == [
      "see(who=bird(number=many))",
      "  zu fēlu sōl bāla",
      "  zu fēlu sōl bāla vo",
      "see(who=child(number=many))",
      "  zu fēlu sōl fim vo",
    ]
    expect run_command("read g zu fēlu sōl fim vo vo").stdout.lines()[1..]
      == [`  number: the rule on line 13 calls for one, but "fim vo" is many`]
  })
}

test "rules that undo each other are refused" with scenarios {
  with_tool(() => {
    write_file("g", once_only + `rule Noun[number=one] = ?x:Noun[number=many] "si" means ?x`)
    expect run_command("read g zu lūmo sel fim") == refusal(
      "the grammar, line 15: rules can make Noun from Noun from Noun without adding to its meaning, "
        + "so a meaning could have endless sentences: no feature stops the endless repeating"
    )
  })
}

test "a stray brace or an unknown listed name stops every command" with scenarios {
  with_tool(() => {
    (statement, message) = each(
      (
        `exercise "The {who} slept." means sleep(tense=past, who=?x(number=one))`,
        `a brace in the prompt has to enclose one of its blanks: {x}`,
      ),
      (
        `exercise "Say it." means sleep(tense=?t, who=?x:bird(number=one, owner=?x:bird|chlid))`,
        "?x lists chlid, which isn't a feature's value, or a word's or rule's concept",
      ),
      (
        `gloss "children" means child(number=?n:two|mnay)`,
        "?n lists mnay, which isn't a feature's value, or a word's or rule's concept",
      ),
    )
    write_file("g", samples.two_lessons(statement))
    expect run_command(each("check g", "practice g --lesson two", "read g zu", "make g bird"))
      == refusal("the grammar, line 12: {message}")
  })
}

test "a misspelled name or role in a gloss stops every command" with scenarios {
  with_tool(() => {
    (meaning, message) = each(
      ("bird(number=tow)", "tow, which isn't a feature's value, or a word's or rule's concept"),
      ("sleep(who=bird(numbr=two))", "numbr, which isn't a role in a word's or rule's meaning"),
    )
    exercise = `exercise "The {x} slept." means sleep(tense=past, who=?x:bird(number=?n:one|two))`
    write_file("g", samples.two_lessons("{exercise} gloss \"two birds\"\n means {meaning}"))
    command = each("check g", "worksheet g", "practice g", "read g zu", "make g bird")
    expect run_command(command) == refusal("the grammar, line 12: the gloss has {message}")
  })
}

test "an exercise with no filling only stops a command that would ask it" with scenarios {
  with_tool(() => {
    write_file(
      "g",
      samples.two_lessons(
        `exercise "The two children {v}." means ?v(tense=?t, who=child(number=two))`,
        `exercise "The two children {v}." means ?v(tense=?t, who=child(number=two))`,
      ),
    )
    expect run_command(each("check g", "worksheet g", "practice g", "practice g --lesson one"))
      == refusal(
        "the grammar, line 12: the lessons up to one have no sentence for ?v(tense=?t, who=child(number=two))"
      )
    expect run_command("practice g --lesson two").exit_code == 0
    expect run_command("read g zu lūmo sel fim").exit_code == 0
  })
}

test "the help lists each command's own options" with scenarios {
  with_tool(() => {
    expected = """
      usage: bothways make [options] GRAMMAR MEANING
      print every sentence that has a meaning
        --lesson NAME  use only this lesson and the ones before it
        -h, --help
      usage: bothways check [options] GRAMMAR
      look for mistakes in a grammar, and list its answers
        --count N  keep only this many of each exercise's questions
        --seed S   decides which are kept (1 by default)
        -h, --help
      usage: bothways practice [options] GRAMMAR
      ask the exercises, and respond to each reply
        --lesson NAME  ask only this lesson's exercises
        --count N      keep only this many of each exercise's questions
        --seed S       decides which are kept (1 by default)
        --mark         end with a mark, and the wrong answers to go over
        -h, --help
      usage: bothways worksheet [options] GRAMMAR
      print the exercises, and then their answers
        --lesson NAME  ask only this lesson's exercises
        --count N      keep only this many of each exercise's questions
        --seed S       decides which are kept (1 by default)
        -h, --help

      """
    commands = ["make", "check", "practice", "worksheet"]
    expect commands.map(command => run_command("{command} --help").stdout).join("") == expected
  })
}
