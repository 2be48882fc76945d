// Tries `check` from the command line.
import server/scenarios { CommandResult, run_command, write_file }
import ../testing/samples
import ../testing/tool { refusal, with_tool }

test "check loads a grammar, or says why it can't" with scenarios {
  with_tool(() => {
    expect run_command("check tiny") == CommandResult { stdout: "The grammar passed its checks.\n" }
    expect run_command("check absent") == refusal(`"absent": no such file or folder`)
    expect run_command("check broken")
      == refusal(`the grammar, line 2: expected some words in straight "quotes"`)
  })
}

test "check lists the answers, unless an exercise has none" with scenarios {
  with_tool(() => {
    expect run_command("check demo").stdout
      .starts_with("Lesson actions\n  The bird sang.\n    zu dāsi sel bāla\n")
    expect run_command("check early")
      == refusal("the grammar, line 1: the lessons up to one have no sentence for yes")
  })
}

test "check lists each question under its glossed prompt" with scenarios {
  with_tool(() => {
    second = """
      exercise "The \{x} \{v}." means ?v(tense=present, who=?x:child(number=?n))
      gloss "are sleeping" means sleep(tense=present)
      gloss "is sleeping" means sleep(tense=present, who=?any(number=one))
      gloss "two children" means child(number=two)
      gloss "children" means child(number=?n:two|many)
      gloss "bird's child" means child(number=one, owner=bird)
      """
    expected = """
      Lesson one
      Lesson two
        The children are sleeping.
          vel lūmo sōl fīm
            also reads as sleep(tense=present, who=child(number=two))
        The child is sleeping.
          vel lūmo sel fim
        The two children are sleeping.
          vel lūmo sōl fīm
            also reads as sleep(tense=present, who=child(number=many))
      The grammar passed its checks.

      """
    write_file("g", samples.two_lessons("", second))
    expect run_command("check g") == CommandResult { stdout: expected }
  })
}

test "of several unknown names, the first that a blank lists is reported" with scenarios {
  with_tool(() => {
    added = """
      gloss "two birds" means bird(number=tow)
      gloss "children" means child(number=?n:two|mnay)
      exercise "The \{x} slept." means sleep(who=?x:bird|chlid(number=one))
      """
    write_file("g", samples.endings_text + added)
    expect run_command("check g") == refusal(
      "the grammar, line 17: ?n lists mnay, which isn't a feature's value, or a word's or rule's concept"
    )
  })
}
