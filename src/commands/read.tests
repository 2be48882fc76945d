// Tries `read` from the command line.
import server/scenarios { CommandResult, run_command, write_file }
import ../testing/samples
import ../testing/tool { with_tool }

test "read shows the meaning, or exits with 1" with scenarios {
  with_tool(() => {
    understood = CommandResult {
      stdout: "Understood as:\n  sleep(tense=past, who=me(number=one))\n",
    }

    expect run_command("read demo 'Zu lūmo vi.'") == understood
    expect run_command("read demo zu lūmo vi") == understood
    expect run_command("read demo zu lūmo sel fīm").exit_code == 1
    expect run_command("read demo zu lumo vi").exit_code == 1
  })
}

test "a reply can't send control codes to the terminal" with scenarios {
  with_tool(() => {
    expect run_command("read demo 'a\u{1b}c'").stdout.ends_with("grammar: \"a\u{fffd}c\"\n")
  })
}

test "read joins its arguments, and gives a reading for each value left open" with scenarios {
  with_tool(() => {
    write_file("g", samples.endings_text)
    expected = """
      Understood in 4 ways:
        see(what=bird(number=many), who=child(number=many))
        see(what=bird(number=many), who=child(number=two))
        see(what=bird(number=two), who=child(number=many))
        see(what=bird(number=two), who=child(number=two))

      """
    expect run_command("read g 'Zu FĒLU sōl fim vo,' 'di sōl bāla vo!'")
      == CommandResult { stdout: expected }
  })
}

test "read lists each unknown word once, as it was first typed" with scenarios {
  with_tool(() => {
    write_file("g", samples.endings_text)
    expected = """
      Unrecognized: this grammar doesn't cover the reply, so it can't judge it.
        Not in the grammar: "Lumo", "bala"

      """
    expect run_command("read g 'Zu Lumo sel bala, lumo.'")
      == CommandResult { exit_code: 1, stdout: expected }
  })
}

test "read lists several clashes from left to right" with scenarios {
  with_tool(() => {
    write_file("g", samples.endings_text)
    expected = """
      Unrecognized as it stands. In the closest fit, these features clash:
        object: the rule on line 15 calls for yes, but "lūmo" is no
        number: "sōl" calls for two or many, but "fim" is one
        number: "sel" calls for one, but "bāla vo" is two or many

      """
    expect run_command("read g 'zu lūmo sōl fim di sel bāla vo'")
      == CommandResult { exit_code: 1, stdout: expected }
  })
}
