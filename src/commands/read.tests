// Tries `read` from the command line.
import server/scenarios { CommandResult, run_command }
import ../testing/tool { with_tool }

test "read shows the meaning, or exits with 1" with scenarios {
  with_tool(() => {
    understood = CommandResult {
      stdout: "Understood as:\n  sleep(tense=past, who=me(number=one))\n",
    }

    expect run_command("read demo 'Zu lūmo vi.'") == understood
    expect run_command("read demo zu lūmo vi") == understood
    expect run_command("read demo zu lūmo sel fīm").exit_code == 1
    expect run_command("read demo zu lumo vi").exit_code == 1
  })
}

test "a reply can't send control codes to the terminal" with scenarios {
  with_tool(() => {
    expect run_command("read demo 'a\u{1b}c'").stdout.ends_with("grammar: \"a\u{fffd}c\"\n")
  })
}
