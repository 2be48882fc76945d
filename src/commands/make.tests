// Tries `make` from the command line.
import server/scenarios { CommandResult, run_command, write_file }
import ../testing/samples
import ../testing/tool { refusal, with_tool }

test "make prints the sentences for a meaning" with scenarios {
  with_tool(() => {
    expect run_command("make demo 'sleep(tense=past, who=we(number=two, listener=excluded))'")
      == CommandResult { stdout: "zu lūmo dāvi\n" }
    expect run_command("make demo 'sleep(tense=past)'") == CommandResult {
      exit_code: 1,
      stderr: "The grammar has no sentence for sleep(tense=past).\n",
    }

    expect run_command("make demo 'sleep(tense='")
      == refusal("the meaning, column 13: expected a meaning")
  })
}

test "make follows the order of the lessons" with scenarios {
  with_tool(() => {
    meaning = "sing(tense=past, who=me(number=one))"
    expect run_command("make demo '{meaning}' --lesson pronouns")
      == CommandResult { stdout: "zu dāsi vi\n" }
    expect run_command("make demo '{meaning}' --lesson actions") == CommandResult {
      exit_code: 1,
      stderr: "There's no sentence for {meaning} until the lesson pronouns.\n",
    }

    expect run_command("make demo yes --lesson verbs") == refusal(
      "there's no lesson called verbs. The grammar has actions, pronouns, objects, describing"
    )
    expect run_command("make tiny yes --lesson verbs")
      == refusal("there's no lesson called verbs. The grammar has none")
  })
}

test "make prints each filled-in meaning, and then its sentences" with scenarios {
  with_tool(() => {
    early = """
      sleep(tense=past, who=bird(number=many))
        zu lūmo sōl bāla
      sleep(tense=past, who=bird(number=one))
        zu lūmo sel bāla
      sleep(tense=past, who=bird(number=two))
        zu lūmo sōl bāla
      sleep(tense=past, who=child(number=one))
        zu lūmo sel fim

      """
    expect run_command("make two '?v(tense=?t, who=?x(number=?n))' --lesson one")
      == CommandResult { stdout: early }

    meaning = "sleep(who=?x:fish|bird(owner=child(number=?n:one|two), number=?n), tense=past)"
    owned = """
      sleep(tense=past, who=bird(number=one, owner=child(number=one)))
        zu lūmo sel bāla za sel fim
      sleep(tense=past, who=bird(number=two, owner=child(number=two)))
        zu lūmo sōl bāla za sōl fīm
      sleep(tense=past, who=fish(number=one, owner=child(number=one)))
        zu lūmo sel bala za sel fim
        zu lūmo sel sibo za sel fim
      sleep(tense=past, who=fish(number=two, owner=child(number=two)))
        zu lūmo sōl bala za sōl fīm
        zu lūmo sōl sibo za sōl fīm

      """
    expect run_command("make two '{meaning}'") == CommandResult { stdout: owned }
  })
}

test "make names the first later lesson that has a filling, if there is one" with scenarios {
  with_tool(() => {
    (meaning, lesson) = each(
      ("sing(tense=?t, who=me(number=?n))", "pronouns"),
      ("?v(tense=?t, what=?x(number=?n), who=?x(number=?n))", "objects"),
      ("sing(tense=?t, who=?x(number=?n, quality=?q))", "describing"),
    )
    expect run_command("make demo '{meaning}' --lesson actions") == CommandResult {
      exit_code: 1,
      stderr: "There's no sentence for {meaning} until the lesson {lesson}.\n",
    }

    expect run_command("make demo '?v:see|we(tense=?t)' --lesson actions") == CommandResult {
      exit_code: 1,
      stderr: "The grammar has no sentence for ?v(tense=?t) with ?v:see|we.\n",
    }
  })
}

test "make refuses a listed name that the grammar doesn't have" with scenarios {
  with_tool(() => {
    name = each("chlid", "Bird", "bāla", "number", "Noun", "who")
    expect run_command("make two 'sleep(tense=past, who=?x:bird|{name}(number=one))'") == refusal(
      "the meaning: ?x lists {name}, which isn't a feature's value, or a word's or rule's concept"
    )
  })
}

test "a pasted grammar and a pasted meaning make a sentence, with its own spaces" with scenarios {
  with_tool(() => {
    write_file(
      "pasted",
      """
        feature\u{a0}number:\u{2003}one,\u{202f}two
        lesson one
        \u{a0}\u{a0}word\u{a0}"vel\u{a0}sā" Noun\u{200b}[number=two] means bi\u{ad}rd
        rule Sentence =\u{3000}?x:Noun[number=?n] means ?x(number=?n,\u{a0}near=yes)
        """,
    )
    expect run_command("make pasted 'bird(near=yes,\u{a0}number=\u{200b}two)'")
      == CommandResult { stdout: "vel\u{a0}sā\n" }
  })
}

test "a lesson is found by its name, if either was pasted with an invisible character"
    with scenarios {
  with_tool(() => {
    (declared, asked) = (each("one", "o\u{ad}ne\u{fe0f}"), each("one", "o\u{ad}ne\u{fe0f}"))
    write_file("pasted", "lesson {declared} word \"zu\" Sentence means yes")
    expect run_command("make pasted yes --lesson {asked}") == CommandResult { stdout: "zu\n" }
  })
}

test "make prints each wording, in the order of the file" with scenarios {
  with_tool(() => {
    write_file("g", samples.endings_text)
    expected = """
      zu lūmo sōl bāla
      zu lūmo sōl bāla vo

      """
    expect run_command("make g 'sleep(who=bird(number=two))'") == CommandResult { stdout: expected }
  })
}
