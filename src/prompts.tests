import ./glosses { Gloss }
import ./notation { parse_template }

fn asked(text: Str, template: Str) -> Text {
  var glossary = Glossary()
  glossary.add(Gloss {
    line: 1,
    text: ` two {v} tūī`,
    template: parse_template("bird(number=two)"),
  })

  filling: Filling = Map.of_pairs([("?v", "see"), ("?ā", "bird")])
  Prompt(text, parse_template(template)).filled(filling, glossary)
}

test "a blank in braces becomes its name, however often it's there" {
  expect asked(`{ā}{v}: the {ā}.`, "?v(who=?ā(number=one))") == "birdsee: the bird."
  expect asked("Say it.", "?v") == "Say it."
}

test "a name in braces is evened out as the blank's own was, but keeps its long mark" {
  expect asked("\{\u{ad}a\u{304}}", "?ā") == "bird"
  expect asked(`{a}`, "?ā") fails StrayBrace {}
}

test "a brace has to enclose a blank, unless there are none" {
  text = each(`{who}`, `{}`, `{v`, `v}`, `{v}}`, `{{v}}`, `}v{`, `{?v}`, `{ v }`, `{V}`, `{v}{`)
  expect asked(text, "?v(who=me)") fails StrayBrace {}
  expect asked(text, "see(who=me)") == text
}

test "a gloss is for the place where its blank is first written, and is used as it was written" {
  expect asked(`{ā}!`, "?v(who=?ā(number=two), what=?ā(number=one))") == ` two {v} tūī!`
  expect asked(`{ā}!`, "?v(who=me(owner=?ā(number=one)), what=?ā(number=two))") == "bird!"
}
