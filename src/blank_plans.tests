import ./grammar_file
import ./notation { parse_template }
import ./testing/samples

fn names(extra: Str, text: Str, lesson: Size, given: [(Text, Text)], blank: Text) -> List<Text> {
  grammar = grammar_file.parse(samples.demo_text + extra)
  (network, top) = plan(grammar, parse_template(text), lesson, few_mixes)
  filling = Map.of_pairs(given)
  found = network.names_for(top, filling, blank)
  expect network.allows(top, filling) == not found.is_empty()
  found.sorted()
}

test "a blank can be a concept or a feature's value, from the lessons so far" {
  text = "?v(tense=?t, who=?x(number=?n))"
  expect names("", text, 1, [], "?t") == ["future", "past", "present"]
  expect names("", text, 1, [], "?x") == ["bird", "child", "fish"]
  expect names("", text, 4, [], "?x") == ["bird", "child", "fish", "me", "you"]
  expect names("", text, 4, [], "?v") == ["sing", "sleep"]
}

test "a list, or one blank's name, narrows the others" {
  expect names("", "sing(tense=past, who=?x:me|big(number=?n))", 4, [], "?n") == ["one"]
  expect names("", "sing(tense=past, who=?x(number=?n))", 4, [("?x", "me")], "?n") == ["one"]
  expect names("", "sing(tense=past, who=?x(number=?n))", 4, [("?x", "we")], "?n").is_empty()
}

test "a blank doesn't stand for a phrase with roles of its own" {
  expect names("", "sing(tense=past, who=?x)", 4, [], "?x").is_empty()
}

test "two blanks take the same name where a rule uses a meaning twice" {
  rule = `rule Sentence = "dil" ?who:NounPhrase means wash(who=?who, what=?who)`
  text = "wash(who=?x(number=two), what=?y(number=?n))"
  expect names(rule, text, 4, [("?x", "fish")], "?y") == ["fish"]
  expect names(rule, text, 4, [], "?n") == ["two"]
  expect names(rule, text, 4, [("?x", "fish"), ("?y", "bird")], "?n").is_empty()
}
