import ./notation { parse_template }

test "a repeated blank takes one name, and has just the roles that are written after it" {
  template = parse_template("?v(who=?x(number=two), what=?x)")
  expect template.blanks == ["?v", "?x"] and template.complete_meaning() is none
  expect "{filled(template.pattern, Map.of_pairs([("?v", "see"), ("?x", "bird")]))}"
    == "see(what=bird, who=bird(number=two))"
}

test "all of a blank's lists apply" {
  template = parse_template("?v(who = ?x : bird | child (number=two), what=?x:child|fish)")
  expect ["bird", "child", "fish"].filter(name => template.allows("?x", name)) == ["child"]
  expect template.allows("?v", "fish")
  expect "{template}" == "?v(what=?x, who=?x(number=two)) with ?x:bird|child and ?x:child|fish"
}

test "a template without blanks is shown as its meaning is" {
  template = parse_template("see(who=me, tense=past)")
  expect template.complete_meaning() is some(meaning) and "{meaning}" == "{template}"
}

test "a list needs a blank and some names" {
  expect parse_template(each("?x:", "?x:a|", "?x:?y", "a:b", "a|b", "?x:a:b", "?")) fails _
}
