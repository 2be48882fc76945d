import ./testing/helpers { parse_meaning, pattern }

fn bindings(pairs: [(Str, Str)]) -> Bindings {
  var all = Map<Text, Meaning>()
  for (name, text) in pairs { all[name] = parse_meaning(text) }
  all
}

test "roles are added to a variable's meaning, and taken off again" {
  noun = pattern("?noun(number=?n)")
  parts = bindings([("?noun", "bird(quality=big)"), ("?n", "two")])
  whole = parse_meaning("bird(number=two, quality=big)")
  expect noun.fill(parts) == whole
  expect noun.take_apart(whole) == parts
}

test "a role can't be filled twice" {
  expect pattern("?noun(number=one)").fill(bindings([("?noun", "bird(number=two)")])) is none
}

test "a meaning only fits if nothing is missing, left over or different" {
  wash = pattern("wash(who=?x, what=?x)")
  expect wash.take_apart(parse_meaning("wash(who=me, what=me)")) == bindings([("?x", "me")])
  other = each(
    "wash(who=me)",
    "wash(who=me, what=you)",
    "wash(who=me, what=me, at=sea)",
    "see(who=me, what=me)",
  )
  expect wash.take_apart(parse_meaning(other)) is none
}

test "taking apart undoes filling" {
  shape = pattern(each("?x(a=?y)", "k(a=?x, b=?y)", "?x(b=?y(a=?x))", "?y(a=k(b=?x), b=k)"))
  samples = ["k", "m", "k(a=m)", "m(b=k)", "k(a=k, b=m(a=k))"]
  parts = bindings([("?x", samples[each(0..5)]), ("?y", samples[each(0..5)])])
  if shape.fill(parts) is some(whole) { expect shape.take_apart(whole) == parts }
}
