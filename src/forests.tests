import ./testing/helpers { parse_meaning, pattern }

test "variables with one source take their values from the same meaning" {
  var forest = Forest()
  pairs = forest.add(["pair(a=x, b=y)", "pair(a=y, b=z)"].map(text => Way {
    pattern: pattern(text),
    sources: [],
  }))

  source = Source { node: pairs, pattern: pattern("pair(a=?a, b=?b)") }
  top = forest.add([Way { pattern: pattern("?a(of=?b)"), sources: [source] }])
  expect forest.meanings_of([top]).map(meaning => "{meaning}") == ["x(of=y)", "y(of=z)"]
  expect forest.has_meaning([top], parse_meaning("y(of=z)"))
  expect not forest.has_meaning([top], parse_meaning("x(of=z)"))
}
