import tasks
import ./grammar_file
import ./meanings { Meaning }
import ./sentences
import ./testing/helpers { little_memory }

const base = """
  feature number: one, two, many
  feature case: plain, marked
  word "bala" Noun[number=one, case=plain] means fish
  rule Sentence = ?x:Noun means ?x

  """

fn made(rules: Str) -> List<Text> {
  sentences.for_meaning(grammar_file.parse(base + rules), Meaning("fish"), 0)
}

fn is_endless(rules: Str) -> Bool {
  _ = grammar_file.parse(base + rules) catch e { return e.message.contains("endless") }
  false
}

const counting = """
  rule Noun[number=many] = ?x:Noun[number=two] "vo" means ?x
  rule Noun[number=two] = ?x:Noun[number=one] "si" means ?x

  """

test "a chain of rules is accepted until it leads back to where it began" {
  expect made(counting) == ["bala", "bala si vo", "bala si"]
  expect is_endless(counting + "rule Noun[number=one] = ?x:Noun[number=many] means ?x")
}

test "a feature doesn't stop a rule that passes it on, or leaves it open" {
  expect is_endless(
    each(
      `rule Noun[number=?n] = ?x:Noun[number=?n:one] "vo" means ?x`,
      `rule Noun = ?x:Noun[number=one] "vo" means ?x`,
      `rule Noun[number=many] = ?x:Noun "vo" means ?x`,
      `rule Noun[number=two|many] = ?x:Noun[number=one|two] "vo" means ?x`,
    )
  )
}

test "filling a role twice doesn't count as stopping a rule" {
  expect is_endless("rule Sentence = ?s:Sentence means ?s(mood=plain)")
}

test "the features of a rule's other parts can stop it" {
  rules = """
    word "vo" Suffix[number=many, case=plain]
    word "si" Suffix[number=one, case=marked]
    rule Ending[number=?n, case=?c] = Suffix[number=?n, case=?c]
    rule Noun[number=?n, case=?c] = ?x:Noun[number=one, case=plain] Ending[number=?n, case=?c]
      means ?x

    """
  expect made(rules) == ["bala", "bala vo", "bala si"]
  expect is_endless(rules + `word "lo" Suffix[case=plain]`)
}

// A rule that changes one of 16 features, and passes the others on.
fn switch(own: Int, from: Str, to: Str) -> Text {
  others = List.filled_by(16, at => if at == own { Text("") } else { ", f{at}=?f{at}" }).join("")
  "rule Noun[f{own}={to}{others}] = ?x:Noun[f{own}={from}{others}] \"vo\" means ?x\n"
}

test "rules that each change a feature of their own are judged in little memory" {
  features = List.filled_by(16, at => "feature f{at}: off, on\n").join("")
  one_way = features + List.filled_by(16, at => switch(at, "off", "on")).join("")
  back = List.filled_by(16, at => switch(at, "on", "off")).join("")
  tasks.isolated(limits: little_memory, () => {
    expect grammar_file.parse(base + one_way) succeeds
    expect is_endless(one_way + switch(5, "on", "off")) and is_endless(one_way + back)
  })
}
