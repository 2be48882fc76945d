// A short answer mustn't cost as much as listing everything that could have gone into it.
import tasks
import ./grammar_file
import ./notation { parse_meaning }
import ./replies
import ./samples
import ./sentences

const small = tasks.Limits { memory: 64 << 20 }

// This rule can group a list in any way, so a list of 14 has 742,900 readings.
const list_rule = `rule NounPhrase = ?x:NounPhrase "sa" ?y:NounPhrase means and(left=?x, right=?y)`

test "the sentence for a long list is made in little memory" {
  made = tasks.isolated(limits: small, () => {
    grammar = grammar_file.parse(samples.demo_text + list_rule)
    who = "and(left=me(number=one), right=".repeat(13) + "me(number=one)" + ")".repeat(13)
    sentences.for_meaning(grammar, parse_meaning("sing(tense=past, who={who})"), 4)
  })

  expect made == ["zu dāsi vi" + " sa vi".repeat(13)]
}

test "a clash beside a long list is found in little memory" {
  reply = "zu fēlu vi" + " sa vi".repeat(13)
  lines = tasks.isolated(limits: small, () => {
    grammar = grammar_file.parse(samples.demo_text + list_rule)
    replies.describe(replies.interpret(grammar, reply), reply)
  })

  expect lines[1..] == [`  object: the rule on line 29 calls for no, but "fēlu" is yes`]
}
