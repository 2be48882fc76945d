import ./grammar_file
import ./notation { parse_template }
import ./readings
import ./testing/helpers { filled_texts }
import ./testing/samples
import ./testing/trials { for_each_trial }

fn listed(grammar: Grammar, text: Str, lesson: Size) -> List<Text> {
  template = parse_template(text)
  fillings = Fillings(grammar, template, lesson)
  expect fillings.is_empty() == fillings.all().is_empty()

  // These grammars are too small to have many mixes, so this plans them as if they had.
  expect Fillings(grammar, template, lesson, max_mixes: 0).all() == fillings.all()
  filled_texts(template, fillings.all())
}

test "a repeated blank takes one name, which all of its lists allow" {
  text = "see(tense=past, who=?x:me|you|bird(number=one), what=?x:fish|me|you(number=two))"
  expect listed(samples.demo(), text, 3)
    == ["see(tense=past, what=you(number=two), who=you(number=one))"]
  expect listed(samples.demo(), text, 2).is_empty()
}

test "fillings are in the order of readings, whatever the order of the blanks" {
  names = ["ā", "z", "a-b", "a", "a'", "B"].map(name => "word \"zu\" N means {name}\n").join("")
  grammar = grammar_file.parse(names + "rule Sentence = ?a:N ?b:N means s(p=?a, q=?b)")
  expect listed(grammar, "s(q=?x, p=?y)", 0)
    == readings.of_text(grammar, "zu zu").map(meaning => "{meaning}")
}

test "the fillings are those found by trying every name in every blank" {
  set_time_limit(120s)
  var sizes = List<Size>()
  for_each_trial(trial => {
    expect listed(trial.grammar, trial.text, trial.lesson) == trial.expected
    sizes.push(trial.expected.size)
  })

  expect sizes.count(size => size == 0) > 500 and sizes.count(size => size > 1) > 500
}
