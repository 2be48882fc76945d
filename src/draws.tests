import tasks
import ./grammar_file
import ./notation { parse_template }
import ./testing/helpers { filled_texts, little_memory }
import ./testing/samples
import ./testing/trials { for_each_trial }

fn drawn(all: Fillings, count: Int, seed: Int) -> List<Filling> {
  Draw { count: Nat.from_u64(u64(count)), seed: Nat.from_u64(u64(seed)) }.from(all, 1, 0)
}

test "a draw keeps that many different fillings in their order, or all if there are fewer" {
  set_time_limit(120s)
  var seed = 0
  for_each_trial(trial => {
    template = parse_template(trial.text)
    all = Fillings(trial.grammar, template, trial.lesson)
    for count in [1, 2, 5, 100] {
      seed += 1
      kept = filled_texts(template, drawn(all, count, seed))
      expect kept.size == min(count, trial.expected.size)
      expect kept == trial.expected.filter(text => kept.has(text))
    }
  })
}

test "any question can be drawn" {
  template = parse_template("?v(tense=?t, who=?x(number=?n))")
  all = Fillings(samples.demo(), template, 2)
  var seen = Set<Text>()
  for seed in 0..1000 { seen.extend(filled_texts(template, drawn(all, 1, seed))) }
  expect seen.size == 78 and seen == Set.of(filled_texts(template, all.all()))
}

test "ten of 54 million are drawn in little memory, and every blank varies" {
  grammar = grammar_file.parse(samples.large_text())
  template = parse_template(samples.someone_sees)
  seed = each(0..20)
  kept =
    tasks.isolated(limits: little_memory, () => drawn(Fillings(grammar, template, 1), 10, seed))
  expect template.blanks.map(blank => Set.of(kept.map(filling => copy filling.get(blank))).size)
    == [10, 3, 10, 3, 10, 3]
}
