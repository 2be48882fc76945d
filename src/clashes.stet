// Explains a reply that has the shape of a sentence, but whose features don't agree. It goes
// through the chart as reading does, but notes each disagreement and carries on.
import ./charts { Build, Chart, Span }
import ./features { Choice, Features, choice_of, common_values }
import ./grammars { Grammar }
import ./rules { Agreement }

// What a rule needs of one feature. Its values are those that the earlier phrases in `because_of`
// and the rule on `line` all allow. There's no line if the first of those phrases allows nothing
// that the rule doesn't.
pub data Need { choice: Choice, line: Int?, because_of: List<Span> = [] }

pub type Clash { pub readonly need: Need, pub readonly found: Choice, pub readonly found_in: Span }
  // Both sides are about the same feature, and no value would suit them both.
  claim @found.feature == @need.choice.feature
  claim every value in @need.choice.values { not @found.values.has(value) }

// The fewest clashes with which a span can have each set of features.
type Fits = Map<Features, List<Clash>>

// A rule partway through its parts, with a need for each of its slots.
type Trial { needs: List<Need>, clashes: List<Clash> = [] }

// Returns the clashes in the sentence that fits the words with the fewest. It's empty if no
// sentence has their shape, or if one fits without any.
pub fn fewest(grammar: Grammar, keys: [Text]) -> List<Clash> {
  chart = Chart(grammar, keys)
  top = chart.whole_sentence() else return []
  var fits = Map<Span, Fits>()
  for span in chart.spans_within(top) { fits[span] = fits_at(grammar, chart.builds_of(span), fits) }

  options = fits_of(fits, top).values()
  options.min_by(clashes => clashes.size) else panic("every span fits somehow")
}

fn fits_of(fits: Map<Span, Fits>, span: Span) -> read Fits {
  fits.get(span) else panic("a span comes after its parts")
}

fn fits_at(grammar: Grammar, builds: [Build], smaller: Map<Span, Fits>) -> Fits {
  var best = Map<Features, List<Clash>>()
  for build in builds {
    rule = grammar.rules[build.rule]
    needs = rule.slots.map(choice => Need { choice, line: rule.line })
    var trials: List<Trial> = [Trial { needs }]
    for index, part in rule.parts() {
      span = build.parts[index]
      trials = best_continuations(trials, part.slots, span, fits_of(smaller, span))
    }

    for trial in trials {
      edit kept = best.get_or_insert(rule.phrase_features(trial.agreement()), trial.clashes)
      if trial.clashes.size < kept.size { kept = trial.clashes }
    }
  }

  best
}

// Of the trials that leave the slots alike, only one with the fewest clashes is worth going on
// with.
fn best_continuations(trials: [Trial], slots: [Size], span: Span, fits: Fits) -> List<Trial> {
  var best = Map<Agreement, Trial>()
  for trial in trials {
    for features, inner_clashes in fits {
      var next = copy trial
      next.clashes.extend(inner_clashes)
      for slot in slots {
        if next.needs[slot].meet(span, features) is some(clash) { next.clashes.push(clash) }
      }

      edit kept = best.get_or_insert(next.agreement(), next)
      if next.clashes.size < kept.clashes.size { kept = next }
    }
  }

  best.values()
}

fn Trial.agreement(self) -> Agreement { @needs.map(need => copy need.choice) }

// Narrows the need to what a phrase allows. After a clash it stays as it was.
fn Need.meet(edit self, span: Span, features: [Choice]) -> Clash? {
  found = try choice_of(features, @choice.feature)
  common = common_values(@choice.values, found.values)
    else return Clash { need: self, found, found_in: span }
  if common.size < @choice.values.size {
    if @because_of.is_empty() and common.size == found.values.size { @line = none }
    @because_of.push(span)
  }

  @choice.values = common
  none
}
