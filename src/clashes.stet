// Explains a reply that has the shape of a sentence, but whose features don't agree. It goes
// through the chart as reading does, but notes each disagreement and carries on.
import ./charts { Build, Chart, Opening, Piece, Span }
import ./entries
import ./features { Choice, Features, choice_of, common_values }
import ./grammars { Grammar }
import ./rules { Agreement, Rule, forgetting }

// A phrase on one side of a clash. A rule with just one part adds no word, so the quoted words
// don't show it. `lines` has each such rule that left them with fewer values, innermost first.
pub data Quote { span: Span, lines: List<Int> }

// What a rule needs of one feature. Its values are those that the earlier phrases in `because_of`
// and the rule on `line` all allow. There's no line if the first of those phrases allows nothing
// that the rule doesn't.
pub data Need { choice: Choice, line: Int?, because_of: List<Quote> = [] }

pub type Clash { pub readonly need: Need, pub readonly found: Choice, pub readonly found_in: Quote }
  // Both sides are about the same feature, and no value would suit them both.
  claim @found.feature == @need.choice.feature
  claim every value in @need.choice.values { not @found.values.has(value) }

// One way to build a span. `lines_by_feature` has the lines to give if the span is quoted.
type Fit { clashes: List<Clash> = [], lines_by_feature: Map<Text, List<Int>> = Map() }

// For each set of features that a span can have, a fit with the fewest clashes.
type Fits = Map<Features, Fit>

// A rule partway through its parts, with a need for each of its slots.
type Trial { needs: List<Need>, fit: Fit = Fit {} }

type Fitter {
  grammar: read Grammar,
  chart: read Chart,
  fits_by_span: Map<Span, Fits> = Map(),
  trials_by_opening: Map<Opening, List<Trial>> = Map(),
}

// Returns the clashes in the sentence that fits the words with the fewest. It's empty if no
// sentence has their shape, or if one fits without any.
pub fn fewest(grammar: Grammar, keys: [Text]) -> List<Clash> {
  chart = Chart(grammar, keys)
  top = chart.whole_sentence() else return []
  var fitter = Fitter { grammar, chart }
  for spans in chart.spans_within(top) { fitter.add_spans(spans) }

  options = fitter.fits_of(top).map((_, fit) => copy fit.clashes)
  options.min_by(clashes => clashes.size) else panic("every span fits somehow")
}

fn Fitter.fits_of(self, span: Span) -> read Fits {
  @fits_by_span.get(span) else panic("a span comes after its parts")
}

// Of the candidates that leave the same values, only the first with the fewest clashes is worth
// going on with. Returns true if that's this one, so far.
fn keep_closest<T>(
  edit closest: Map<Features, T>,
  take values: Features,
  take candidate: T,
  clash_count: fn(T) -> Size,
) -> Bool {
  if closest.get(values) is some(kept) and clash_count(kept) <= clash_count(candidate) {
    return false
  }

  _ = closest.put(values, candidate)
  true
}

// The spans have the same words, so rules that add no word may build each from the others.
fn Fitter.add_spans(edit self, spans: [Span]) {
  grammar = @grammar
  chart = @chart
  for span in spans { @fits_by_span[span] = Map() }
  for span in spans { _ = @improve(span, chart.builds_of(span)) }
  var has_improved = true
  while has_improved {
    has_improved = false
    for span in spans {
      wordless = chart.builds_of(span).filter(build => grammar.rules[build.rule].adds_no_word())
      if @improve(span, wordless) { has_improved = true }
    }
  }
}

// Returns true if the builds give the span new features, or fewer clashes for some that it had.
fn Fitter.improve(edit self, span: Span, builds: [Build]) -> Bool {
  grammar = @grammar

  // A span's builds all have its words and its category.
  own_entries = builds.map(build => build.rule).filter(index => grammar.rules[index].is_entry())
  joined = entries.joined_features(grammar, own_entries)
  var has_improved = false
  for build in builds {
    rule = grammar.rules[build.rule]
    for trial in take @trials_at(rule, build) {
      features = joined.get(build.rule) else rule.phrase_features(trial.agreement())
      edit best = @fits_by_span.get(span) else panic("the span has been added")
      if keep_closest(edit best, features, trial.fit, fit => fit.clashes.size) {
        has_improved = true
      }
    }
  }

  has_improved
}

fn Fitter.trials_at(edit self, rule: Rule, build: Build) -> List<Trial> {
  var trials: List<Trial> = match build.opening {
    some(opening) => @trials_within(rule, opening)
    none => [Trial { needs: rule.slots.map(choice => Need { choice, line: rule.line }) }]
  }

  for piece in build.pieces {
    trials = best_continuations(trials, rule, piece, @fits_of(piece.span))
  }

  trials
}

// Finished slots are only forgotten here, to compare trials, and those that are kept stay in their
// order. Forgetting them after each part, as reading does, would reorder the trials, and so change
// which of several equally close fits is shown.
fn Fitter.trials_within(edit self, rule: Rule, opening: Opening) -> List<Trial> {
  if @trials_by_opening.get(opening) is some(known) { return known }
  chart = @chart
  all = chart.builds_of_opening(opening).flat_map(build => @trials_at(rule, build))
  finished = rule.slots_finished_before(opening.items_done, rule.phrase_slots)
  var best = Map<Agreement, Size>()
  for at, trial in all {
    agreement = forgetting(trial.agreement(), finished)
    _ = keep_closest(edit best, agreement, at, position => all[position].fit.clashes.size)
  }

  trials = best.values().sorted().map(at => copy all[at])
  @trials_by_opening[opening] = trials
  trials
}

// Of the trials that leave the slots alike, only one with the fewest clashes is worth going on
// with.
fn best_continuations(trials: [Trial], rule: Rule, piece: Piece, fits: Fits) -> List<Trial> {
  var best = Map<Agreement, Trial>()
  for trial in trials {
    for features, inner in fits {
      var next = copy trial
      next.fit.clashes.extend(inner.clashes)
      for slot in rule.part_at(piece.item).slots {
        edit need = next.needs[slot]
        quote = Quote { span: piece.span, lines: inner.lines_for(need.choice.feature) }
        if need.meet(quote, features) is some(clash) { next.fit.clashes.push(clash) }
      }

      if rule.items.size == 1 {
        for slot in rule.phrase_slots {
          left = next.needs[slot].choice
          next.fit.lines_by_feature[left.feature] = lines_behind(rule, slot, left, features, inner)
        }
      }

      _ = keep_closest(edit best, next.agreement(), next, kept => kept.fit.clashes.size)
    }
  }

  best.values()
}

fn Fit.lines_for(self, feature: Str) -> List<Int> { @lines_by_feature.get(feature) else [] }

// The rules that account for the values `left` in a slot of a rule with one part.
fn lines_behind(
  rule: Rule,
  slot: Size,
  left: Choice,
  part_features: [Choice],
  part: Fit,
) -> List<Int> {
  inner_lines = part.lines_for(left.feature)
  keeps_all = choice_of(part_features, left.feature) is some(had)
    and had.values.all(value => left.values.has(value))
  if keeps_all and inner_lines.is_empty() { return [] }
  if left == rule.slots[slot] { return [rule.line] }  // This rule accounts for them by itself.
  if keeps_all { inner_lines } else { inner_lines + [rule.line] }
}

fn Trial.agreement(self) -> Agreement { @needs.map(need => copy need.choice) }

// Narrows the need to what a phrase allows. After a clash it stays as it was.
fn Need.meet(edit self, quote: Quote, features: [Choice]) -> Clash? {
  found = try choice_of(features, @choice.feature)
  common = common_values(@choice.values, found.values)
    else return Clash { need: self, found, found_in: quote }
  if common.size < @choice.values.size {
    if @because_of.is_empty() and common.size == found.values.size { @line = none }
    @because_of.push(quote)
  }

  @choice.values = common
  none
}
