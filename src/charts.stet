// Finds every way that the rules fit a list of words, going by categories alone. Features and
// meanings are worked out from the chart afterward, so one chart gives both readings and clashes.
import ./grammars { Grammar, sentence }

// A phrase that covers the words from `start` up to `end`.
pub data Span { category: Text, start: Size, end: Size }

// The span of one of a rule's parts. `item` is that part's position among the rule's items.
pub data Piece { item: Size, span: Span }

// A rule's first few items, covering the words from `start` up to `end`. All the ways to go on from
// there share it, or a long rule would have a build for each way to divide its words among its
// parts.
pub data Opening { rule: Size, start: Size, end: Size, items_done: Size }

// One way to build a span or an opening. `rule` is a position in the grammar. There's a piece for
// each of its parts, apart from any that are in a shorter opening.
pub data Build { rule: Size, opening: Opening? = none, pieces: List<Piece> = [] }

pub type Chart {
  word_count: Size,
  builds: Map<Span, List<Build>> = Map(),
  opening_builds: Map<Opening, List<Build>> = Map(),
  ends: Map<(Size, Text), List<Size>> = Map(),  // by a span's start and category
  untried: List<Span> = [],  // Spans that haven't yet been tried as the first part of a rule.
}

// No phrase is empty, so working from the last word back means that all the phrases which could
// follow a rule's first item have already been found.
pub fn Chart.new(grammar: Grammar, keys: [Text]) -> Chart {
  var chart = Chart { word_count: keys.size }
  for start in reverse 0..keys.size {
    for rule in grammar.rules_starting_with_word(keys[start]) {
      chart.complete(grammar, keys, Progress {
        build: Build { rule },
        start,
        end: start,
        items_done: 0,
      })
    }

    while chart.untried.pop() is some(first) {
      for rule in grammar.rules_starting_with_category(first.category) {
        build = Build { rule, pieces: [Piece { item: 0, span: first }] }
        chart.complete(grammar, keys, Progress { build, start, end: first.end, items_done: 1 })
      }
    }
  }

  chart
}

// A rule whose first few items cover the words from `start` up to `end`.
type Progress { build: Build, start: Size, end: Size, items_done: Size }

fn Progress.past(self, end: Size) -> Progress {
  Progress { ..self, end, items_done: @items_done + 1 }
}

// Adds a build for each way that the rest of the rule fits.
fn Chart.complete(edit self, grammar: Grammar, keys: [Text], take progress: Progress) {
  rule = grammar.rules[progress.build.rule]
  at = progress.end
  item = rule.items.get(progress.items_done) else {
    span = Span { category: rule.category, start: progress.start, end: at }
    return @add(span, progress.build)
  }

  match item {
    :spelling(spelling) => if keys[at..].first_items(spelling.keys.size) == spelling.keys {
      @complete(grammar, keys, progress.past(at + spelling.keys.size))
    }
    :part(part) => {
      ends = copy (@ends.get((at, copy part.category)) else return)
      if not @share(edit progress) { return }
      for end in ends {
        var next = progress.past(end)
        span = Span { category: part.category, start: at, end }
        next.build.pieces.push(Piece { item: progress.items_done, span })
        @complete(grammar, keys, next)
      }
    }
  }
}

// Makes an opening of the items so far, if they have several parts. Returns false if that opening
// has already been completed.
fn Chart.share(edit self, edit progress: Progress) -> Bool {
  if progress.build.opening is none and progress.build.pieces.size < 2 { return true }
  rule = progress.build.rule
  opening = Opening {
    rule,
    start: progress.start,
    end: progress.end,
    items_done: progress.items_done,
  }

  edit builds = @opening_builds.get_or_insert(opening, [])
  builds.push(replace(edit progress.build, Build { rule, opening }))
  builds.size == 1
}

fn Chart.add(edit self, span: Span, take build: Build) {
  if not @builds.has(span) {
    @ends.get_or_insert((span.start, copy span.category), []).push(span.end)
    @untried.push(span)
  }

  @builds.get_or_insert(span, []).push(build)
}

// Returns none if the words don't make a sentence.
pub fn Chart.whole_sentence(self) -> Span? {
  span = Span { category: sentence, start: 0, end: @word_count }
  if @builds.has(span) { span } else { none }
}

pub fn Chart.builds_of(self, span: Span) -> [Build] {
  @builds.get(span) else panic("every span comes from the chart")
}

pub fn Chart.builds_of_opening(self, opening: Opening) -> [Build] {
  @opening_builds.get(opening) else panic("every opening comes from the chart")
}

type Walk { entered: Set<Span> = Set(), openings: Set<Opening> = Set(), spans: List<Span> = [] }

// Lists `top` and all the spans that it's built from, in groups that have the same words. A span's
// parts are in earlier groups, unless its rule adds no word.
pub fn Chart.spans_within(self, top: Span) -> List<List<Span>> {
  var walk = Walk {}
  @collect(top, edit walk)
  walk.spans.sort_by(span => span.end - span.start)
  walk.spans.group_by(span => (span.start, span.end)).values()
}

fn Chart.collect(self, span: Span, edit walk: Walk) {
  if not walk.entered.add(span) { return }
  @collect_parts(@builds_of(span), edit walk)
  walk.spans.push(span)
}

fn Chart.collect_parts(self, builds: [Build], edit walk: Walk) {
  for build in builds {
    if build.opening is some(opening) and walk.openings.add(opening) {
      @collect_parts(@builds_of_opening(opening), edit walk)
    }

    for piece in build.pieces { @collect(piece.span, edit walk) }
  }
}
