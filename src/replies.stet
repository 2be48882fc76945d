// Decides what to say about a learner's reply. The grammar is only part of the language, so nothing
// here ever calls a reply wrong.
import ./clashes { Clash, Quote }
import ./grammars { Grammar }
import ./meanings { Meaning }
import ./readings
import ./words { Word }

pub type Verdict =
  | understood(List<Meaning>)
  | clashed(List<Clash>)
  | unrecognized(unknown_words: List<Text>)

pub fn interpret(grammar: Grammar, reply: Str) -> Verdict {
  // A reply that has readings is always understood, and as all of them.
  claim match result {
    :understood(all) => all == readings.of_text(grammar, reply) and not all.is_empty()
    :clashed(found) => readings.of_text(grammar, reply).is_empty() and not found.is_empty()
    :unrecognized(_) => readings.of_text(grammar, reply).is_empty()
  }

  all = readings.of_text(grammar, reply)
  if not all.is_empty() { return :understood(all) }
  found = clashes.fewest(grammar, words.keys(reply))
  if not found.is_empty() { return :clashed(found) }
  :unrecognized(unknown_words(grammar, reply))
}

fn unknown_words(grammar: Grammar, reply: Str) -> List<Text> {
  var seen = Set<Text>(), unknown = List<Text>()
  for word in words.split(reply) {
    if not grammar.has_word(word.key) and seen.add(word.key) { unknown.push(word.typed) }
  }

  unknown
}

const unrecognized_line =
  "Unrecognized: this grammar doesn't cover the reply, so it can't judge it."

const clashed_line = "Unrecognized as it stands. In the closest fit, these features clash:"

// Returns the lines to show.
pub fn describe(verdict: Verdict, reply: Str) -> List<Text> {
  // Each reading gets a line of its own, however many there are.
  claim if verdict is :understood(all) {
    result.size == all.size + 1 and every i in 0..all.size { result[i + 1] == reading_line(all[i]) }
  }

  // Any other reply is called unrecognized, and only its clashes or its unknown words follow.
  claim if verdict is :clashed(found) {
    result.size == found.size + 1 and result[0] == clashed_line
  }

  claim if verdict is :unrecognized(unknown) {
    result.size == (if unknown.is_empty() { 1 } else { 2 }) and result[0] == unrecognized_line
  }

  var lines = List<Text>()
  match verdict {
    :understood(all) => {
      lines.push(if all.size == 1 { "Understood as:" } else { "Understood in {all.size} ways:" })
      lines.append(all.map(meaning => reading_line(meaning)))
    }
    :clashed(found) => {
      typed = words.split(reply)
      lines.push(clashed_line)
      lines.append(found.map(clash => clash_line(clash, typed)))
    }
    :unrecognized(unknown) => {
      lines.push(unrecognized_line)
      if not unknown.is_empty() {
        lines.push("  Not in the grammar: {unknown.map(word => "\"{word}\"").join(", ")}")
      }
    }
  }

  lines
}

fn reading_line(meaning: Meaning) -> Text { "  {meaning}" }

fn clash_line(clash: Clash, typed: [Word]) -> Text {
  need = clash.need
  var sources = need.because_of.map(quote => quote_text(quote, typed))
  if need.line is some(line) { sources.push("the rule on line {line}") }
  needed = "{sources.join(" with ")} calls for {need.choice.values_text()}"
  found = "{quote_text(clash.found_in, typed)} is {clash.found.values_text()}"
  "  {clash.found.feature}: {needed}, but {found}"
}

fn quote_text(quote: Quote, typed: [Word]) -> Text {
  phrase = typed[quote.span.start..quote.span.end].map(word => copy word.typed).join(" ")
  match quote.lines {
    [] => "\"{phrase}\""
    [line] => "\"{phrase}\" (by the rule on line {line})"
    else => "\"{phrase}\" (by the rules on lines {quote.lines.map(line => "{line}").join(" and ")})"
  }
}

// Does all that `read` does with a sentence, short of printing. The program never calls this, since
// it lists every reading. It's here for its claim, which says that wherever the quick check in
// `make` passes, `read` comes to an end without a panic, and finds that meaning. Only running out
// of memory or stack can stop it.
pub fn reads_back(grammar: Grammar, text: Str, meaning: Meaning) -> Bool {
  claim same as readings.include except ["deep recursion", "deep values"]

  if not readings.include(grammar, text, meaning) { return false }
  if not readings.of_text(grammar, text).has(meaning) { return false }
  _ = describe(interpret(grammar, text), text)
  true
}
