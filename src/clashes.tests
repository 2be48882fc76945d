import ./grammar_file
import ./testing/samples
import ./words

// Describes each clash as its feature, the words that set the need, and the words that broke it.
fn outline(grammar: Grammar, text: Str) -> List<Text> {
  keys = words.keys(text)
  fewest(grammar, keys).map(clash => {
    earlier = clash.need.because_of.map(quote => keys[quote.span.start..quote.span.end].join(" "))
    later = keys[clash.found_in.span.start..clash.found_in.span.end].join(" ")
    "{clash.found.feature}: {earlier.join("+")}/{later}"
  })
}

test "each clash is found, between words or with a rule" {
  demo = samples.demo()
  expect outline(demo, "zu dāsi sel fīm") == ["number: sel/fīm"]
  expect outline(demo, "zu fēlu vi") == ["object: /fēlu"]
  expect outline(demo, "zu fēlu sōl fim dōl di sel fīm")
    == ["number: sōl/fim dōl", "number: sel/fīm"]
}

test "nothing clashes in a good sentence, or in words that have no sentence's shape" {
  text = each("zu dāsi sōl fīm", "zu dāsi sel fim dōl sis", "sel fīm", "")
  expect outline(samples.demo(), text).is_empty()
}

const three_agree = """
  feature n: a, b, c
  word "ab" W[n=a|b]
  word "bc" W[n=b|c]
  word "ac" W[n=a|c]
  word "a" W[n=a]
  word "c" W[n=c]
  word "either" W[n=a]
  word "either" W[n=c]
  rule Sentence = W[n=?n] W[n=?n] W[n=?n] means ?n
  """

test "a clash can take three words" {
  expect outline(grammar_file.parse(three_agree), "ab bc ac") == ["n: ab+bc/ac"]
}

test "a word with two entries is taken in the way that clashes least" {
  grammar = grammar_file.parse(three_agree)
  expect outline(grammar, "either c c").is_empty()
  expect outline(grammar, "c either a") == ["n: c/a"]
}
