// Grammars and meanings that several modules' tests use.
import ../grammar_file
import ../grammars { Grammar }

pub const demo_text: Str = embed "../../demo.grammar"

pub fn demo() -> Grammar { grammar_file.parse(demo_text) }

// A list of 20 birds has over three billion wordings here. An exercise added to it is on line 13.
pub const lists_text = """
  feature object: yes, no
  lesson one
  word "ba" Noun means bird
  word "bi" Noun means bird
  word "bu" Noun means bird
  word "fēlu" Verb[object=yes] means see
  rule Things = ?a:Noun "sa" ?b:Noun means and(first=?a, second=?b)
  rule Things = ?a:Things "sa" ?b:Noun means and(first=?a, second=?b)
  rule Sentence = ?who:Things ?v:Verb[object=no] means ?v(who=?who)
  rule Sentence = "zu" ?all:Things means here(who=?all)
  lesson two
  word "fo" Noun means fish

  """

// The meaning of a list of 19 birds and one more thing.
pub fn birds_and(last: Str) -> Text {
  "and(first=".repeat(19) + "bird" + ", second=bird)".repeat(18) + ", second={last})"
}

// "Someone sees something", which has 54 million fillings in `large_text`.
pub const someone_sees = "?v(tense=?t, who=?x(number=?n), what=?y(number=?m))"

// Has 200 nouns and 50 verbs. The odd nouns are in one class, and the even ones in the other.
pub fn large_text() -> Text {
  nouns = List.filled_by(200, at => "word \"bo{at}\" Noun[class=c{at % 2}] means n{at}\n")
  verbs = List.filled_by(50, at => "word \"fe{at}\" Verb means v{at}\n")
  """
    feature tense: past, present, future
    feature number: one, two, many
    feature class: c0, c1, c2
    lesson one
    word "zu" Tense[tense=past] word "vel" Tense[tense=present] word "bo" Tense[tense=future]
    word "sel" Article[number=one] word "sil" Article[number=two] word "sōl" Article[number=many]
    rule Phrase[class=?c] = Article[number=?n] ?x:Noun[class=?c] means ?x(number=?n)
    rule Sentence = Tense[tense=?t] ?v:Verb ?a:Phrase ?b:Phrase means ?v(tense=?t, who=?a, what=?b)

    """
    + nouns.join("")
    + verbs.join("")
}

// Puts `first` at the end of the first lesson, on line 12, and `second` at the end of the other.
pub fn two_lessons(first: Str = "", second: Str = "") -> Text {
  """
    feature tense: past, present
    feature number: one, two, many
    lesson one
    word "zu" Tense[tense=past]
    word "lūmo" Verb means sleep
    word "sel" Article[number=one]
    word "sōl" Article[number=two|many]
    word "bāla" Noun means bird
    word "fim" Noun[number=one] means child
    rule Phrase = Article[number=?n] ?x:Noun[number=?n] means ?x(number=?n)
    rule Sentence = Tense[tense=?t] ?v:Verb ?who:Phrase means ?v(tense=?t, who=?who)
    {first}
    lesson two
    word "vel" Tense[tense=present]
    word "fīm" Noun[number=two|many] means child
    word "bala" Noun means fish
    word "sibo" Noun means fish
    rule Phrase = ?x:Phrase "za" ?o:Phrase means ?x(owner=?o)
    {second}
    """
}

// The second lesson adds an ending for two or many, which only features stop from repeating.
pub const endings_text = """
  feature number: one, two, many
  feature object: yes, no
  lesson one
  word "sel" Article[number=one]
  word "sōl" Article[number=two|many]
  word "bāla" Noun[number=one|two] means bird
  word "fim" Noun[number=one] means child
  word "lūmo" Verb[object=no] means sleep
  word "fēlu" Verb[object=yes] means see
  rule Phrase = Article[number=?n] ?x:Noun[number=?n] means ?x(number=?n)
  rule Sentence = "zu" ?v:Verb[object=no] ?w:Phrase means ?v(who=?w)
  lesson two
  word "vo" Ending[number=two|many]
  rule Noun[number=?n] = ?x:Noun[number=one] Ending[number=?n] means ?x
  rule Sentence = "zu" ?v:Verb[object=yes] ?w:Phrase "di" ?o:Phrase means ?v(who=?w, what=?o)

  """

// A feature whose values are the numbers up to `count`, and a category with a word for each.
pub fn numbered_words(name: Str, count: Size) -> Text {
  values = List.filled_by(count, index => "{index + 1}")
  "feature {name}: {values.join(", ")}\n"
    + values.map(value => "word \"z{name}{value}\" {name}[{name}={value}]\n").join("")
}
