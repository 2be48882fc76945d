// Splits text into words, and decides when two words are the same. The teachers' words and the
// learners' replies both come through here.
import unicode

// `typed` is for showing, and `key` is for comparing.
pub data Word { typed: Text, key: Text }

// Some dialects spell words with apostrophes and hyphens. A raised dot or an overline may be meant
// as a long mark, so it mustn't be ignored either.
const word_punctuation = "'‘’‛′＇-‐‑·‾﹉﹊﹋﹌"

fn is_punctuation(c: Char) -> Bool { unicode.category(c).label.starts_with("P") }

fn is_separator(c: Char) -> Bool {
  c.is_space() or (is_punctuation(c) and not word_punctuation.chars.has(c))
}

// Pasted text can hold characters that nobody sees, such as a soft hyphen.
pub fn is_visible(c: Char) -> Bool { not unicode.is_default_ignorable(c) }

pub fn visible_part(text: Str) -> Text {
  unicode.split_where(text, c => not is_visible(c)).join("")
}

// A hyphen or an apostrophe on its own is just punctuation.
fn is_word(typed: Str) -> Bool {
  typed.chars.any(c => is_visible(c) and not is_punctuation(c))
}

// Evens out capitals, the curled apostrophes that phones put in, and the two ways that Unicode has
// to write a marked letter. It must never remove a mark, as the usual search foldings do.
fn key_of(typed: Str) -> Text {
  visible = visible_part(typed)
  unicode.nfc(unicode.lower_simple(unicode.nfd(visible))).replace("’", "'").replace("‘", "'")
}

pub fn split(text: Str) -> List<Word> {
  unicode.split_where(text, is_separator)
    .filter(is_word)
    .map(typed => Word { typed, key: key_of(typed) })
}

pub fn keys(text: Str) -> List<Text> { split(text).map(word => word.key) }
