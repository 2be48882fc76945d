// Splits text into words, and decides when two words are the same. The teachers' words and the
// learners' replies both come through here.
import unicode

// `typed` is for showing, and `key` is for comparing.
pub data Word { typed: Text, key: Text }

// Apostrophes and hyphens aren't listed, because some dialects spell words with them.
fn is_separator(c: Char) -> Bool {
  c.is_space() or c is '.' | ',' | ';' | ':' | '!' | '?' | '"' | '“' | '”' | '(' | ')' | '…'
}

// Evens out capitals, the curled apostrophes that phones put in, and the two ways that Unicode has
// to write a marked letter. It must never remove a mark, as the usual search foldings do.
fn key_of(typed: Str) -> Text {
  unicode.nfc(unicode.lower_simple(unicode.nfd(typed))).replace("’", "'").replace("‘", "'")
}

pub fn split(text: Str) -> List<Word> {
  unicode.split_where(text, is_separator)
    .filter(typed => not typed.is_empty())
    .map(typed => Word { typed, key: key_of(typed) })
}

pub fn keys(text: Str) -> List<Text> { split(text).map(word => word.key) }
