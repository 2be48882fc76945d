// Characters that come with pasted text.
import unicode

fn characters_where(is_wanted: fn(Char) -> Bool) -> List<Text> {
  var found = List<Text>()
  for code in 0..0x110000 {
    if Char.of(u32(code)) is some(c) and is_wanted(c) { found.push("{c}") }
  }

  found
}

// All of Unicode's spaces, apart from its line breaks.
pub fn spaces() -> List<Text> {
  characters_where(c => c == '\t' or unicode.category(c).label == "Zs")
}

pub fn invisibles() -> List<Text> { characters_where(c => unicode.is_default_ignorable(c)) }

// Puts `extra` before and after each character.
pub fn interleaved(text: Str, extra: Str) -> Text {
  extra + text.char_list().map(c => "{c}{extra}").join("")
}
