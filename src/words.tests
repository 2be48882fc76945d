import unicode
import ./testing/characters

test "capitals, spacing and punctuation don't matter" {
  expect keys("  Zu LŪMO,\u{a0}“sel”\tbāla?! ") == ["zu", "lūmo", "sel", "bāla"]
  expect keys(" … ").is_empty()
}

test "each punctuation mark ends a word" {
  for mark in `.,;:!?"“”()…`.chars { expect keys("zu{mark}lo") == ["zu", "lo"] }
}

// These can be written for a glottal stop, a hyphen or a long mark.
const spelling_marks = "'‘’‛′＇-‐‑·‾﹉﹊﹋﹌"

test "all of Unicode's punctuation is ignored, unless it could be part of a word's spelling" {
  var mark_count = 0
  for code in 0..0x20000 {
    mark = Char.of(u32(code)) else continue
    if not unicode.category(mark).label.starts_with("P") { continue }
    expect keys("zu {mark} lo") == ["zu", "lo"]
    if spelling_marks.contains("{mark}") {
      expect keys("lo{mark}") is [key] and key != "lo"
    } else {
      expect keys("{mark}zu{mark}lo{mark}") == ["zu", "lo"]
    }

    mark_count += 1
  }

  expect mark_count > 800
}

test "apostrophes and hyphens are part of a word" {
  expect keys("v’ale v'ale vale sel-sel") == ["v'ale", "v'ale", "vale", "sel-sel"]
  expect keys("‘ale") == ["'ale"]
}

test "no invisible character changes the words, wherever it is" {
  invisibles = characters.invisibles()
  expect invisibles.size > 4000
  for invisible in invisibles {
    expect keys(characters.interleaved("zu - ba\u{304}la.", invisible)) == ["zu", "bāla"]
  }
}

test "a word is shown as it was typed" {
  expect split("BA\u{304}la!") == [Word { typed: "BA\u{304}la", key: "bāla" }]
}

test "a long vowel is the same however it's encoded, and isn't any other spelling" {
  (short, long, capital) =
    each(("a", "ā", "Ā"), ("e", "ē", "Ē"), ("i", "ī", "Ī"), ("o", "ō", "Ō"), ("u", "ū", "Ū"))
  for same in [long, capital, "{short}\u{304}"] { expect keys("b{same}l") == ["b{long}l"] }
  for other in [short, "{short}{short}", "{short}\u{308}", "{short}\u{302}", "{short}¯"] {
    expect keys("b{other}l") != keys("b{long}l")
  }
}

fn long_marks(text: Str) -> Int { unicode.nfd(text).count("\u{304}") }

test "no letter gains or loses a long mark" {
  for code in 0..0x2200 {
    letter = Char.of(u32(code)) else continue
    for text in ["{letter}", "{letter}\u{304}"] {
      expect long_marks(keys(text).join(" ")) == long_marks(text)
    }
  }
}

test "adding a long mark anywhere changes the words" (before: Text, after: Text) {
  expect keys("{before}\u{304}{after}") != keys("{before}{after}")
}
