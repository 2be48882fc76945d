// Grammars that several modules' tests use.
import ./grammar_file
import ./grammars { Grammar }

pub const demo_text: Str = embed "../demo.grammar"

pub fn demo() -> Grammar { grammar_file.parse(demo_text) }
