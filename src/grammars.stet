// The teachers' words and rules.
import ./rules { Rule }

// The category of whole sentences.
pub const sentence = "Sentence"

// Something that the teachers have to mend in their file.
pub data Mistake { line: Int, message: Text }

pub type Grammar { pub readonly rules: List<Rule> }

pub fn Grammar.new(take rules: List<Rule>) -> Grammar { Grammar { rules } }
