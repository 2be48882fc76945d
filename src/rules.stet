// One rule of a grammar. A word is a rule too, whose only item is its spelling.
import ./features { Choice }
import ./patterns { Pattern }

// Quoted text, which may be several words. It's printed as `text`, and matched by `keys`.
pub data Spelling { text: Text, keys: List<Text> } where not keys.is_empty()

// A smaller phrase inside a rule. `variable` names its meaning, if it has one.
pub data Part { category: Text, slots: List<Size>, variable: Text? }

pub type Item = spelling(Spelling) | part(Part)

// Each feature that a rule mentions is a slot, and `slots` has the values that each one starts
// with. Parts that use the same variable, as in `[number=?n]`, share a slot and so have to agree.
pub data Rule {
  line: Int,
  category: Text,
  items: List<Item>,
  meaning: Pattern?,
  slots: List<Choice>,
  phrase_slots: List<Size>,  // These become the features of the whole phrase.
  slots_by_variable: Map<Text, Size>,
} where not items.is_empty()

pub fn Rule.parts(self) -> List<Part> {
  @items.filter_map(item => if item is :part(part) { copy part } else { none })
}
