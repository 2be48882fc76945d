// One rule of a grammar. A word is a rule too, whose only item is its spelling.
import ./features { Choice, Features }
import ./patterns { Pattern }

// Quoted text, which may be several words. It's printed as `text`, and matched by `keys`.
pub data Spelling { text: Text, keys: List<Text> } where not keys.is_empty()

// A smaller phrase inside a rule. `variable` names its meaning, if it has one.
pub data Part { category: Text, slots: List<Size>, variable: Text? }

pub type Item = spelling(Spelling) | part(Part)

// Each feature that a rule mentions is a slot, and `slots` has the values that each one starts
// with. Parts that use the same variable, as in `[number=?n]`, share a slot and so have to agree.
pub data Rule {
  line: Int,
  lesson: Size,  // Lessons count from 1. A rule that comes before them all has 0.
  category: Text,
  items: List<Item>,
  meaning: Pattern?,
  slots: List<Choice>,
  phrase_slots: List<Size>,  // These become the features of the whole phrase.
  slots_by_variable: Map<Text, Size>,
} where not items.is_empty()

pub fn Rule.parts(self) -> List<Part> {
  @items.filter_map(item => if item is :part(part) { copy part } else { none })
}

pub fn Rule.part_at(self, item: Size) -> read Part {
  :part(part) = @items[item] else panic("the item is a part")
  part
}

// An entry has nothing but quoted words, whether it was written as a word or as a rule.
pub fn Rule.is_entry(self) -> Bool { @items.all(item => item is :spelling(_)) }

pub fn Rule.adds_no_word(self) -> Bool { @items is [:part(_)] }

pub fn Rule.adds_no_meaning(self) -> Bool {
  pattern = @meaning else return true
  pattern.roles.is_empty()
}

// Whether any of the items from position `first` on has the slot.
pub fn Rule.has_slot_from(self, first: Size, slot: Size) -> Bool {
  @items[first..].any(item => item is :part(part) and part.slots.has(slot))
}

// A slot is finished once no later item has it, unless it's reported to the rule around the phrase.
// That's usually so for all of `phrase_slots`, but blank_plans.stet may report fewer.
fn Rule.is_finished(self, slot: Size, items_done: Size, reported: [Size]) -> Bool {
  not (reported.has(slot) or @has_slot_from(items_done, slot))
}

// The slots that this part is the last to need.
pub fn Rule.slots_finished_at(self, item: Size, reported: [Size]) -> List<Size> {
  @part_at(item).slots.filter(slot => @is_finished(slot, item + 1, reported))
}

pub fn Rule.slots_finished_before(self, item: Size, reported: [Size]) -> List<Size> {
  List.filled_by(@slots.size, slot => Size(slot)).filter(slot => @is_finished(slot, item, reported))
}

// The number of ways to give one value to each variable that the phrase carries.
pub fn Rule.mix_count(self) -> F64 {
  var count = 1.0
  for _, slot in @slots_by_variable {
    if @phrase_slots.has(slot) { count *= F64(@slots[slot].values.size) }
  }

  count
}

// The values that a rule's slots can still have, partway through its parts.
pub type Agreement = List<Choice>

// Empties finished slots, so that agreements which differ only in those become one. Each walk
// through a rule's parts needs this, or it would have an agreement for every mix of their values.
pub fn forgetting(take agreement: Agreement, finished: [Size]) -> Agreement {
  for slot in finished { agreement[slot].values = [] }
  agreement
}

fn narrowed(take agreement: Agreement, slots: [Size], features: [Choice]) -> Agreement? {
  for slot in slots {
    if not agreement[slot].narrow(features) { return none }
  }

  agreement
}

// Returns none if a phrase with these features can't be this part.
pub fn Part.agree(self, take agreement: Agreement, features: [Choice]) -> Agreement? {
  narrowed(agreement, @slots, features)
}

// Keeps each value that one of these phrases would leave. Returns none if none can be this part.
pub fn Part.agree_with_any(self, take agreement: Agreement, phrases: [Features]) -> Agreement? {
  possible = phrases.filter_map(features => @agree(copy agreement, features))
  if possible.is_empty() { return none }
  for slot in @slots {
    agreement[slot].values.retain(value => possible.any(one => one[slot].values.has(value)))
  }

  agreement
}

// The values that a phrase for this part is allowed.
pub fn Part.allowed(self, agreement: [Choice]) -> Features {
  @slots.map(slot => copy agreement[slot])
}

// The agreement to begin with, for a phrase that's only allowed these values.
pub fn Rule.start_within(self, allowed: [Choice]) -> Agreement? {
  narrowed(@slots, @phrase_slots, allowed)
}

pub fn Rule.phrase_features(self, agreement: [Choice]) -> Features {
  @phrase_slots.map(slot => copy agreement[slot])
}
