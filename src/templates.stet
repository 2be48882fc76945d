// A template is a meaning that may have blanks, as in `?v(who=?x:bird|child)`. Unlike a rule's
// variable, a blank stands for just one name, and has only the roles that are written after it.
import ./meanings { Meaning }
import ./patterns { Core, Pattern }

// The names that are listed after a blank. A repeated blank can have several lists.
pub data NameList {
  offset: Size,  // where it's written, which puts lists in order even if they share a line
  blank: Text,
  names: Set<Text>,
}

pub type Template {
  pub readonly pattern: Pattern,
  pub readonly lists: List<NameList>,
  pub readonly blanks: List<Text>,  // in the order that they're first written
}

// The names that blanks have been given.
pub type Filling = Map<Text, Text>

pub fn Template.new(take pattern: Pattern, take lists: List<NameList>) -> Template {
  blanks = pattern.variables()
  Template { pattern, lists, blanks }
}

Template is Shown {
  fn text(self) -> Text {
    unfilled = filled(@pattern, Map.of(@blanks, blank => (copy blank, copy blank)))
    lists = @lists.map(list => "{list.blank}:{list.names.keys().join("|")}")
    if lists.is_empty() { "{unfilled}" } else { "{unfilled} with {lists.join(" and ")}" }
  }
}

pub fn Template.allows(self, blank: Str, name: Str) -> Bool {
  @lists.all(list => list.blank != blank or list.names.has(name))
}

pub fn Template.repeated_blanks(self) -> List<Text> {
  @blanks.filter(blank => mention_count(@pattern, :variable(blank)) > 1)
}

fn mention_count(pattern: Pattern, core: Core) -> Int {
  (if pattern.core == core { 1 } else { 0 })
    + pattern.roles.sum(role => mention_count(role.1, core))
}

// Sorts fillings by their meanings, as readings are.
pub fn Template.in_order(self, take fillings: List<Filling>) -> List<Filling> {
  fillings.sort_by(filling => "{filled(@pattern, filling)}")
  fillings
}

// Returns none if it has blanks.
pub fn Template.complete_meaning(self) -> Meaning? {
  if @blanks.is_empty() { filled(@pattern, Map()) } else { none }
}

// Fills in a template's pattern, or a part of it. Each of its blanks has to have a name.
pub fn filled(pattern: Pattern, filling: Filling) -> Meaning {
  bindings = Map.of_pairs(filling.map((blank, name) => (copy blank, Meaning(name))))
  pattern.fill(bindings) else panic("a pattern that was read has no role twice")
}
