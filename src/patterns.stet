// A pattern is a meaning with variables in it, as in `?action(tense=?tense, who=?who)`. Reading a
// sentence fills a pattern in, and making one takes a meaning apart with the same pattern.
import ./meanings { Meaning, Role }

pub type Core = concept(Text) | variable(Text)

// If the core is a variable, the roles are added to those that its meaning already has.
pub data Pattern { core: Core, roles: List<(Text, Pattern)> = [] }

pub type Bindings = Map<Text, Meaning>

pub fn Pattern.variables(self) -> List<Text> {
  var names: List<Text> = if @core is :variable(name) { [name] } else { [] }
  for (_, inner) in @roles {
    for name in inner.variables() { names.push_unique(name) }
  }

  names
}

// Returns none if a role would be filled twice. Every variable has to be bound.
pub fn Pattern.fill(self, bindings: Bindings) -> Meaning? {
  var meaning = match @core {
    :concept(name) => Meaning(name)
    :variable(name) => copy (bindings.get(name) else panic("a variable isn't bound"))
  }

  for (name, inner) in @roles {
    if not meaning.add_role(Role { name, filler: try inner.fill(bindings) }) { return none }
  }

  meaning
}

// Undoes `fill`. There's at most one set of bindings that gives the meaning.
pub fn Pattern.take_apart(self, meaning: Meaning) -> Bindings? {
  var bindings = Map<Text, Meaning>()
  if @bind(meaning, edit bindings) { bindings } else { none }
}

fn Pattern.bind(self, take meaning: Meaning, edit bindings: Bindings) -> Bool {
  for (name, inner) in @roles {
    filler = meaning.remove_role(name) else return false
    if not inner.bind(filler, edit bindings) { return false }
  }

  match @core {
    :concept(name) => meaning == Meaning(name)
    :variable(name) => bindings.get_or_insert(name, meaning) == meaning
  }
}
