// A pattern is a meaning with variables in it, as in `?action(tense=?tense, who=?who)`. Reading a
// sentence fills a pattern in, and making one takes a meaning apart with the same pattern.
import ./meanings { Meaning, Role }

pub type Core = concept(Text) | variable(Text)

// If the core is a variable, the roles are added to those that its meaning already has.
pub data Pattern { core: Core, roles: List<(Text, Pattern)> = [] }

pub type Bindings = Map<Text, Meaning>

pub fn Pattern.variables(self) -> List<Text> {
  var names: List<Text> = if @core is :variable(name) { [name] } else { [] }
  for (_, inner) in @roles {
    for name in inner.variables() { names.push_unique(name) }
  }

  names
}

pub fn Pattern.add_concepts_to(self, edit names: Set<Text>) {
  if @core is :concept(name) { names.add(name) }
  for (_, inner) in @roles { inner.add_concepts_to(edit names) }
}

pub fn Pattern.add_roles_to(self, edit names: Set<Text>) {
  for (name, inner) in @roles {
    names.add(name)
    inner.add_roles_to(edit names)
  }
}

// Whether the pattern adds one of these roles to the variable's meaning.
pub fn Pattern.adds_any(self, variable: Str, names: [Text]) -> Bool {
  is_core = @core is :variable(own) and own == variable
  @roles.any(((name, inner)) => (is_core and names.has(name)) or inner.adds_any(variable, names))
}

pub spec fn Pattern.uses(self, name: Str) -> Bool {
  (@core is :variable(own) and own == name) or any role in @roles { role.1.uses(name) }
}

pub fn Pattern.has_variable(self, name: Str) -> Bool {
  claim result == @uses(name)

  if @core is :variable(own) and own == name { return true }
  for (_, inner) in @roles {
    if inner.has_variable(name) { return true }
  }

  false
}

pub spec fn Pattern.has_values_in(self, bindings: Bindings) -> Bool {
  every name: Text {
    if @uses(name) { bindings.has(name) }
  }
}

// Whether each of the pattern's variables has a value.
fn Pattern.is_bound_by(self, values: Bindings) -> Bool {
  claim result == @has_values_in(values)

  if @core is :variable(name) and not values.has(name) { return false }
  for (_, inner) in @roles {
    if not inner.is_bound_by(values) { return false }
  }

  true
}

// Whether the pattern stands for the meaning, given these bindings. `fill` and `take_apart` are
// both proved to follow this, and so agree with each other.
pub spec fn Pattern.gives(self, bindings: Bindings, meaning: Meaning) -> Bool {
  @gives_from(0, bindings, meaning.concept, meaning.roles)
}

// Takes off the pattern's roles from position `first` on, and compares what's left with its core.
spec fn Pattern.gives_from(
  self,
  first: Int,
  bindings: Bindings,
  concept: Str,
  roles: [Role],
) -> Bool {
  if 0 <= first < @roles.size {
    (name, inner) = @roles[first]
    at = roles.find_where(role => role.name == name) else return false
    filler = roles[at].filler
    return inner.gives_from(0, bindings, filler.concept, filler.roles)
      and @gives_from(first + 1, bindings, concept, roles.without(at))
  }

  match @core {
    :concept(name) => concept == name and roles.is_empty()
    :variable(name) =>
      bindings.get(name) is some(core) and core.concept == concept and core.roles == roles
  }
}

pub spec fn includes(larger: Bindings, smaller: Bindings) -> Bool {
  every name, meaning in smaller { larger.get(name) == meaning }
}

// Returns none if a role would be filled twice. Every variable has to be bound.
pub fn Pattern.fill(self, bindings: Bindings) -> Meaning? {
  claim if result is some(filled) { @gives(bindings, filled) }
  claim every whole: Meaning {
    if @gives(bindings, whole) { result == whole }
  }

  if not @is_bound_by(bindings) { panic("a variable isn't bound") }
  @fill_bound(bindings)
}

// The same, for a caller that proves that they are, and so knows that it won't panic.
pub fn Pattern.fill_bound(self, bindings: Bindings) -> Meaning? {
  proved require every name: Text {
    if @uses(name) { bindings.has(name) }
  }

  claim never panics except ["deep recursion"]
  claim terminates
  claim if result is some(filled) { @gives(bindings, filled) }
  claim every whole: Meaning {
    if @gives(bindings, whole) { result == whole }
  }

  var meaning = match @core {
    :concept(name) => Meaning(name)
    :variable(name) => copy (bindings.get(name) else panic("it's proved to be bound"))
  }

  // Going backward undoes `gives_from` a role at a time. What's built so far fits the rest of the
  // pattern, and nothing else does.
  for index, (name, inner) in reverse @roles {
    invariant @gives_from(index, bindings, meaning.concept, meaning.roles)
    invariant every concept: Text {
      every roles: List<Role> {
        if meanings.is_in_order(roles) and @gives_from(index, bindings, concept, roles) {
          concept == meaning.concept and roles == meaning.roles
        }
      }
    }

    proof roles_can_be_taken_off(self, bindings, index)
    filler = inner.fill_bound(bindings)

    // If any meaning fits, neither way of giving up below is taken.
    prove every concept: Text {
      every roles: List<Role> {
        if meanings.is_in_order(roles) and @gives_from(index, bindings, concept, roles) {
          filler is not none and not meaning.roles.any(had => had.name == name)
        }
      }
    }

    if not meaning.add_role(Role { name, filler: try filler }) { return none }
  }

  prove every whole: Meaning {
    if @gives(bindings, whole) {
      meanings.is_in_order(whole.roles)
        and whole.concept == meaning.concept
        and whole.roles == meaning.roles
    }
  }

  meaning
}

// Undoes `fill`. There's at most one set of bindings that gives the meaning.
pub fn Pattern.take_apart(self, meaning: Meaning) -> Bindings? {
  claim never panics except ["deep recursion", "deep values"]
  claim terminates
  claim if result is some(found) { @gives(found, meaning) and @has_values_in(found) }
  claim every all: Bindings {
    @gives(all, meaning) == (result is some(found) and includes(all, found))
  }

  var bindings = Map<Text, Meaning>()
  if @bind(meaning, edit bindings) { bindings } else { none }
}

fn Pattern.bind(self, take meaning: Meaning, edit bindings: Bindings) -> Bool {
  claim never panics except ["deep recursion", "deep values"]
  claim terminates
  claim every name, _ in old bindings { bindings.has(name) }
  claim if result { @has_values_in(bindings) }
  claim every all: Bindings {
    (result and includes(all, bindings))
      == (includes(all, old bindings) and @gives(all, old meaning))
  }

  for index, (name, inner) in @roles {
    invariant every all: Bindings {
      (includes(all, bindings) and @gives_from(index, all, meaning.concept, meaning.roles))
        == (includes(all, old bindings) and @gives(all, old meaning))
    }

    invariant every done in 0..index { @roles[done].1.has_values_in(bindings) }

    filler = meaning.remove_role(name) else return false
    if not inner.bind(filler, edit bindings) { return false }
  }

  match @core {
    :concept(name) => meaning == Meaning(name)
    :variable(name) => bindings.get_or_insert(name, meaning) == meaning
  }
}

// If a pattern gives a meaning, so does what's left of it without its first few roles.
proof fn roles_can_be_taken_off(pattern: Pattern, bindings: Bindings, count: Int) {
  require 0 <= count <= pattern.roles.size
  decreases count

  claim every whole: Meaning {
    if pattern.gives(bindings, whole) {
      any roles: List<Role> {
        meanings.is_in_order(roles) and pattern.gives_from(count, bindings, whole.concept, roles)
      }
    }
  }

  if count > 0 { roles_can_be_taken_off(pattern, bindings, count - 1) }
}

// Taking a meaning apart and filling it in again gives that meaning.
pub proof fn filling_undoes_taking_apart(pattern: Pattern, meaning: Meaning) {
  claim if pattern.take_apart(meaning) is some(bindings) {
    if pattern.fill(bindings) returns filled { filled == meaning }
  }
}

// Whatever a pattern can be filled in to give can be taken apart, into the meanings that went in.
pub proof fn taking_apart_undoes_filling(pattern: Pattern, bindings: Bindings) {
  claim if pattern.fill(bindings) is some(meaning) {
    pattern.take_apart(meaning) is some(found) and includes(bindings, found)
  }
}

pub proof fn unused_bindings_change_nothing(pattern: Pattern) {
  claim every fewer: Bindings {
    every more: Bindings {
      every meaning: Meaning {
        if includes(more, fewer) and pattern.has_values_in(fewer) {
          pattern.gives(more, meaning) == pattern.gives(fewer, meaning)
        }
      }
    }
  } by {
    the_rest_gives_the_same(pattern, 0, fewer, more, meaning.concept, meaning.roles)
  }
}

proof fn the_rest_gives_the_same(
  pattern: Pattern,
  first: Int,
  fewer: Bindings,
  more: Bindings,
  concept: Str,
  roles: [Role],
) {
  claim if includes(more, fewer) and pattern.has_values_in(fewer) {
    pattern.gives_from(first, more, concept, roles)
      == pattern.gives_from(first, fewer, concept, roles)
  }

  if 0 <= first < pattern.roles.size {
    (name, inner) = pattern.roles[first]
    at = roles.find_where(role => role.name == name) else return
    filler = roles[at].filler
    the_rest_gives_the_same(inner, 0, fewer, more, filler.concept, filler.roles)
    the_rest_gives_the_same(pattern, first + 1, fewer, more, concept, roles.without(at))
  }
}
