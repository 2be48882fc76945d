// What a sentence or a phrase means, as in `see(tense=past, who=we(listener=included))`.

pub data Role { name: Text, filler: Meaning }

// The roles are kept in order of their names, so `==` doesn't depend on how they were written.
pub type Meaning { pub readonly concept: Text, pub readonly roles: List<Role> }
  claim every i in 0..@roles.size {
    every j in 0..i { @roles[j].name < @roles[i].name }
  }

pub spec fn is_in_order(roles: [Role]) -> Bool {
  every i in 0..roles.size {
    every j in 0..i { roles[j].name < roles[i].name }
  }
}

Meaning is Equal

Meaning is Shown {
  fn text(self) -> Text {
    claim never panics except ["deep recursion"]
    claim terminates

    if @roles.is_empty() { return @concept }
    roles = @roles.map(role => "{role.name}={role.filler.text()}").join(", ")
    "{@concept}({roles})"
  }
}

pub fn Meaning.new(concept: Str) -> Meaning { Meaning { concept, roles: [] } }

// Returns false if the role is already filled.
pub fn Meaning.add_role(edit self, take role: Role) -> Bool {
  // Adding to a meaning never overwrites part of it.
  claim result == not (old @roles).any(had => had.name == (old role).name)
  claim @concept == old @concept
  claim every had in old @roles { @roles.has(had) }
  claim if result {
    @roles.has(old role) and @roles.size == (old @roles).size + 1
  }

  claim result or @roles == old @roles

  at = @roles.find_where(had => had.name >= role.name) else @roles.size
  if at < @roles.size and @roles[at].name == role.name { return false }
  @roles.insert(at, role)
  true
}

pub fn Meaning.remove_role(edit self, name: Str) -> Meaning? {
  at = try @roles.find_where(role => role.name == name)
  @roles.remove(at).filler
}
