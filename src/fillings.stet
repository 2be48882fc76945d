// Finds the fillings of a template that some lessons can say. It names one blank at a time, and
// only goes on with names that lead to a whole filling.
import ./blank_plans
import ./grammars { Grammar }
import ./networks { Network }
import ./plans
import ./templates { Filling, Template }

pub type Fillings {
  pub readonly template: read Template,
  network: Network,
  top: Size,
  repeated: Map<Text, List<List<Text>>>,  // each repeated blank's names, in groups that are alike
}

// It uses no word or rule from after `last_lesson`.
pub fn Fillings.new(
  grammar: Grammar,
  template: Template,
  last_lesson: Size,
  max_mixes: Size = blank_plans.few_mixes,
) -> Fillings {
  (network, top) = blank_plans.plan(grammar, template, last_lesson, max_mixes)
  repeated = Map.of(template.repeated_blanks(), blank => {
    (copy blank, network.group_alike(network.names_for(top, Map(), blank)))
  })

  Fillings { template, network, top, repeated }
}

// Whether the lessons can say any filling. A template without blanks has just one to try.
pub fn exist(grammar: Grammar, template: Template, last_lesson: Size) -> Bool {
  match template.complete_meaning() {
    some(meaning) => plans.has_sentence(grammar, meaning, last_lesson)
    none => not Fillings(grammar, template, last_lesson).is_empty()
  }
}

pub fn Fillings.is_empty(self) -> Bool { not @can_finish(Map()) }

// Has every name that the blank takes in some filling, and perhaps others.
pub fn Fillings.candidates_for(self, blank: Text) -> List<Text> {
  @network.names_for(@top, Map(), blank)
}

// Returns each filling once, in the order that readings are listed.
pub fn Fillings.all(self) -> List<Filling> {
  var found = List<Filling>()
  @collect(Map(), edit found)
  @template.in_order(found)
}

fn Fillings.collect(self, filling: Filling, edit found: List<Filling>) {
  if not @can_finish(filling) { return }
  blank = @template.blanks.get(filling.size) else return found.push(filling)
  for name in @network.names_for(@top, filling, blank) {
    @collect(with_name(copy filling, blank, name), edit found)
  }
}

pub fn with_name(take filling: Filling, blank: Text, name: Text) -> Filling {
  filling[blank] = name
  filling
}

// Whether some whole filling has these names. The network can only tell once the repeated blanks
// have names, so this searches for theirs.
pub fn Fillings.can_finish(self, filling: Filling) -> Bool {
  if not @network.allows(@top, filling) { return false }
  var choices = List<(Text, List<Text>)>()
  for blank, groups in @repeated {
    if filling.has(blank) { continue }

    // Names that are alike would all fare the same, unless another blank already has one of them.
    used = filling.values()
    names = Set.of(used).keys()
      + groups.filter_map(group => copy group.first_where(name => not used.has(name)))

    // Otherwise a blank that no name fits would be found out for each mix of the others' names.
    if not names.any(name => @network.allows(@top, with_name(copy filling, blank, name))) {
      return false
    }

    choices.push((blank, names))
  }

  (blank, names) = choices.min_by(choice => choice.1.size) else return true
  names.any(name => @can_finish(with_name(copy filling, blank, name)))
}
