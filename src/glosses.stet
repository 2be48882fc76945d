// The teachers' words for meanings, which go into prompts. They aren't part of the vocabulary.
import ./meanings { Meaning }
import ./patterns { Pattern }
import ./templates { Filling, Template }

pub data Gloss { line: Int, text: Text, template: Template }

// `by_concept` holds positions in `glosses`. Those that begin with a blank are under none.
pub type Glossary {
  pub readonly glosses: List<Gloss> = [],
  by_concept: Map<Text?, List<Size>> = Map(),
}

pub fn Glossary.new() -> Glossary { Glossary {} }

pub fn Glossary.add(edit self, take gloss: Gloss) {
  concept: Text? = if gloss.template.pattern.core is :concept(name) { name } else { none }
  @by_concept.get_or_insert(concept, []).push(@glosses.size)
  @glosses.push(gloss)
}

// The fitting gloss with the most roles wins, and then the earliest. If none fits, this returns the
// meaning's bare name.
pub fn Glossary.text_for(self, meaning: Meaning) -> Text {
  candidates = (@by_concept.get(meaning.concept) else []) + (@by_concept.get(none) else [])
  fitting = candidates.filter(index => @glosses[index].fits(meaning))
  best = fitting.min_by(index => (-role_count(@glosses[index].template.pattern), index))
    else return meaning.concept
  @glosses[best].text
}

fn role_count(pattern: Pattern) -> Int { pattern.roles.sum(role => 1 + role_count(role.1)) }

fn Gloss.fits(self, meaning: Meaning) -> Bool {
  var filling = Map<Text, Text>()
  @part_fits(@template.pattern, meaning, edit filling)
}

// The meaning may have more roles than the pattern.
fn Gloss.part_fits(self, pattern: Pattern, meaning: Meaning, edit filling: Filling) -> Bool {
  name = meaning.concept
  is_same_name = match pattern.core {
    :concept(concept) => concept == name
    :variable(blank) => @template.allows(blank, name) and filling.get_or_insert(blank, name) == name
  }

  is_same_name and pattern.roles.all(((role_name, inner)) => {
    meaning.roles.first_where(role => role.name == role_name) is some(role)
      and @part_fits(inner, role.filler, edit filling)
  })
}
