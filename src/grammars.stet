// The teachers' words and rules.
import ./features { Features }
import ./glosses { Glossary }
import ./notation { name_key }
import ./prompts { Prompt }
import ./repeats { Repeats }
import ./rules { Rule }
import ./templates { Template }

// The category of whole sentences.
pub const sentence = "Sentence"

// Something that the teachers have to mend in their file.
pub data Mistake { line: Int, message: Text }

// Each filling of the template is a meaning for learners to put into words.
pub data Exercise { line: Int, prompt: Prompt, template: Template }

pub data Lesson { name: Text, exercises: List<Exercise> = [] }

// The maps hold positions in `rules`, so that a large vocabulary is never searched.
pub type Grammar {
  pub readonly features: Features,  // each with all of its values, as they were declared
  pub readonly rules: List<Rule>,
  pub readonly lessons: List<Lesson>,
  pub readonly glossary: Glossary,
  pub readonly repeats: Repeats,
  vocabulary: Set<Text> = Set(),  // the key of every word
  by_first_word: Map<Text, List<Size>> = Map(),
  by_first_category: Map<Text, List<Size>> = Map(),
  by_category: Map<Text, List<Size>> = Map(),
  by_result: Map<(Text, Text?), List<Size>> = Map(),  // by category, and the concept if it's fixed
  mix_counts: Map<Text, F64> = Map(),                 // the largest of each category's rules
}
  claim every key, indexes in @by_result {
    every index in indexes { index < @rules.size and @rules[index].category == key.0 }
  }

pub fn Grammar.new(
  take features: Features,
  take rules: List<Rule>,
  take lessons: List<Lesson>,
  take glossary: Glossary,
) -> Grammar {
  var grammar = Grammar { repeats: Repeats(rules), features, rules, lessons, glossary }
  for index, rule in grammar.rules {
    for item in rule.items {
      if item is :spelling(spelling) { grammar.vocabulary.extend(spelling.keys) }
    }

    match rule.items[0] {
      :spelling(spelling) => grammar.by_first_word.get_or_insert(spelling.keys[0], []).push(index)
      :part(part) => grammar.by_first_category.get_or_insert(part.category, []).push(index)
    }

    grammar.by_category.get_or_insert(rule.category, []).push(index)
    edit most = grammar.mix_counts.get_or_insert(rule.category, 1.0)
    most = max(most, rule.mix_count())
    concept: Text? = if rule.meaning?.core is some(:concept(name)) { name } else { none }
    grammar.by_result.get_or_insert((copy rule.category, concept), []).push(index)
  }

  grammar
}

pub fn Grammar.has_word(self, key: Str) -> Bool { @vocabulary.has(key) }

pub fn Grammar.rules_starting_with_word(self, key: Str) -> List<Size> {
  @by_first_word.get(key) else []
}

pub fn Grammar.rules_starting_with_category(self, category: Str) -> List<Size> {
  @by_first_category.get(category) else []
}

// The rules that might make a phrase of this category and concept, in the order of the file.
pub fn Grammar.rules_making(self, category: Str, concept: Text?, last_lesson: Size) -> List<Size> {
  claim every index in result { index < @rules.size and @rules[index].category == category }

  // None of them comes from a later lesson.
  claim every index in result { index < @rules.size and @rules[index].lesson <= last_lesson }

  var found: List<Size> = @by_result.get((Text(category), none)) else []
  if concept is not none {
    found.extend(@by_result.get((Text(category), concept)) else [])
  }

  found.sorted().filter(index => @rules[index].lesson <= last_lesson)
}

// The same, for a phrase with any concept.
pub fn Grammar.rules_of_category(self, category: Str, last_lesson: Size) -> List<Size> {
  (@by_category.get(category) else []).filter(index => @rules[index].lesson <= last_lesson)
}

// Whether one rule could give a phrase of this category more than `count` mixes of values.
pub fn Grammar.has_more_mixes_than(self, category: Str, count: Size) -> Bool {
  @mix_counts.get(category) is some(most) and most > F64(count)
}

// Lessons count from 1.
pub fn Grammar.lesson_number(self, name: Str) -> Size? {
  claim match result {
    some(number) => 1 <= number <= @lessons.size and @lessons[number - 1].name == name_key(name)
    none => not @lessons.any(lesson => lesson.name == name_key(name))
  }

  wanted = name_key(name)
  (try @lessons.find_where(lesson => lesson.name == wanted)) + 1
}
