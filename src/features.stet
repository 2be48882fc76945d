// Features, such as number or tense, and what it takes for two phrases to agree on one.

// The values that a feature can still have, as in `number=two|many`.
pub data Choice { feature: Text, values: List<Text> }

// What's known about a phrase. A feature that isn't listed can have any value.
pub type Features = List<Choice>

pub fn Choice.values_text(self) -> Text { @values.join(" or ") }

pub fn choice_of(features: [Choice], feature: Str) -> read Choice? {
  features.first_where(choice => choice.feature == feature)
}

// Returns none if no value is in both lists.
pub fn common_values(needed: [Text], found: [Text]) -> List<Text>? {
  claim (result is none) == every value in needed { not found.has(value) }
  claim if result is some(common) {
    every value: Text {
      common.has(value) == (needed.has(value) and found.has(value))
    }
  }

  common = needed.filter(value => found.has(value))
  if common.is_empty() { none } else { common }
}

// Keeps just the values that a phrase allows. If that would leave none, it returns false and
// changes nothing.
pub fn Choice.narrow(edit self, features: [Choice]) -> Bool {
  found = choice_of(features, @feature) else return true
  @values = common_values(@values, found.values) else return false
  true
}

test "a phrase narrows only the features that it has" {
  var number = Choice { feature: "number", values: ["one", "two"] }
  expect number.narrow([Choice { feature: "tense", values: ["past"] }])
  expect number.values == ["one", "two"]
  expect number.narrow([Choice { feature: "number", values: ["two", "many"] }])
  expect number.values == ["two"]
  expect not number.narrow([Choice { feature: "number", values: ["one"] }])
  expect number.values == ["two"]
}
