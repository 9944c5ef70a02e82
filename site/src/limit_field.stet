// A promise's "Most per game". The field is tied to the text that its preview reads, so the two
// can't disagree.
import unicode
import ../../share/planner { Limit }
import ./layout { Field }

// It isn't a number field, since that would give text such as 1-2 as blank.
pub view LimitField(edit typed: Text) {
  <Field
    label="Most per game"
    name="most_per_game"
    inputmode="numeric"
    autocomplete="off"
    placeholder="No limit"
    value={edit @typed}
  />
}

pub type TypedLimit = valid(Limit?) | mistyped

// Reads the field as its form will, which ignores outer spaces and takes any script's digits.
pub fn limit_in(typed: Str) -> TypedLimit {
  var plain = ""
  for char in unicode.trim(typed).chars {
    if unicode.digit_value(char) is some(digit) {
      plain.add("{digit}")
    } else {
      plain.push_char(char)
    }
  }

  if plain.is_empty() { return :valid(none) }
  if plain.to_int() is some(number) and Limit.of(number) is some(most) {
    :valid(most)
  } else {
    :mistyped
  }
}
