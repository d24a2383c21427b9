// Chooses what explanations call each person, so that namesakes can be told apart.

import unicode

import ./family { Person }

// Returns each person's name, with their id too if the name is shared, or in its place if it's
// blank.
pub fn labels_of(people: [Person]) -> List<Text> {
  keys =
    people.map(person => name_key(if person.name.is_blank() { person.id } else { person.name }))
  var namesakes = Map<Text, Int>()
  for key in keys { namesakes.increment(key) }

  List.filled_by(people.size, at => label_of(people[at], is_name_shared: namesakes[keys[at]] > 1))
}

// Names read the same if they differ only in case, in spacing, in how an accent was typed or in the
// dot of an i.
fn name_key(name: Str) -> Text {
  unspaced = unicode.split_where(name, char => "{char}".is_blank()).join("")
  with_plain_i(unicode.name_key(unspaced))
}

// Unicode's lower case keeps ı, and turns İ into an i with a dot among its accents.
fn with_plain_i(lower: Str) -> Text {
  var plain = "", is_on_i = false
  for char in unicode.nfd(lower.replace("ı", "i")).chars {
    if unicode.category(char) is not :nonspacing_mark { is_on_i = char == 'i' }
    if not (is_on_i and char == '\u{307}') { plain.push_char(char) }
  }

  plain
}

fn label_of(person: Person, is_name_shared: Bool) -> Text {
  if person.name.is_blank() { return person.id }
  if is_name_shared { "{person.name} ({person.id})" } else { person.name }
}
