import random { Rng }

import ./sketch { family_of }
import ./tree { Tree }

test "namesakes are told apart by their ids" {
  var family = family_of("ed; bo <ed; cy <bo; di <bo")
  family.people[2].name = "ed"
  family.people[3].name = ""
  expect Tree.new("ed", family.people).labels([0, 1, 2, 3]) == "ed (ed), bo, ed (cy) and di"
}

test "namesakes are told apart however each was typed" {
  retyped = each("Jose\u{301} Luis", "JOSÉ LUIS", "José Luis ", "José  Luis", "José\u{a0}Luis")
  var family = family_of("ed; bo <ed")
  family.people[0].name = "José Luis"
  family.people[1].name = retyped
  expect Tree.new("ed", family.people).labels([0, 1]) == "José Luis (ed) and {retyped} (bo)"
}

test "a name is told apart from an id that stands for a blank name" {
  var family = family_of("ed; bo <ed")
  family.people[0].name = "bo"
  family.people[1].name = ""
  expect Tree.new("ed", family.people).labels([0, 1]) == "bo (ed) and bo"
}

// Types a name in one of the many ways that people would read as the same.
fn retype(name: Str, edit rng: Rng) -> Text {
  var typed = if rng.chance(0.3) { " " } else { "" }
  for letter in name.chars {
    ways: List<Text> = match letter {
      'a' => ["a", "A"]
      'é' => ["é", "É", "e\u{301}", "E\u{301}"]
      'i' => ["i", "I", "İ", "ı", "I\u{307}"]
      'í' => ["í", "Í", "ı\u{301}", "İ\u{301}"]
      'ị' => ["ị", "Ị", "ı\u{323}", "İ\u{323}"]
      'ż' => ["ż", "Ż", "z\u{307}"]
      ' ' => ["", " ", "  ", "\t", "\u{a0}"]
      else => ["{letter}"]
    }

    typed += ways[rng.below(ways.size)]
    if rng.chance(0.1) { typed += [" ", "\u{3000}", "\u{200b}"][rng.below(3)] }
  }

  if rng.chance(0.3) { typed + "\r\n" } else { typed }
}

test "a name has an id added just if someone else would be called the same" (seed: u64) {
  var rng = random.new(seed), family = family_of("ed; ana <ed; bo <ed; cy <ed; di <ed")
  choices = ["", "ana", "rené", "rene", "ana rené", "anarené", "iza", "íza", "ịza", "iża"]
  names = Map<Text, Text>.of(family.people, person => {
    (person.id, "{choices[rng.below(choices.size)]}")
  })

  for edit person in family.people { person.name = retype(names[person.id], edit rng) }

  called = names.map((id, name) => if name == "" { id } else { name })
  for member in Tree.new("ed", family.people).members {
    Person { id, name, .. } = member.person
    expect member.label
      == if names[id] == "" {
        id
      } else if called.count(other => other.replace(" ", "") == names[id].replace(" ", "")) > 1 {
        "{name} ({id})"
      } else {
        name
      }
  }
}
