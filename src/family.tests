import random { Rng }

import ./sketch { family_of, tree_of }

fn refusal(family: Family) -> Text {
  _ = Tree.new(family.deceased, family.people) catch e {
    expect e.kind == :invalid_family
    return e.message
  }

  "accepted"
}

test "parents come before their children, and links go both ways" {
  tree = tree_of("ed; cy <bo; bo <ed <flo <ed; flo +ed")
  expect tree.ids([0, 1, 2, 3]) == ["ed", "flo", "bo", "cy"]
  expect tree.members[0].children == [2] and tree.members[0].spouses == [1]
  expect tree.members[2].parents == [0, 1]
}

test "a marriage that's entered on both sides counts once" {
  expect tree_of("ed +flo; flo +ed").members[0].spouses == [1]
}

test "namesakes are told apart by their ids" {
  var family = family_of("ed; bo <ed; cy <bo; di <bo")
  family.people[2].name = "ed"
  family.people[3].name = ""
  expect Tree.new("ed", family.people).labels([0, 1, 2, 3]) == "ed (ed), bo, ed (cy) and di"
}

test "namesakes are told apart however each was typed" {
  retyped = each("Jose\u{301} Luis", "JOSÉ LUIS", "José Luis ", "José  Luis", "José\u{a0}Luis")
  var family = family_of("ed; bo <ed")
  family.people[0].name = "José Luis"
  family.people[1].name = retyped
  expect Tree.new("ed", family.people).labels([0, 1]) == "José Luis (ed) and {retyped} (bo)"
}

test "a name is told apart from an id that stands for a blank name" {
  var family = family_of("ed; bo <ed")
  family.people[0].name = "bo"
  family.people[1].name = ""
  expect Tree.new("ed", family.people).labels([0, 1]) == "bo (ed) and bo"
}

// Types a name in one of the many ways that people would read as the same.
fn retype(name: Str, edit rng: Rng) -> Text {
  var typed = if rng.chance(0.3) { " " } else { "" }
  for letter in name.chars {
    ways: List<Text> = match letter {
      'a' => ["a", "A"]
      'é' => ["é", "É", "e\u{301}", "E\u{301}"]
      'i' => ["i", "I", "İ", "ı", "I\u{307}"]
      'í' => ["í", "Í", "ı\u{301}", "İ\u{301}"]
      'ị' => ["ị", "Ị", "ı\u{323}", "İ\u{323}"]
      'ż' => ["ż", "Ż", "z\u{307}"]
      ' ' => ["", " ", "  ", "\t", "\u{a0}"]
      else => ["{letter}"]
    }

    typed += ways[rng.below(ways.size)]
    if rng.chance(0.1) { typed += [" ", "\u{3000}", "\u{200b}"][rng.below(3)] }
  }

  if rng.chance(0.3) { typed + "\r\n" } else { typed }
}

test "a name has an id added just if someone else would be called the same" (seed: u64) {
  var rng = random.new(seed), family = family_of("ed; ana <ed; bo <ed; cy <ed; di <ed")
  choices = ["", "ana", "rené", "rene", "ana rené", "anarené", "iza", "íza", "ịza", "iża"]
  names = Map<Text, Text>.of(family.people, person => {
    (person.id, "{choices[rng.below(choices.size)]}")
  })

  for edit person in family.people { person.name = retype(names[person.id], edit rng) }

  called = names.map((id, name) => if name == "" { id } else { name })
  for member in Tree.new("ed", family.people).members {
    Person { id, name, .. } = member.person
    expect member.label
      == if names[id] == "" {
        id
      } else if called.count(other => other.replace(" ", "") == names[id].replace(" ", "")) > 1 {
        "{name} ({id})"
      } else {
        name
      }
  }
}

test "a tree with a mistake in its links is refused" {
  (sketch, message) = each(
    ("ed; bo <ed; bo <ed", `Two people have the id "bo".`),
    ("ed; bo <eddy", `The entry for "bo" names "eddy", who isn't among the people.`),
    ("ed +flo", `The entry for "ed" names "flo", who isn't among the people.`),
    ("ed +ed", `"ed" is entered as their own spouse.`),
    ("ed <ed", "The parents entered for ed make someone their own ancestor."),
    ("ed <bo; bo <ed", "The parents entered for ed and bo make someone their own ancestor."),
    ("ed; bo; cy <bo", "No parent or marriage links bo and cy to the deceased."),
  )

  expect refusal(family_of(sketch)) == message
}

test "the deceased has to be entered, and dead" {
  expect refusal(Family { deceased: "ed", people: [] })
    == `The deceased, "ed", isn't among the people.`
  expect refusal(Family { ..family_of("ed; bo <ed"), deceased: "bo" })
    == `The deceased, "bo", is entered as a survivor.`
}

test "everyone needs an id" {
  var family = family_of("ed; bo <ed")
  family.people[1].id = " "
  expect refusal(family) == `No id is entered for "bo".`
}
