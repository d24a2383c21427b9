import ./family { Family }
import ./sketch { family_of, tree_of }

fn refusal(family: Family) -> Text {
  _ = Tree.new(family.deceased, family.people) catch e {
    expect e.kind == :invalid_family
    return e.message
  }

  "accepted"
}

test "parents come before their children, and links go both ways" {
  tree = tree_of("ed; cy <bo; bo <ed <flo <ed; flo +ed")
  expect tree.ids([0, 1, 2, 3]) == ["ed", "flo", "bo", "cy"]
  expect tree.members[0].children == [2] and tree.members[0].spouses == [1]
  expect tree.members[2].parents == [0, 1]
}

test "a marriage that's entered on both sides counts once" {
  expect tree_of("ed +flo; flo +ed").members[0].spouses == [1]
}

test "a tree with a mistake in its links is refused" {
  (sketch, message) = each(
    ("ed; bo <ed; bo <ed", `Two people have the id "bo".`),
    ("ed; bo <eddy", `The entry for "bo" names "eddy", who isn't among the people.`),
    ("ed +flo", `The entry for "ed" names "flo", who isn't among the people.`),
    ("ed +ed", `"ed" is entered as their own spouse.`),
    ("ed <ed", "The parents entered for ed make someone their own ancestor."),
    ("ed <bo; bo <ed", "The parents entered for ed and bo make someone their own ancestor."),
    ("ed; bo; cy <bo", "No parent or marriage links bo and cy to the deceased."),
  )

  expect refusal(family_of(sketch)) == message
}

test "the deceased has to be entered, and dead" {
  expect refusal(Family { deceased: "ed", people: [] })
    == `The deceased, "ed", isn't among the people.`
  expect refusal(Family { ..family_of("ed; bo <ed"), deceased: "bo" })
    == `The deceased, "bo", is entered as a survivor.`
}

test "everyone needs an id" {
  var family = family_of("ed; bo <ed")
  family.people[1].id = " "
  expect refusal(family) == `No id is entered for "bo".`
}
