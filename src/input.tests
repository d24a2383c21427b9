import ./family { Family }
import ./sketch { bare_table, events_of, family_of }

fn referral_for(family: Family) -> Referral? {
  _ = checked_tree(bare_table(), family.deceased, family.people, family.since) catch referral {
    expect referral.kind == :invalid_family
    return referral
  }

  none
}

fn slip_in_family(family: Family) -> Text { referral_for(family)?.message else "accepted" }

test "a tree with a mistake in its links is refused" {
  (sketch, message) = each(
    ("ed; bo <ed; bo <ed", `Two people have the id "bo".`),
    ("ed; bo <eddy", `The entry for "bo" names "eddy", who isn't among the people.`),
    ("ed +flo", `The entry for "ed" names "flo", who isn't among the people.`),
    ("ed +ed", `"ed" is entered as their own spouse.`),
    ("ed <ed", "The parents entered for ed make someone their own ancestor."),
    ("ed <bo; bo <ed", "The parents entered for ed and bo make someone their own ancestor."),
    ("ed; bo; cy <bo", "No parent or marriage links bo and cy to the deceased."),
  )

  expect slip_in_family(family_of(sketch)) == message
}

test "the deceased has to be entered, and dead" {
  expect slip_in_family(Family { deceased: "ed", people: [] })
    == `The deceased, "ed", isn't among the people.`
  expect slip_in_family(Family { ..family_of("ed; bo <ed"), deceased: "bo" })
    == `The deceased, "bo", is entered as a survivor.`
}

test "everyone needs an id" {
  var family = family_of("ed; bo <ed")
  family.people[1].id = " "
  expect slip_in_family(family) == `No id is entered for "bo".`
}

test "a fact that the table doesn't list is refused" {
  expect slip_in_family(family_of("ed; bo <ed #minr"))
    == `bo is entered as "minr", which the table doesn't list as a fact.`
}

// Gives the ids that the referral names, and its message.
fn slip_in_events(since: [Event]) -> Text {
  family = Family { ..family_of("ed; al <ed; kid <al; bo <ed !dead; cy <bo"), since }
  referral = referral_for(family) else return "accepted"
  "{referral.people.join(" ")}: {referral.message}"
}

test "births and deaths that could have happened are accepted" {
  sketch = each(
    "born kid",
    "born al; born kid; died kid; died al",
    "born al; died al; born kid",
    "died al cy#renounced bo#renounced ed#renounced",
  )

  expect slip_in_events(events_of(sketch)) == "accepted"
}

test "a list that can't have happened is refused, with whom it's about" {
  unknown = `zed: The list "since" names "zed", who isn't among the people.`
  child_first =
    "al kid: The birth of al is listed, but that of their child kid isn't listed after it."
  (sketch, message) = each(
    ("born zed", unknown),
    ("died zed", unknown),
    ("died al zed#renounced", unknown),
    (
      "died al cy#renonced",
      `cy: cy is entered as "renonced" at the death of al, and the table doesn't list that as a fact.`,
    ),
    ("born bo", `bo: bo is listed in "since", but isn't entered as a survivor.`),
    ("died bo", `bo: bo is listed in "since", but isn't entered as a survivor.`),
    ("died ed", `ed: ed is listed in "since", but isn't entered as a survivor.`),
    ("born cy; died al; born cy", "cy: cy is born twice."),
    ("died cy; died al; died cy", "cy: cy dies twice."),
    ("died cy; born cy", "cy: cy dies before being born."),
    ("born cy al#renounced", "cy: cy is born with facts, which only a death may have."),
    ("born al", child_first),
    ("born kid; born al", child_first),
  )

  expect slip_in_events(events_of(sketch)) == message
}

test "an entry is one birth or one death" {
  expect slip_in_events([Event { died: "al" }, Event {}])
    == `: Entry 2 of "since" is neither a birth nor a death.`
  expect slip_in_events([Event { born: "cy", died: "al" }])
    == `cy al: Entry 1 of "since" is both the birth of "cy" and the death of "al".`
  expect slip_in_events([Event { born: "cy", died: "cy" }]).starts_with("cy: Entry 1")
}

test "the order of a death's facts doesn't choose which slip is reported" {
  expect slip_in_events(events_of("died al kid#x cy#y"))
    == slip_in_events(events_of("died al cy#y kid#x"))
}
