import ./sketch { bare_table, events_of, tree_of }

// Gives the ids that the referral names, and its message.
fn verdict(since: [Event]) -> Text {
  tree = tree_of("ed; al <ed; kid <al; bo <ed !dead; cy <bo")
  check_events(since, tree, bare_table()) catch referral {
    expect referral.kind == :invalid_family
    return "{referral.people.join(" ")}: {referral.message}"
  }

  "accepted"
}

test "births and deaths that could have happened are accepted" {
  sketch = each(
    "born kid",
    "born al; born kid; died kid; died al",
    "born al; died al; born kid",
    "died al cy#renounced bo#renounced ed#renounced",
  )

  expect verdict(events_of(sketch)) == "accepted"
}

test "a list that can't have happened is refused, with whom it's about" {
  unknown = `zed: The list "since" names "zed", who isn't among the people.`
  child_first =
    "al kid: The birth of al is listed, but that of their child kid isn't listed after it."
  (sketch, message) = each(
    ("born zed", unknown),
    ("died zed", unknown),
    ("died al zed#renounced", unknown),
    (
      "died al cy#renonced",
      `cy: cy is entered as "renonced" at the death of al, and the table doesn't list that as a fact.`,
    ),
    ("born bo", `bo: bo is listed in "since", but isn't entered as a survivor.`),
    ("died bo", `bo: bo is listed in "since", but isn't entered as a survivor.`),
    ("died ed", `ed: ed is listed in "since", but isn't entered as a survivor.`),
    ("born cy; died al; born cy", "cy: cy is born twice."),
    ("died cy; died al; died cy", "cy: cy dies twice."),
    ("died cy; born cy", "cy: cy dies before being born."),
    ("born cy al#renounced", "cy: cy is born with facts, which only a death may have."),
    ("born al", child_first),
    ("born kid; born al", child_first),
  )

  expect verdict(events_of(sketch)) == message
}

test "an entry is one birth or one death" {
  expect verdict([Event { died: "al" }, Event {}])
    == `: Entry 2 of "since" is neither a birth nor a death.`
  expect verdict([Event { born: "cy", died: "al" }])
    == `cy al: Entry 1 of "since" is both the birth of "cy" and the death of "al".`
  expect verdict([Event { born: "cy", died: "cy" }]).starts_with("cy: Entry 1")
}

test "the order of a death's facts doesn't choose which slip is reported" {
  expect verdict(events_of("died al kid#x cy#y")) == verdict(events_of("died al cy#y kid#x"))
}

test "the list's order says who was alive at each death, and facts don't carry over" {
  since = events_of("died al cy#renounced; born kid; died cy")
  tree = tree_of("ed; al <ed #renounced; kid <al; bo <ed !dead; cy <bo")
  (done, id, expected) = each(
    (0, "ed", "al:alive#renounced bo:dead cy:alive ed:dead kid:unborn"),
    (1, "al", "al:dead bo:dead cy:alive#renounced ed:dead kid:unborn"),
    (3, "cy", "al:dead bo:dead cy:dead ed:dead kid:alive"),
  )

  then = tree_after(done, since, find(id, tree), tree)
  expect then.ids([then.deceased]) == [id]
  states = then.members.map(member => {
    "{member.label}:{member.life.name}{member.facts.map(fact => "#{fact}").join("")}"
  })

  expect states.sorted().join(" ") == expected
}
