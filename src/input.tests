import random

import ./rules { Group }
import ./sketch { bare_table, events_of, family_of }

fn referral_for(family: Family) -> Referral? {
  _ = checked_tree(bare_table(), family.deceased, family.people, family.since) catch referral {
    expect referral.kind == :invalid_family
    return referral
  }

  none
}

fn slip_in_family(family: Family) -> Text { referral_for(family)?.message else "accepted" }

test "a tree with a mistake in its links is refused" {
  (sketch, message) = each(
    ("ed; bo <ed; bo <ed", `Two people have the id "bo".`),
    ("ed; bo <eddy", `The entry for "bo" names "eddy", who isn't among the people.`),
    ("ed +flo", `The entry for "ed" names "flo", who isn't among the people.`),
    ("ed +ed", `"ed" is entered as their own spouse.`),
    ("ed <ed", "The parents entered for ed make someone their own ancestor."),
    ("ed <bo; bo <ed", "The parents entered for ed and bo make someone their own ancestor."),
    ("ed; bo; cy <bo", "No parent or marriage links bo and cy to the deceased."),
  )

  expect slip_in_family(family_of(sketch)) == message
}

test "the deceased has to be entered, and dead" {
  expect slip_in_family(Family { deceased: "ed", people: [] })
    == `The deceased, "ed", isn't among the people.`
  expect slip_in_family(Family { ..family_of("ed; bo <ed"), deceased: "bo" })
    == `The deceased, "bo", is entered as a survivor.`
}

test "everyone needs an id" {
  var family = family_of("ed; bo <ed")
  family.people[1].id = " "
  expect slip_in_family(family) == `No id is entered for "bo".`
}

test "a fact that the table doesn't list is refused" {
  expect slip_in_family(family_of("ed; bo <ed #minr"))
    == `bo is entered as "minr", which the table doesn't list as a fact.`
}

// Gives the ids that the referral names, and its message.
fn slip_in_events(since: [Event]) -> Text {
  family = Family { ..family_of("ed; al <ed; kid <al; bo <ed !dead; cy <bo"), since }
  referral = referral_for(family) else return "accepted"
  "{referral.people.join(" ")}: {referral.message}"
}

test "births and deaths that could have happened are accepted" {
  sketch = each(
    "born kid",
    "born al; born kid; died kid; died al",
    "born al; died al; born kid",
    "died al cy#renounced bo#renounced ed#renounced",
  )

  expect slip_in_events(events_of(sketch)) == "accepted"
}

test "a list that can't have happened is refused, with whom it's about" {
  unknown = `zed: The list "since" names "zed", who isn't among the people.`
  child_first =
    "al kid: The birth of al is listed, but that of their child kid isn't listed after it."
  (sketch, message) = each(
    ("born zed", unknown),
    ("died zed", unknown),
    ("died al zed#renounced", unknown),
    (
      "died al cy#renonced",
      `cy: cy is entered as "renonced" at the death of al, and the table doesn't list that as a fact.`,
    ),
    ("born bo", `bo: bo is listed in "since", but isn't entered as a survivor.`),
    ("died bo", `bo: bo is listed in "since", but isn't entered as a survivor.`),
    ("died ed", `ed: ed is listed in "since", but isn't entered as a survivor.`),
    ("born cy; died al; born cy", "cy: cy is born twice."),
    ("died cy; died al; died cy", "cy: cy dies twice."),
    ("died cy; born cy", "cy: cy dies before being born."),
    ("born cy al#renounced", "cy: cy is born with facts, which only a death may have."),
    ("born al", child_first),
    ("born kid; born al", child_first),
  )

  expect slip_in_events(events_of(sketch)) == message
}

test "an entry is one birth or one death" {
  expect slip_in_events([Event { died: "al" }, Event {}])
    == `: Entry 2 of "since" is neither a birth nor a death.`
  expect slip_in_events([Event { born: "cy", died: "al" }])
    == `cy al: Entry 1 of "since" is both the birth of "cy" and the death of "al".`
  expect slip_in_events([Event { born: "cy", died: "cy" }]).starts_with("cy: Entry 1")
}

test "the order of a death's facts doesn't choose which slip is reported" {
  expect slip_in_events(events_of("died al kid#x cy#y"))
    == slip_in_events(events_of("died al cy#y kid#x"))
}

const valid_table = `
  {
    "facts": ["renounced"],
    "groups": {
      "spouses": {"path": ["spouse"]},
      "renouncers": {"path": ["anyone"], "having": ["renounced"]}
    },
    "exclusions": [{"id": "E", "text": "Out.", "group": "renouncers"}],
    "fixed_shares": [
      {"id": "F", "text": "Fixed.", "group": "spouses", "share": "1/8",
       "when": [{"group": "spouses", "at_least": 1}]}
    ],
    "remainders": [{"id": "R", "text": "Rest.", "group": "spouses", "rank": 1, "passes_down": false}]
  }
  `

fn slip_in_table(source: Str) -> Text {
  check_table(read_table(source)) catch e {
    expect e.kind == :invalid_table
    return e.message
  }

  "accepted"
}

test "a table is read from JSON" {
  expect slip_in_table(valid_table) == "accepted"
  expect "{read_table(valid_table).fixed_shares[0].share}" == "1/8"
}

test "a table that doesn't make sense is refused" {
  (before, after, message) = each(
    (`"id": "R"`, `"id": "F"`, "Two rules have the id F."),
    (`"1/8"`, `"9/8"`, "The share in rule F has to be above 0, and at most 1."),
    (`"1/8"`, `"0"`, "The share in rule F has to be above 0, and at most 1."),
    (`"at_least": 1`, `"at_least": 0`, "Rule F has a condition that sets no limit."),
    (
      `"at_least": 1`,
      `"at_least": 1, "at_most": 0`,
      "Rule F has a condition that can never be met.",
    ),
    (`"renouncers"}`, `"gone"}`, `Rule E uses the group "gone", which the table doesn't define.`),
    (
      `"spouses", "at`,
      `"wives", "at`,
      `Rule F uses the group "wives", which the table doesn't define.`,
    ),
    (
      `"facts": ["renounced"],`,
      "",
      `The group "renouncers" uses the fact "renounced", which the table doesn't list.`,
    ),
    (
      `"having": ["renounced"]`,
      `"lacking": ["minor"]`,
      `The group "renouncers" uses the fact "minor", which the table doesn't list.`,
    ),
  )

  expect slip_in_table(valid_table.replace(before, after)) == message
}

test "a table of the wrong form is refused, with the place" {
  (before, after, place) = each(
    (`"when"`, `"wehn"`, "wehn"),
    (`"1/8"`, `"0.125"`, "fixed_shares[0].share"),
    (`"Out."`, `" "`, "exclusions[0].text"),
    (`["spouse"]`, `["wife"]`, "path[0]"),
    (`["spouse"]`, "[]", "spouses"),
    (`"at_least": 1`, `"at_least": -1`, "at_least"),
    (`, "passes_down": false`, "", "passes_down"),
    (`"renouncers": `, `"spouses": `, "spouses"),
  )

  message = slip_in_table(valid_table.replace(before, after))
  expect message.starts_with("The table can't be read: ") and message.contains(place)
}

fn is_accepted(table: Table) -> Bool {
  check_table(table) catch e {
    expect e.kind == :invalid_table
    return false
  }

  true
}

test "a group is accepted just if someone could have the facts for it" {
  choices: List<List<Text>> = [[], ["red"], ["blue"], ["red", "blue"], ["blue", "red", "red"]]
  group = Group { path: [:anyone], having: choices[each(0..5)], lacking: choices[each(0..5)] }
  var table = read_table(valid_table)
  table.facts += ["red", "blue"]
  table.groups[each("renouncers", "unused")] = group
  expect is_accepted(table) == choices.any(facts => {
    group.having.all(fact => facts.has(fact)) and not group.lacking.any(fact => facts.has(fact))
  })
}

// Tries every number of survivors in the group, with every number of them eligible.
fn could_be_met(when: [Condition], group: Str) -> Bool {
  own = when.filter(condition => condition.group == group)
  for surviving in 0..5 {
    for eligible in 0..=surviving {
      if own.all(one => one.allows(if one.counts_excluded { surviving } else { eligible })) {
        return true
      }
    }
  }

  false
}

test "a rule of any kind is accepted just if some counts would meet its conditions" (seed: u64) {
  var rng = random.new(seed), when = List<Condition>()
  for _ in 0..rng.between(2, 5) {
    at_least = rng.below(4)
    when.push(Condition {
      group: if rng.chance(0.7) { "spouses" } else { "renouncers" },
      at_least,
      at_most: if at_least == 0 or rng.chance(0.5) { at_least + rng.below(2) } else { none },
      counts_excluded: rng.chance(0.5),
    })
  }

  var table = read_table(valid_table)
  match rng.below(3) {
    0 => table.exclusions[0].when = when
    1 => table.fixed_shares[0].when = when
    else => table.remainders[0].when = when
  }

  expect is_accepted(table) == (could_be_met(when, "spouses") and could_be_met(when, "renouncers"))
}
