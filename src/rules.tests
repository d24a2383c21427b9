import random

const valid = `
  {
    "facts": ["renounced"],
    "groups": {
      "spouses": {"path": ["spouse"]},
      "renouncers": {"path": ["anyone"], "having": ["renounced"]}
    },
    "exclusions": [{"id": "E", "text": "Out.", "group": "renouncers"}],
    "fixed_shares": [
      {"id": "F", "text": "Fixed.", "group": "spouses", "share": "1/8",
       "when": [{"group": "spouses", "at_least": 1}]}
    ],
    "remainders": [{"id": "R", "text": "Rest.", "group": "spouses", "rank": 1, "passes_down": false}]
  }
  `

fn refusal(source: Str) -> Text {
  read(source).check() catch e {
    expect e.kind == :invalid_table
    return e.message
  }

  "accepted"
}

test "a table is read from JSON" {
  expect refusal(valid) == "accepted"
  expect "{read(valid).fixed_shares[0].share}" == "1/8"
}

test "a table that doesn't make sense is refused" {
  (before, after, message) = each(
    (`"id": "R"`, `"id": "F"`, "Two rules have the id F."),
    (`"1/8"`, `"9/8"`, "The share in rule F has to be above 0, and at most 1."),
    (`"1/8"`, `"0"`, "The share in rule F has to be above 0, and at most 1."),
    (`"at_least": 1`, `"at_least": 0`, "Rule F has a condition that sets no limit."),
    (
      `"at_least": 1`,
      `"at_least": 1, "at_most": 0`,
      "Rule F has a condition that can never be met.",
    ),
    (`"renouncers"}`, `"gone"}`, `Rule E uses the group "gone", which the table doesn't define.`),
    (
      `"spouses", "at`,
      `"wives", "at`,
      `Rule F uses the group "wives", which the table doesn't define.`,
    ),
    (
      `"facts": ["renounced"],`,
      "",
      `The group "renouncers" uses the fact "renounced", which the table doesn't list.`,
    ),
    (
      `"having": ["renounced"]`,
      `"lacking": ["minor"]`,
      `The group "renouncers" uses the fact "minor", which the table doesn't list.`,
    ),
  )

  expect refusal(valid.replace(before, after)) == message
}

test "a table of the wrong form is refused, with the place" {
  (before, after, place) = each(
    (`"when"`, `"wehn"`, "wehn"),
    (`"1/8"`, `"0.125"`, "fixed_shares[0].share"),
    (`"Out."`, `" "`, "exclusions[0].text"),
    (`["spouse"]`, `["wife"]`, "path[0]"),
    (`["spouse"]`, "[]", "spouses"),
    (`"at_least": 1`, `"at_least": -1`, "at_least"),
    (`, "passes_down": false`, "", "passes_down"),
    (`"renouncers": `, `"spouses": `, "spouses"),
  )

  message = refusal(valid.replace(before, after))
  expect message.starts_with("The table can't be read: ") and message.contains(place)
}

test "a condition includes both of its limits" {
  count = each(0..5)
  expect Condition { group: "g", at_least: 2, at_most: 3 }.allows(count) == (count is 2 | 3)
}

fn is_accepted(table: Table) -> Bool {
  table.check() catch e {
    expect e.kind == :invalid_table
    return false
  }

  true
}

test "a group is accepted just if someone could have the facts for it" {
  choices: List<List<Text>> = [[], ["red"], ["blue"], ["red", "blue"], ["blue", "red", "red"]]
  group = Group { path: [:anyone], having: choices[each(0..5)], lacking: choices[each(0..5)] }
  var table = read(valid)
  table.facts += ["red", "blue"]
  table.groups[each("renouncers", "unused")] = group
  expect is_accepted(table) == choices.any(facts => {
    group.having.all(fact => facts.has(fact)) and not group.lacking.any(fact => facts.has(fact))
  })
}

// Tries every number of survivors in the group, with every number of them eligible.
fn could_be_met(when: [Condition], group: Str) -> Bool {
  own = when.filter(condition => condition.group == group)
  for surviving in 0..5 {
    for eligible in 0..=surviving {
      if own.all(one => one.allows(if one.counts_excluded { surviving } else { eligible })) {
        return true
      }
    }
  }

  false
}

test "a rule of any kind is accepted just if some counts would meet its conditions" (seed: u64) {
  var rng = random.new(seed), when = List<Condition>()
  for _ in 0..rng.between(2, 5) {
    at_least = rng.below(4)
    when.push(Condition {
      group: if rng.chance(0.7) { "spouses" } else { "renouncers" },
      at_least,
      at_most: if at_least == 0 or rng.chance(0.5) { at_least + rng.below(2) } else { none },
      counts_excluded: rng.chance(0.5),
    })
  }

  var table = read(valid)
  match rng.below(3) {
    0 => table.exclusions[0].when = when
    1 => table.fixed_shares[0].when = when
    else => table.remainders[0].when = when
  }

  expect is_accepted(table) == (could_be_met(when, "spouses") and could_be_met(when, "renouncers"))
}
