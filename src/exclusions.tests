import ./rules { Condition }
import ./sketch { bare_table, if_any, if_no, tree_of }

fn rule(id: Str, group: Str, when: [Condition] = []) -> Exclusion {
  Exclusion { id, text: "Out.", group, when }
}

// Lists the bars, as in "bo:E1 cy:E1<bo".
fn excluded(rules: [Exclusion], sketch: Str) -> Text {
  tree = tree_of(sketch)
  verdicts = settle(rules, tree, Groups.new(bare_table(), tree))
  var found = List<Text>()
  for at, member in tree.members {
    expect verdicts.is_eligible[at] == (member.person.survived and verdicts.bars[at].is_empty())
    for bar in verdicts.bars[at] {
      through = if bar.forebear is some(forebear) { "<{tree.members[forebear].label}" } else { "" }
      found.push("{member.label}:{rules[bar.rule].id}{through}")
    }
  }

  found.sorted().join(" ")
}

test "someone who is excluded excludes nobody, whichever rule is listed first" {
  var rules: List<Exclusion> = [
    rule("E1", "siblings", if_any("children")),
    rule("E2", "renouncers"),
  ]
  if each(false, true) { rules.reverse() }
  expect excluded(rules, "ed <pa; pa; sis <pa; bo <ed") == "sis:E1"
  expect excluded(rules, "ed <pa; pa; sis <pa; bo <ed #renounced") == "bo:E2"
}

test "every rule that excludes someone is recorded" {
  rules = [rule("E1", "children"), rule("E2", "renouncers")]
  expect excluded(rules, "ed; bo <ed #renounced") == "bo:E1 bo:E2"
}

test "a rule reaches descendants only if it says so, even those of someone who has died" {
  sketch = "ed; bo <ed #renounced !dead; cy <bo; di <cy; al <ed"
  plain = rule("E", "renouncers")
  expect excluded([plain], sketch) == ""
  expect excluded([Exclusion { ..plain, descendants_too: true }], sketch) == "cy:E<bo di:E<bo"
}

test "excluding a parent's descendants spares the deceased's own" {
  rules = [Exclusion { ..rule("E", "parents"), descendants_too: true }]
  expect excluded(rules, "ed <pa; pa; sis <pa; bo <ed") == "pa:E sis:E<pa"
}

test "rules that wait on each other conflict, but only for a family that they leave in doubt" {
  rules = [
    rule("E1", "spouses", if_any("parents")),
    rule("E2", "parents", if_any("spouses")),
    rule("E3", "renouncers"),
  ]

  expect excluded(rules, "ed <pa +flo; pa; flo") fails Referral {
    kind: :rules_conflict,
    message: "The table doesn't settle whether to exclude pa and flo, since the conditions of E1 "
      + "and E2 depend on that very answer.",
    rules: ["E1", "E2"],
    people: ["pa", "flo"],
    estate: none,
  }

  expect excluded(rules, "ed +flo; flo") == ""
  expect excluded(rules, "ed <pa +flo; pa #renounced; flo") == "pa:E2 pa:E3"
}

test "a rule that turns on its own outcome is a conflict" {
  rules = [rule("E", "children", each(if_any("children"), if_no("children")))]
  expect excluded(rules, "ed; bo <ed") fails Referral { kind: :rules_conflict, .. }
}

test "a rule may count those whom it excludes, if it says so" {
  when = [Condition { group: "spouses", at_least: 2, counts_excluded: true }]
  expect excluded([rule("E", "spouses", when)], "ed +flo +gia; flo; gia") == "flo:E gia:E"
}
