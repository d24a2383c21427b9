import ./rules { Condition }
import ./sketch { case_excluding_renouncers, fraction_of, if_any, if_no }

fn rule(id: Str, group: Str, share: Str, when: [Condition] = []) -> FixedShare {
  FixedShare { id, text: "Fixed.", group, when, share: fraction_of(share) }
}

fn awarded(rules: [FixedShare], sketch: Str) -> Text {
  case = case_excluding_renouncers(sketch)
  var found = List<Text>()
  for at, own in award(rules, case) {
    given = own else continue
    found.push("{case.tree.labels([at])}={given.share}:{rules[given.rule].id}")
  }

  found.sorted().join(" ")
}

test "a group's eligible members split its share, unless it's for each of them" {
  sketch = "ed +flo +gia +hel +ida; flo; gia; hel !dead; ida #renounced"
  together = rule("F", "spouses", "1/8")
  expect awarded([together], sketch) == "flo=1/16:F gia=1/16:F"
  expect awarded([FixedShare { ..together, each: true }], sketch) == "flo=1/8:F gia=1/8:F"
}

test "a share with nobody to take it isn't given" {
  expect awarded([rule("F", "spouses", "1/8")], "ed +flo; flo !dead") == ""
}

test "conditions choose between shares" {
  rules = [
    rule("F1", "spouses", "1/8", if_any("descendants")),
    rule("F2", "spouses", "1/4", if_no("descendants")),
  ]

  expect awarded(rules, "ed +flo; flo; bo <ed") == "flo=1/8:F1"
  expect awarded(rules, "ed +flo; flo; bo <ed #renounced") == "flo=1/4:F2"
}

test "two fixed shares for one person are a conflict" {
  rules = [rule("F2", "spouses", "1/4"), rule("F1", "spouses", "1/8", if_any("children"))]
  expect awarded(rules, "ed +flo; flo") == "flo=1/4:F2"
  expect awarded(rules, "ed +flo; flo; bo <ed") fails Referral {
    kind: :rules_conflict,
    message: "Rules F1 and F2 each give flo a fixed share, and the table doesn't say which one holds.",
    rules: ["F1", "F2"],
    people: ["flo"],
    estate: none,
  }
}
