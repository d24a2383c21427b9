import ./sketch { case_excluding_renouncers }

test "an unmet condition is explained by the limit that was missed, and whom it counts" {
  (condition, words) = each(
    (
      Condition { group: "children", at_least: 3, at_most: 4 },
      `at least 3 eligible "children", and this family has 2`,
    ),
    (
      Condition { group: "children", at_least: 1, at_most: 1 },
      `at most 1 eligible "children", and this family has 2`,
    ),
    (
      Condition { group: "children", at_most: 2, counts_excluded: true },
      `at most 2 surviving "children", and this family has 3`,
    ),
  )

  case = case_excluding_renouncers("ed; al <ed; bo <ed; cy <ed #renounced; di <ed !dead")
  expect case.why_unmet(condition) == "needs {words}"
}
