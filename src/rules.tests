test "a condition includes both of its limits" {
  count = each(0..5)
  expect Condition { group: "g", at_least: 2, at_most: 3 }.allows(count) == (count is 2 | 3)
}
