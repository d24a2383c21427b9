// A table that contradicts itself goes back, since it would switch a rule off.

import ../landshare { divide }
import ../src/rules { Condition, Table }
import ../src/samples { clara_renounced, valley }
import ./answers { owners, refusal }

// E1 needs at least one spouse, and at most none. Each flag says whether that counts the excluded.
fn with_spouses_limited(least_counts_excluded: Bool, most_counts_excluded: Bool) -> Table {
  var table = valley()
  table.exclusions[0].when = [
    Condition { group: "spouses", at_least: 1, counts_excluded: least_counts_excluded },
    Condition { group: "spouses", at_most: 0, counts_excluded: most_counts_excluded },
  ]

  table
}

test "a group can't both have and lack a fact" {
  var table = valley()
  table.groups["those who renounced"].lacking.push("renounced")
  expect refusal(:invalid_table, table, clara_renounced())
    == `[] The group "those who renounced" has the fact "renounced" in both "having" and "lacking".`
}

test "a rule can't need more of a group than it allows" {
  (least, most) = each((false, false), (true, true), (false, true))
  expect refusal(:invalid_table, with_spouses_limited(least, most), clara_renounced())
    == `[E1] Rule E1 has two conditions on "spouses" that can never both be met.`
}

test "unless the excluded could make up the difference" {
  expect owners(divide(with_spouses_limited(true, false), clara_renounced()))
    == "Berta 1/8, Clara 7/16, Goran 7/32, Hana 7/32"
}
