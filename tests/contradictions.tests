// A table that contradicts itself goes back, since it would switch a rule off.

import ../landshare { divide }
import ../src/family
import ../src/rules { Condition, Table }

const valley: [u8] = embed "../samples/valley.json"
const anton: [u8] = embed "../samples/family.json"

// Clara has renounced. Gives the owners, or else the rules that the referral names and its message.
fn verdict(table: Table) -> Text {
  var entered = family.read(anton)
  entered.people[2].facts.push("renounced")
  division = divide(table, entered) catch referral {
    expect referral.kind == :invalid_table
    return "[{referral.rules.join(" ")}] {referral.message}"
  }

  heirs = division.shares.filter(share => share.standing is :inherits)
  heirs.map(share => "{share.name} {share.fraction}").join(", ")
}

// E1 needs at least one spouse, and at most none. Each flag says whether that counts the excluded.
fn with_spouses_limited(least_counts_excluded: Bool, most_counts_excluded: Bool) -> Table {
  var table = rules.read(valley)
  table.exclusions[0].when = [
    Condition { group: "spouses", at_least: 1, counts_excluded: least_counts_excluded },
    Condition { group: "spouses", at_most: 0, counts_excluded: most_counts_excluded },
  ]

  table
}

test "a group can't both have and lack a fact" {
  var table = rules.read(valley)
  table.groups["those who renounced"].lacking.push("renounced")
  expect verdict(table)
    == `[] The group "those who renounced" has the fact "renounced" in both "having" and "lacking".`
}

test "a rule can't need more of a group than it allows" {
  (least, most) = each((false, false), (true, true), (false, true))
  expect verdict(with_spouses_limited(least, most))
    == `[E1] Rule E1 has two conditions on "spouses" that can never both be met.`
}

test "unless the excluded could make up the difference" {
  expect verdict(with_spouses_limited(true, false))
    == "Berta 1/8, Clara 7/16, Goran 7/32, Hana 7/32"
}
