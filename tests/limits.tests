// Likely slips and uneven results that get no warning. README.md lists them among the limits.

import ../landshare { divide }
import ../src/family { Family, Person }
import ../src/samples { anton, entry_of, valley }
import ../src/sketch { family_of }
import ./answers { metres, owners, share_named }

test "a child entered with only the widow as a parent is taken for a stepchild" {
  var entered = anton()
  entry_of(edit entered, "p3").parents = ["p2"]
  division = divide(valley(), entered)
  expect owners(division) == "Berta 1/8, Goran 7/16, Hana 7/16"

  share = share_named(each("Clara", "Fenna"), division)
  expect share.standing == :no_share and share.reasons.map(reason => reason.kind) == [:no_rule]
}

test "a relative who is entered twice gets two shares" {
  var entered = anton()
  entered.people.push(Person { ..entry_of(entered, "p3"), id: "p11" })
  expect owners(divide(valley(), entered))
    == "Berta 1/8, Clara 7/24, Clara 7/24, Goran 7/48, Hana 7/48"
}

test "square metres aren't evened among the lines of brothers and sisters" {
  var sketch = "Anton <pa; pa !dead; Ada <pa; Bo <pa !dead; Cy <pa !dead"
  for n in 0..6 { sketch += "; B{n} <Bo; C{n} <Cy" }

  division = divide(valley(), Family { ..family_of(sketch), area: 1008 })
  expect "{share_named("Ada", division).fraction}" == "5/9"
  expect division.shares.count(share => "{share.fraction}" == "1/27") == 12
  expect metres(division)
    == "Ada 560, B0 38, B1 38, B2 38, B3 38, B4 37, B5 37, C0 37, C1 37, C2 37, C3 37, C4 37, C5 37"
}
