// Worked cases of a plot with an area, from the family's JSON to the answer.

import ../landshare { Division, divide, divide_json }
import ../src/area { Area }
import ../src/family { Family }
import ../src/input { read_family }
import ../src/rules { Table }
import ../src/samples {
  anton, anton_json, entry_of, hill, later_json, valley, valley_json, widow_json,
}
import ../src/sketch { family_of }
import ./answers { metres, owners, share_named }

const only_clara = `{"deceased":"p1","people":[{"id":"p1","name":"Anton","survived":false},`
  + `{"id":"p3","name":"Clara","survived":true,"parents":["p1"]}]}`

fn with_area(source: [u8], area: Str) -> List<u8> { concat([`{"area":`, area, ",", source[1..]]) }

fn divided(source: [u8], table: Table = valley()) -> Division { divide(table, read_family(source)) }

test "each share is given in square metres" {
  division = divided(with_area(anton_json, "3200"))
  expect metres(division) == "Berta 400, Clara 1400, Goran 700, Hana 700" and division.area == 3200
}

test "so it is under the hill table" {
  expect metres(divided(with_area(anton_json, "900"), hill()))
    == "Berta 300, Clara 200, Goran 100, Hana 100, Ivo 200"
}

test "after later deaths they're today's holdings, and the chain of title stays as it is" {
  division = divided(with_area(later_json, "7680"))
  expect metres(division) == "Jana 1780, Fenna 1780, Goran 1680, Hana 2440"
  expect division.estates == divided(later_json).estates
}

test "the largest area" {
  expect metres(divided(with_area(anton_json, "1000000000")))
    == "Berta 125000000, Clara 437500000, Goran 218750000, Hana 218750000"
}

test "the smallest area, as it travels in JSON" {
  expect divide_json(valley_json, with_area(only_clara, "1")).starts_with(
    `{"division":{"whole":"1","area":1,"shares":[{"id":"p3","name":"Clara","standing":"inherits",`
      + `"fraction":"1","parts":"1","area":1,"reasons":`
  )
}

test "shares that don't come out whole still add up to the area" {
  // These are exactly 125, 437.5, 218.75 and 218.75.
  expect metres(divided(with_area(anton_json, "1000")))
    == "Berta 125, Clara 437, Goran 219, Hana 219"

  // Goran and Hana each have 3.5, and tie for the last metre.
  expect metres(divided(with_area(anton_json, "16"))) == "Berta 2, Clara 7, Goran 4, Hana 3"
}

test "so they do after later deaths" {
  expect metres(divided(with_area(later_json, "1000")))
    == "Jana 232, Fenna 232, Goran 219, Hana 317"
}

test "so they do when the fixed shares are reduced" {
  var entered = Family { ..anton(), area: 1000 }
  for id in ["p3", "p6", "p7"] { entry_of(edit entered, id).facts = ["farms the plot"] }

  division = divide(hill(), entered)
  expect share_named("Berta", division).reasons[1].text.contains("add up to 23/15 times the plot")
  expect owners(division) == "Berta 5/23, Clara 6/23, Fenna 6/23, Goran 6/23"
  expect metres(division) == "Berta 217, Clara 261, Fenna 261, Goran 261"
  expect share_named("Hana", division).reasons.map(reason => reason.kind) == [:nothing_left]
}

fn measured(sketch: Str, area: Area) -> Text {
  metres(divide(valley(), Family { ..family_of(sketch), area }))
}

test "equal branches get equal square metres" {
  var sketch = "Anton; Ada <Anton; Bo <Anton !dead; Cy <Anton !dead"
  for n in 0..6 { sketch += "; B{n} <Bo; C{n} <Cy" }

  (area, fourth) = each((999, 55), (1000, 56))
  expect measured(sketch, area)
    == "Ada 333, B0 56, B1 56, B2 56, B3 {fourth}, B4 55, B5 55, "
      + "C0 56, C1 56, C2 56, C3 55, C4 55, C5 55"
}

test "someone who descends from two of the children is a branch alone" {
  // Each of the four has exactly 1.5, so bo's two have 3 and so do cy's. ab has exactly 3.
  sketch = "ed; bo <ed !dead; cy <ed !dead; ab <bo <cy; b1 <bo; b2 <bo; c1 <cy; c2 <cy"
  expect measured(sketch, 9) == "ab 3, b1 2, b2 1, c1 2, c2 1"

  // Now ab has 3.67, and doesn't keep either branch from a metre that's left.
  expect measured(sketch, 11) == "ab 3, b1 2, b2 2, c1 2, c2 2"
}

test "any other area is refused, with what's allowed" {
  area = each(
    "0",
    "-5",
    "12.5",
    `"3200"`,
    "1000000001",
    "null",
    "true",
    "[3200]",
    `{"m2":3200}`,
    `""`,
    "-0",
    "3.000",
    "3e3",
    "1e999",
    "18446744073709554816",
  )

  expect divide_json(valley_json, with_area(anton_json, area))
    == `{"referral":{"kind":"invalid_family","message":"The area must be a whole number of square `
      + `metres, from 1 to 1,000,000,000, written in digits alone.","rules":[],"people":[]}}`
}

test "so is a second area" {
  expect divide_json(valley_json, with_area(with_area(anton_json, "3200"), "900"))
    .contains(`The family can't be read: \"area\": appears twice`)
}

test "a case that goes back does so for the same reason" {
  answer = divide_json(valley_json, with_area(widow_json, "500"))
  expect answer.starts_with(`{"referral":{"kind":"no_heir"`)
    and answer == divide_json(valley_json, widow_json)
}

test "with no area, the answer has none" {
  answer = divide_json(valley_json, each(anton_json, later_json))
  expect answer.starts_with(`{"division":`) and not answer.contains("area")
}

test "refusing a null area doesn't refuse a null in a birth or a death" {
  expect divided(later_json.replace(`{"born": "p10"}`, `{"born": "p10", "died": null}`))
    == divided(later_json)
}
