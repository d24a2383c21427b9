// Which slip the clerk hears of, when the input has several.

import ../landshare { divide }
import ../src/samples { entry_of, later, valley, with_own_facts, with_since }
import ./answers { owners, refusal }

test "links come first, then the table, the later deaths, misplaced facts and unlisted ones" {
  var table = valley()
  table.exclusions[0].group = "gone"
  var entered = with_since(later(), "born p10; died p3; died p2 p7#renonced")
  entry_of(edit entered, "p9").parents = ["p55"]
  entered = with_own_facts(entered, "p10", ["renounced"])
  entered = with_own_facts(entered, "p5", ["disinherted"])
  expect refusal(:invalid_family, table, entered)
    == `[p9] The entry for "p9" names "p55", who isn't among the people.`

  entry_of(edit entered, "p9").parents = ["p5"]
  expect refusal(:invalid_table, table, entered)
    == `[E1] Rule E1 uses the group "gone", which the table doesn't define.`

  table = valley()
  expect refusal(:invalid_family, table, entered)
    == `[p7] Goran is entered as "renonced" at the death of Berta, and the table doesn't list that `
      + "as a fact."

  entered.since = later().since
  expect refusal(:invalid_family, table, entered)
    .starts_with(`[p10] Jana is entered as "renounced" for Anton's estate, but wasn't born yet.`)

  entered = with_own_facts(entered, "p10", [])
  expect refusal(:invalid_family, table, entered)
    == `[p5] Emil is entered as "disinherted", which the table doesn't list as a fact.`

  entered = with_own_facts(entered, "p5", ["disinherited"])
  expect owners(divide(table, entered)) == "Fenna 89/384, Goran 7/32, Hana 61/192, Jana 89/384"
}
