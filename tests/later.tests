// Worked cases of later births and deaths, all in the sample family of Anton.

import ../landshare { Division, divide, divide_json }
import ../src/family { Family, Person }
import ../src/referral { Referral }
import ../src/samples {
  anton, anton_json, clara_renounced, hill, valley, valley_json, with_own_facts, with_since,
}
import ./answers { owners, refusal, share_named }

fn with_jana(since: Str) -> Family {
  var entered = with_since(clara_renounced(), since)
  entered.people.push(Person { id: "p10", name: "Jana", survived: true, parents: ["p3"] })
  entered
}

fn chain(division: Division) -> List<Text> {
  (division.estates else []).map(estate => {
    heirs = estate.heirs.map(heir => "{heir.name} {heir.fraction}")
    "{estate.id} {estate.held}: {heirs.join(", ")}"
  })
}

// Lists the amounts and the exclusions that someone is told of, each with its estate and rule.
fn told(name: Str, division: Division) -> List<Text> {
  share_named(name, division).reasons.filter_map(reason => {
    what = if reason.kind is :excluded { "excluded" } else { "{try reason.gives}" }
    "{try reason.estate} {try reason.rule} {what}"
  })
}

const antons_estate = "p1 1: Berta 1/8, Clara 7/16, Goran 7/32, Hana 7/32"

test "the widow's share passes on" {
  division = divide(valley(), with_since(anton(), "died p2"))
  expect owners(division) == "Clara 1/2, Goran 1/4, Hana 1/4" and "{division.whole}" == "4"
  expect told("Clara", division) == ["p1 R1 7/16", "p2 R1 1/16"]
  expect chain(division) == [antons_estate, "p2 1/8: Clara 1/16, Goran 1/32, Hana 1/32"]

  berta = share_named("Berta", division)
  expect berta.standing == :died_since and berta.parts.is_zero()
  expect berta.reasons.last()?.text
    == "Berta has since died, and Berta's estate, 1/8 of the plot, passed to Clara, Goran and Hana."
}

test "the order of two deaths changes the shares" {
  division = divide(valley(), with_since(anton(), "died p3; died p2"))
  expect owners(division) == "Fenna 89/192, Goran 103/384, Hana 103/384"
  expect chain(division)[1..]
    == ["p3 7/16: Berta 7/96, Fenna 35/96", "p2 19/96: Fenna 19/192, Goran 19/384, Hana 19/384"]

  expect told("Berta", division) == ["p1 F1 1/8", "p3 F3 7/96"]
  expect told("Fenna", division) == ["p3 R1 35/96", "p2 R1 19/192"]
  expect told("Emil", division) == ["p1 E2 excluded", "p3 E3 excluded"]
  expect owners(divide(valley(), with_since(anton(), "died p2; died p3")))
    == "Fenna 1/2, Goran 1/4, Hana 1/4"
}

test "someone excluded from one estate inherits from another" {
  division = divide(valley(), with_since(anton(), "died p6; died p3"))
  expect chain(division)
    == [antons_estate, "p3 7/16: Berta 35/192, Emil 77/384, Goran 7/256, Hana 7/256"]
  expect owners(division) == "Berta 59/192, Emil 77/384, Goran 63/256, Hana 63/256"
  expect told("Emil", division)[0] == "p1 E2 excluded"
  expect share_named("Ivo", division).standing == :excluded
}

test "each death has its own facts" {
  division = divide(valley(), with_since(clara_renounced(), "died p2 p7#renounced"))
  expect owners(division) == "Clara 1/16, Fenna 7/16, Goran 7/32, Hana 9/32"
  expect told("Clara", division) == ["p1 E1 excluded", "p2 R1 1/16"]
  expect told("Goran", division) == ["p1 R1 7/32", "p2 E1 excluded"]
}

test "a child inherits only from those who die after the birth" {
  expect owners(divide(valley(), with_jana("born p10; died p2 p3#renounced")))
    == "Fenna 15/32, Goran 1/4, Hana 1/4, Jana 1/32"

  division = divide(valley(), with_jana("died p2 p3#renounced; born p10"))
  expect owners(division) == "Fenna 1/2, Goran 1/4, Hana 1/4"
  jana = share_named("Jana", division)
  expect jana.standing == :no_share
  expect jana.reasons.map(reason => reason.text)
    == ["Jana was not yet born when Anton died.", "Jana was not yet born when Berta died."]
}

test "land leaves the bloodline through a husband" {
  var entered = with_since(anton(), "died p3; died p11")
  entered.people.push(Person { id: "p11", name: "Karl", survived: true, spouses: ["p3"] })
  entered.people.push(Person { id: "p12", name: "Lena", survived: true, parents: ["p11"] })
  division = divide(valley(), entered)
  expect owners(division) == "Berta 19/96, Fenna 119/384, Goran 7/32, Hana 7/32, Lena 7/128"
  expect told("Lena", division) == ["p11 R1 7/128"]
}

test "a later estate with no heir sends the case back, unless it's empty" {
  expect divide(hill(), with_since(anton(), "died p7")) fails Referral {
    kind: :no_heir,
    message: `Goran's estate can't be divided. No heir is found for 1/9 of the plot. Rule H5 finds `
      + `nobody eligible through "children". Rule H6 finds nobody eligible through "spouses".`,
    estate: "p7",
    ..,
  }

  division = divide(hill(), with_since(anton(), "died p6"))
  expect share_named("Fenna", division).standing == :died_since
  expect owners(division) == "Berta 1/3, Clara 2/9, Goran 1/9, Hana 1/9, Ivo 2/9"
}

test "a list that can't have happened is refused" {
  (since, people) = each(
    ("died p4", "p4"),
    ("died p2; died p2", "p2"),
    ("born p3", "p3 p6"),
    ("died p6 p3#renonced", "p3"),
    // Goran's estate has no heir under the hill table, but the slip is what the clerk hears of.
    ("died p7; died p7", "p7"),
  )

  expect refusal(:invalid_family, each(valley(), hill()), with_since(anton(), since))
    .starts_with("[{people}] ")
}

test "the first estate is named too, even if only births follow it" {
  expect chain(divide(valley(), with_since(anton(), "born p6"))) == [antons_estate]

  var entered = with_since(anton(), "born p3; born p6; born p5; born p9; born p7; born p8")
  entered = with_own_facts(entered, "p5", [])  // Emil can't be disinherited before he is born.
  expect divide(valley(), entered) fails Referral { kind: :no_heir, estate: "p1", .. }
}

fn answer_with(since: Str) -> Text {
  divide_json(valley_json, anton_json.replace(`"deceased"`, `"since": ` + since + `, "deceased"`))
}

test "an empty list changes nothing, and no estate is mentioned" {
  expect answer_with("[]") == divide_json(valley_json, anton_json)
  expect not answer_with("[]").contains("estate")
}

test "the chain of title travels as JSON" {
  expect answer_with(`[{"died": "p2", "facts": {"p7": ["renounced"]}}]`).ends_with(
    `{"id":"p2","name":"Berta","held":"1/8","heirs":[{"id":"p3","name":"Clara","fraction":"1/16"},`
      + `{"id":"p8","name":"Hana","fraction":"1/16"}]}]}}`
  )
}

test "nothing in a death's JSON is skipped or overwritten" {
  death = each(
    `{"died": "p2", "fact": {"p3": ["renounced"]}}`,
    `{"died": "p2", "facts": {"p3": ["renounced"], "p3": []}}`,
    `{"died": "p2", "facts": ["renounced"]}`,
    `{"died": "p2", "died": "p3"}`,
  )

  expect answer_with("[{death}]")
    .starts_with(`{"referral":{"kind":"invalid_family","message":"The family can't be read`)
}
