// Worked cases of later births and deaths, all in the sample family of Anton.

import ../landshare { Division, Share, divide, divide_json }
import ../src/family { Family, Person }
import ../src/referral { Referral }
import ../src/rules
import ../src/sketch { events_of }

const valley: [u8] = embed "../samples/valley.json"
const hill: [u8] = embed "../samples/hill.json"
const sample: [u8] = embed "../samples/family.json"

// p2 is Berta, p3 Clara, p4 Dario, p5 Emil, p6 Fenna, p7 Goran, p8 Hana and p9 Ivo.
fn anton(since: Str) -> Family { Family { ..family.read(sample), since: events_of(since) } }

fn with_clara_renouncing(since: Str) -> Family {
  var entered = anton(since)
  entered.people[2].facts.push("renounced")
  entered
}

fn with_jana(since: Str) -> Family {
  var entered = with_clara_renouncing(since)
  entered.people.push(Person { id: "p10", name: "Jana", survived: true, parents: ["p3"] })
  entered
}

fn divided(entered: Family, table: [u8] = valley) -> Division { divide(rules.read(table), entered) }

fn owners(division: Division) -> Text {
  heirs = division.shares.filter(share => share.standing is :inherits)
  heirs.map(share => "{share.name} {share.fraction}").sorted().join(", ")
}

fn chain(division: Division) -> List<Text> {
  (division.estates else []).map(estate => {
    heirs = estate.heirs.map(heir => "{heir.name} {heir.fraction}")
    "{estate.id} {estate.held}: {heirs.join(", ")}"
  })
}

fn share_of(name: Str, division: Division) -> Share {
  division.shares.first_where(share => share.name == name) else panic("everyone is listed")
}

// Lists the amounts and the exclusions that someone is told of, each with its estate and rule.
fn told(name: Str, division: Division) -> List<Text> {
  share_of(name, division).reasons.filter_map(reason => {
    what = if reason.kind is :excluded { "excluded" } else { "{try reason.gives}" }
    "{try reason.estate} {try reason.rule} {what}"
  })
}

const antons_estate = "p1 1: Berta 1/8, Clara 7/16, Goran 7/32, Hana 7/32"

test "the widow's share passes on" {
  division = divided(anton("died p2"))
  expect owners(division) == "Clara 1/2, Goran 1/4, Hana 1/4" and "{division.whole}" == "4"
  expect told("Clara", division) == ["p1 R1 7/16", "p2 R1 1/16"]
  expect chain(division) == [antons_estate, "p2 1/8: Clara 1/16, Goran 1/32, Hana 1/32"]

  berta = share_of("Berta", division)
  expect berta.standing == :died_since and berta.parts.is_zero()
  expect berta.reasons.last()?.text
    == "Berta has since died, and Berta's estate, 1/8 of the plot, passed to Clara, Goran and Hana."
}

test "the order of two deaths changes the shares" {
  division = divided(anton("died p3; died p2"))
  expect owners(division) == "Fenna 89/192, Goran 103/384, Hana 103/384"
  expect chain(division)[1..]
    == ["p3 7/16: Berta 7/96, Fenna 35/96", "p2 19/96: Fenna 19/192, Goran 19/384, Hana 19/384"]

  expect told("Berta", division) == ["p1 F1 1/8", "p3 F3 7/96"]
  expect told("Fenna", division) == ["p3 R1 35/96", "p2 R1 19/192"]
  expect told("Emil", division) == ["p1 E2 excluded", "p3 E3 excluded"]
  expect owners(divided(anton("died p2; died p3"))) == "Fenna 1/2, Goran 1/4, Hana 1/4"
}

test "someone excluded from one estate inherits from another" {
  division = divided(anton("died p6; died p3"))
  expect chain(division)
    == [antons_estate, "p3 7/16: Berta 35/192, Emil 77/384, Goran 7/256, Hana 7/256"]
  expect owners(division) == "Berta 59/192, Emil 77/384, Goran 63/256, Hana 63/256"
  expect told("Emil", division)[0] == "p1 E2 excluded"
  expect share_of("Ivo", division).standing == :excluded
}

test "each death has its own facts" {
  division = divided(with_clara_renouncing("died p2 p7#renounced"))
  expect owners(division) == "Clara 1/16, Fenna 7/16, Goran 7/32, Hana 9/32"
  expect told("Clara", division) == ["p1 E1 excluded", "p2 R1 1/16"]
  expect told("Goran", division) == ["p1 R1 7/32", "p2 E1 excluded"]
}

test "a child inherits only from those who die after the birth" {
  expect owners(divided(with_jana("born p10; died p2 p3#renounced")))
    == "Fenna 15/32, Goran 1/4, Hana 1/4, Jana 1/32"

  division = divided(with_jana("died p2 p3#renounced; born p10"))
  expect owners(division) == "Fenna 1/2, Goran 1/4, Hana 1/4"
  jana = share_of("Jana", division)
  expect jana.standing == :no_share
  expect jana.reasons.map(reason => reason.text)
    == ["Jana was not yet born when Anton died.", "Jana was not yet born when Berta died."]
}

test "land leaves the bloodline through a husband" {
  var entered = anton("died p3; died p11")
  entered.people.push(Person { id: "p11", name: "Karl", survived: true, spouses: ["p3"] })
  entered.people.push(Person { id: "p12", name: "Lena", survived: true, parents: ["p11"] })
  division = divided(entered)
  expect owners(division) == "Berta 19/96, Fenna 119/384, Goran 7/32, Hana 7/32, Lena 7/128"
  expect told("Lena", division) == ["p11 R1 7/128"]
}

test "a later estate with no heir sends the case back, unless it's empty" {
  expect divided(anton("died p7"), hill) fails Referral {
    kind: :no_heir,
    message: `Goran's estate can't be divided. No heir is found for 1/9 of the plot. Rule H5 finds `
      + `nobody eligible through "children". Rule H6 finds nobody eligible through "spouses".`,
    estate: "p7",
    ..,
  }

  division = divided(anton("died p6"), hill)
  expect share_of("Fenna", division).standing == :died_since
  expect owners(division) == "Berta 1/3, Clara 2/9, Goran 1/9, Hana 1/9, Ivo 2/9"
}

test "a list that can't have happened is refused" {
  (since, people) = each(
    ("died p4", "p4"),
    ("died p2; died p2", "p2"),
    ("born p3", "p3 p6"),
    ("died p6 p3#renonced", "p3"),
    // Goran's estate has no heir under the hill table, but the slip is what the clerk hears of.
    ("died p7; died p7", "p7"),
  )

  _ = divided(anton(since), each(valley, hill)) catch referral {
    expect referral.kind == :invalid_family and referral.estate is none
    expect referral.people.join(" ") == people
    return
  }

  panic("the list was accepted")
}

test "the first estate is named too, even if only births follow it" {
  expect chain(divided(anton("born p6"))) == [antons_estate]

  var entered = anton("born p3; born p6; born p5; born p9; born p7; born p8")
  entered.people[4].facts = []  // Emil can't be disinherited before he is born.
  expect divided(entered) fails Referral { kind: :no_heir, estate: "p1", .. }
}

fn answer_with(since: Str) -> Text {
  divide_json(valley, sample.replace(`"deceased"`, `"since": ` + since + `, "deceased"`))
}

test "an empty list changes nothing, and no estate is mentioned" {
  expect answer_with("[]") == divide_json(valley, sample)
  expect not answer_with("[]").contains("estate")
}

test "the chain of title travels as JSON" {
  expect answer_with(`[{"died": "p2", "facts": {"p7": ["renounced"]}}]`).ends_with(
    `{"id":"p2","name":"Berta","held":"1/8","heirs":[{"id":"p3","name":"Clara","fraction":"1/16"},`
      + `{"id":"p8","name":"Hana","fraction":"1/16"}]}]}}`
  )
}

test "nothing in a death's JSON is skipped or overwritten" {
  death = each(
    `{"died": "p2", "fact": {"p3": ["renounced"]}}`,
    `{"died": "p2", "facts": {"p3": ["renounced"], "p3": []}}`,
    `{"died": "p2", "facts": ["renounced"]}`,
    `{"died": "p2", "died": "p3"}`,
  )

  expect answer_with("[{death}]")
    .starts_with(`{"referral":{"kind":"invalid_family","message":"The family can't be read`)
}
