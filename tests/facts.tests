// Where a fact may be entered. One that could never count sends the family back.

import random

import ../landshare { divide }
import ../src/family { Family }
import ../src/rules
import ../src/sketch { events_of }
import ./cases { random_later_case }

const valley: [u8] = embed "../samples/valley.json"
const anton: [u8] = embed "../samples/family.json"
const later: [u8] = embed "../samples/later.json"

// p1 is Anton, p2 Berta, p3 Clara, p4 Dario, p7 Goran, p9 Ivo and p10 Jana.
fn with_own_fact(source: [u8], id: Str, fact: Str) -> Family {
  var entered = family.read(source)
  for edit person in entered.people {
    if person.id == id { person.facts.push(fact) }
  }

  entered
}

fn with_since(sketch: Str) -> Family { Family { ..family.read(later), since: events_of(sketch) } }

// Gives the owners, or else the ids that the referral names and its message.
fn verdict(entered: Family) -> Text {
  division = divide(rules.read(valley), entered) catch referral {
    expect referral.kind == :invalid_family and referral.estate is none
    return "{referral.people.join(" ")}: {referral.message}"
  }

  heirs = division.shares.filter(share => share.standing is :inherits)
  heirs.map(share => "{share.name} {share.fraction}").sorted().join(", ")
}

const advice = ` A fact about Anton's estate belongs on the relative's own entry, and one about a `
  + `later estate belongs with that death in "since".`

test "a fact about the person whose estate it is goes back" {
  expect verdict(with_own_fact(each(anton, later), "p1", "renounced"))
    == `p1: Anton is entered as "renounced" for their own estate.` + advice
  expect verdict(with_since("born p10; died p3 p3#renounced; died p2 p7#renounced"))
    == `p3: Clara is entered as "renounced" for their own estate.` + advice
}

test "so does a fact about someone who wasn't born yet" {
  expect verdict(with_own_fact(later, "p10", "renounced"))
    == `p10: Jana is entered as "renounced" for Anton's estate, but wasn't born yet.` + advice
  expect verdict(with_since("died p3 p10#renounced; born p10; died p2 p7#renounced"))
    == `p10: Jana is entered as "renounced" for Clara's estate, but wasn't born yet.` + advice
}

test "both go back even at a death that leaves no estate" {
  expect verdict(with_since("died p9 p9#disinherited"))
    == `p9: Ivo is entered as "disinherited" for their own estate.` + advice
  expect verdict(with_since("died p9 p10#renounced; born p10"))
    == `p10: Jana is entered as "renounced" for Ivo's estate, but wasn't born yet.` + advice
}

test "an empty list counts as no facts" {
  death = `{"died": "p3", "facts": {"p10": ["renounced"], "p3": []}}`
  expect verdict(family.read(later.replace(`{"died": "p3"}`, death)))
    == "Fenna 53/128, Goran 7/32, Hana 61/192, Jana 19/384"
}

test "a fact about someone who died earlier counts" {
  expect verdict(with_own_fact(anton, "p4", "disinherited")) == "Berta 1/8, Clara 7/8"
}

// `id` is the only person who may have a fact in the wrong place.
fn is_refused(table: rules.Table, entered: Family, id: Str) -> Bool {
  _ = divide(table, entered) catch referral {
    if referral.kind is not :invalid_family { return false }
    expect referral.people == [id] and referral.message.contains(`"red"`)
    return true
  }

  false
}

test "a death takes facts about everyone else who has been born, and nobody else" (seed: u64) {
  var rng = random.new(seed)
  (table, sound) = random_later_case(edit rng)
  at = rng.below(sound.people.size)
  id = sound.people[at].id

  var is_born = not sound.since.any(event => event.born == id), entered = copy sound
  entered.people[at].facts = ["red"]
  expect is_refused(table, entered, id) == (id == sound.deceased or not is_born)

  for index, event in sound.since {
    if event.born == id { is_born = true }
    if event.died is none { continue }
    entered = copy sound
    entered.since[index].facts[id] = ["red"]
    expect is_refused(table, entered, id) == (event.died == id or not is_born)
  }
}
