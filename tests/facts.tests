// Where a fact may be entered. One that could never count sends the family back.

import random

import ../landshare { divide }
import ../src/family { Family }
import ../src/input { read_family }
import ../src/rules { Table }
import ../src/samples { anton, later, later_json, valley, with_own_facts, with_since }
import ./answers { owners, refusal }
import ./generators { random_later_case }

fn slip_in(entered: Family) -> Text { refusal(:invalid_family, valley(), entered) }

const advice = ` A fact about Anton's estate belongs on the relative's own entry, and one about a `
  + `later estate belongs with that death in "since".`

test "a fact about the person whose estate it is goes back" {
  expect slip_in(with_own_facts(each(anton(), later()), "p1", ["renounced"]))
    == `[p1] Anton is entered as "renounced" for their own estate.` + advice
  expect slip_in(with_since(later(), "born p10; died p3 p3#renounced; died p2 p7#renounced"))
    == `[p3] Clara is entered as "renounced" for their own estate.` + advice
}

test "so does a fact about someone who wasn't born yet" {
  expect slip_in(with_own_facts(later(), "p10", ["renounced"]))
    == `[p10] Jana is entered as "renounced" for Anton's estate, but wasn't born yet.` + advice
  expect slip_in(with_since(later(), "died p3 p10#renounced; born p10; died p2 p7#renounced"))
    == `[p10] Jana is entered as "renounced" for Clara's estate, but wasn't born yet.` + advice
}

test "both go back even at a death that leaves no estate" {
  expect slip_in(with_since(later(), "died p9 p9#disinherited"))
    == `[p9] Ivo is entered as "disinherited" for their own estate.` + advice
  expect slip_in(with_since(later(), "died p9 p10#renounced; born p10"))
    == `[p10] Jana is entered as "renounced" for Ivo's estate, but wasn't born yet.` + advice
}

test "an empty list counts as no facts" {
  death = `{"died": "p3", "facts": {"p10": ["renounced"], "p3": []}}`
  entered = read_family(later_json.replace(`{"died": "p3"}`, death))
  expect owners(divide(valley(), entered)) == "Fenna 53/128, Goran 7/32, Hana 61/192, Jana 19/384"
}

fn with_birth_facts(facts: Str) -> Family {
  read_family(later_json.replace(`"born": "p10"`, `"born": "p10", "facts": ` + facts))
}

test "a birth's facts may be empty, but can't name anyone, even with an empty list" {
  expect slip_in(with_birth_facts(`{"p3": []}`))
    == "[p10] Jana is born with facts, which only a death may have."
  expect owners(divide(valley(), with_birth_facts(`{}`)))
    == "Fenna 89/384, Goran 7/32, Hana 61/192, Jana 89/384"
}

test "a fact about someone who died earlier counts" {
  entered = with_own_facts(anton(), "p4", ["disinherited"])
  expect owners(divide(valley(), entered)) == "Berta 1/8, Clara 7/8"
}

// `id` is the only person who may have a fact in the wrong place.
fn is_refused(table: Table, entered: Family, id: Str) -> Bool {
  _ = divide(table, entered) catch referral {
    if referral.kind is not :invalid_family { return false }
    expect referral.people == [id] and referral.message.contains(`"red"`)
    return true
  }

  false
}

test "a death takes facts about everyone else who has been born, and nobody else" (seed: u64) {
  var rng = random.new(seed)
  (table, sound) = random_later_case(edit rng)
  at = rng.below(sound.people.size)
  id = sound.people[at].id

  var is_born = not sound.since.any(event => event.born == id), entered = copy sound
  entered.people[at].facts = ["red"]
  expect is_refused(table, entered, id) == (id == sound.deceased or not is_born)

  for index, event in sound.since {
    if event.born == id { is_born = true }
    if event.died is none { continue }
    entered = copy sound
    entered.since[index].facts[id] = ["red"]
    expect is_refused(table, entered, id) == (event.died == id or not is_born)
  }
}
