// The rules in NOTES.md, tried on made-up cases.

import big { Nat }
import random { Rng }

import ../landshare { divide }
import ../src/area { Area }
import ../src/family { Family }
import ../src/fraction { Fraction, over_common_denominator }
import ../src/plot { sum_of }
import ../src/rules { Table }
import ./generators { random_family, random_later_case, random_table }

// Half of these have later births and deaths, and half have an area.
fn random_case(edit rng: Rng) -> (Table, Family) {
  var (table, family) = if rng.chance(0.5) {
    random_later_case(edit rng)
  } else {
    (random_table(edit rng), random_family(edit rng))
  }

  if rng.chance(0.5) { family.area = random_area(edit rng) }
  (table, family)
}

fn random_area(edit rng: Rng) -> Area {
  rng.between(1, if rng.chance(0.5) { 20 } else { 1_000_000_000 })
}

fn answer(table: Table, family: Family) -> Text {
  "{divide(table, family)}" catch referral { "{referral.kind}: {referral.message}" }
}

// Gives just who gets what, by name, or else the kind of referral.
fn gist(table: Table, family: Family) -> Text {
  division = divide(table, family) catch referral { return referral.kind.name }
  division.shares
    .map(share => "{share.name} {share.standing} {share.fraction} {share.area else -1}")
    .sorted()
    .join(", ")
}

test "the order of entry changes nothing, not even a word" (seed: u64) {
  var rng = random.new(seed)
  var (table, family) = random_case(edit rng)

  // This may spoil the tree.
  if rng.chance(0.1) { family.people[0].parents.push("p{rng.below(12)}") }

  // So may this, with ids that are blank or shared.
  if rng.chance(0.2) {
    for edit person in family.people {
      if rng.chance(0.3) {
        person.id = if rng.chance(0.5) { "" } else { "p0" }
      }
    }
  }

  // And this may spoil the list of births and deaths.
  if rng.chance(0.2) { rng.shuffle(edit family.since) }

  before = answer(table, family)

  rng.shuffle(edit family.people)
  for edit person in family.people { rng.shuffle(edit person.parents) }
  for edit event in family.since {
    event.facts = Map.of(event.facts.keys().reversed(), id => (id, event.facts[id]))
  }

  expect answer(table, family) == before
}

// A service may well number the relatives as they're entered.
test "neither the ids nor the order of the rules change who inherits" (seed: u64) {
  var rng = random.new(seed)
  var (table, family) = random_case(edit rng)
  before = gist(table, family)

  var ids = family.people.map(person => person.id)
  rng.shuffle(edit ids)
  renamed = Map.of_pairs(List.filled_by(ids.size, at => (family.people[at].id, ids[at])))
  family.deceased = renamed[family.deceased]
  for edit person in family.people {
    person.id = renamed[person.id]
    person.parents = person.parents.map(id => renamed[id])
    person.spouses = person.spouses.map(id => renamed[id])
  }

  for edit event in family.since {
    event.born = event.born.map(id => renamed[id])
    event.died = event.died.map(id => renamed[id])
    event.facts = Map.of(event.facts.keys(), id => (renamed[id], event.facts[id]))
  }

  rng.shuffle(edit table.exclusions)
  rng.shuffle(edit table.fixed_shares)
  rng.shuffle(edit table.remainders)
  expect gist(table, family) == before
}

test "every relative has reasons, which account for exactly their share" (seed: u64) {
  var rng = random.new(seed)
  (table, family) = random_case(edit rng)
  division = divide(table, family) catch _ { return }

  relatives = family.people.map(person => person.id).filter(id => id != family.deceased)
  expect division.shares.map(share => share.id) == relatives.sorted()
  expect sum_of(division.shares.map(share => share.parts)) == division.whole
  for share in division.shares {
    given = over_common_denominator(share.reasons.filter_map(reason => reason.gives))
    if share.standing is :died_since {
      // All that they received was their estate.
      held =
        division.estates?.first_where(estate => estate.id == share.id)?.held else Fraction.zero()
      expect Fraction.new(sum_of(given.numerators), given.denominator) == held
    } else {
      expect sum_of(given.numerators).mul(division.whole) == share.parts.mul(given.denominator)
    }

    expect not share.reasons.is_empty()
  }
}

test "the whole is the least one that gives everyone whole parts" (seed: u64) {
  var rng = random.new(seed)
  (table, family) = random_case(edit rng)
  division = divide(table, family) catch _ { return }

  var common = division.whole
  for share in division.shares { common = common.gcd(share.parts) }
  expect "{common}" == "1"
}

test "an area changes nothing else in a division, or in a referral" (seed: u64) {
  var rng = random.new(seed)
  (table, family) = random_case(edit rng)
  without = Family { ..family, area: none }
  var division = divide(table, Family { ..family, area: random_area(edit rng) }) catch referral {
    expect answer(table, without) == "{referral.kind}: {referral.message}"
    return
  }

  division.area = none
  for edit share in division.shares { share.area = none }
  expect division == divide(table, without)
}

test "the square metres are the whole area, and each is within one of the exact share" (seed: u64) {
  var rng = random.new(seed)
  (table, family) = random_case(edit rng)
  area = random_area(edit rng)
  division = divide(table, Family { ..family, area }) catch _ { return }

  var sum = 0
  for share in division.shares {
    metres = share.area else panic("every share has an area")
    sum += metres
    expect metres == 0 or share.standing is :inherits

    exact = share.parts.mul(Nat.from_u64(u64(area)))
    given = division.whole.mul(Nat.from_u64(u64(metres)))
    expect given.add(division.whole).compare(exact) > 0
    expect exact.add(division.whole).compare(given) > 0
  }

  expect sum == area and division.area == area
}
