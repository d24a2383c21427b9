// Makes up small, tangled cases, with remarriages, married cousins and rules that overlap.

import big { Nat }
import random { Rng }

import ../src/family { Event, Family, Person }
import ../src/fraction { Fraction }
import ../src/rules { Condition, Exclusion, FixedShare, Group, Remainder, Step, Table }

const facts: List<Text> = ["red", "blue"]
const group_names: List<Text> = ["a", "b", "c", "d", "e"]

pub fn random_family(edit rng: Rng) -> Family {
  size = rng.between(1, 11)
  deceased = rng.below(min(size, 4))
  var people = List<Person>()
  for at in 0..size {
    var person = Person {
      id: "p{at}",
      name: "Name {at}",
      survived: at != deceased and rng.chance(0.6),
    }

    for fact in facts {
      if rng.chance(0.25) and at != deceased { person.facts.push(fact) }
    }

    if at > 0 {
      parents = rng.weighted([1.0, 3.0, 3.0]) else panic("the weights are positive")
      for _ in 0..parents { person.parents.push_unique("p{rng.below(at)}") }
      if parents == 0 or rng.chance(0.1) { person.spouses.push("p{rng.below(at)}") }
    }

    people.push(person)
  }

  Family { deceased: "p{deceased}", people }
}

// A case with later births and deaths. Most have an heir of last resort, so that chains get long.
pub fn random_later_case(edit rng: Rng) -> (Table, Family) {
  var table = random_table(edit rng), family = random_family(edit rng)
  if rng.chance(0.8) {
    table.groups["all"] = Group { path: [:anyone] }
    table.remainders.push(Remainder {
      id: "R9",
      text: "Rest.",
      group: "all",
      rank: 9,
      passes_down: false,
    })
  }

  // Parents are entered before their children, so the births are listed in a possible order.
  var is_after_deceased = false
  for edit person in family.people {
    has_young_parent = family.since.any(event => person.parents.any(id => event.born == id))
    if is_after_deceased and (has_young_parent or rng.chance(0.15)) {
      person.survived = true
      person.facts = []
      family.since.push(Event { born: person.id })
    }

    if person.id == family.deceased { is_after_deceased = true }
  }

  for person in family.people {
    if not person.survived or rng.chance(0.5) { continue }
    var death = Event { died: person.id }
    for other in family.people {
      if rng.chance(0.3) { death.facts[other.id] = facts.filter(_ => rng.chance(0.5)) }
    }

    birth = family.since.find_where(event => event.born == person.id)
    earliest = if birth is some(at) { at + 1 } else { 0 }
    place = earliest + rng.below(family.since.size - earliest + 1)
    for id in death.facts.keys() {
      is_unborn = family.since[place..].any(event => event.born == id)
      if id == person.id or is_unborn { death.facts[id] = [] }
    }

    family.since.insert(place, death)
  }

  (table, family)
}

pub fn random_table(edit rng: Rng) -> Table {
  var table = Table { facts, groups: Map() }
  for name in group_names {
    var group = Group { path: [pick(edit rng, Step.all)] }
    while rng.chance(0.3) { group.path.push(pick(edit rng, Step.all)) }
    if rng.chance(0.2) { group.having.push(pick(edit rng, facts)) }
    if rng.chance(0.2) { group.lacking.push(pick(edit rng, facts)) }
    if group.lacking == group.having { group.lacking = [] }
    table.groups[name] = group
  }

  for n in 0..rng.below(4) {
    (group, when) = random_scope(edit rng)
    table.exclusions.push(Exclusion {
      id: "E{n}",
      text: "Out.",
      group,
      when,
      descendants_too: rng.chance(0.3),
    })
  }

  for n in 0..rng.below(4) {
    (group, when) = random_scope(edit rng)
    share = Fraction.new(Nat.from_u64(u64(rng.between(1, 3))), Nat.from_u64(u64(rng.between(3, 8))))
    table.fixed_shares.push(FixedShare {
      id: "F{n}",
      text: "Fixed.",
      group,
      when,
      share,
      each: rng.chance(0.4),
    })
  }

  for n in 0..rng.below(6) {
    (group, when) = random_scope(edit rng)
    rank = rng.below(8)
    table.remainders.push(Remainder {
      id: "R{n}",
      text: "Rest.",
      group,
      when,
      rank,
      passes_down: rng.chance(0.8),
    })
  }

  table
}

fn random_scope(edit rng: Rng) -> (Text, List<Condition>) {
  var when = List<Condition>()
  while rng.chance(0.35) {
    at_least = rng.below(3)
    condition = Condition {
      group: pick(edit rng, group_names),
      at_least,
      at_most: if at_least == 0 or rng.chance(0.3) { at_least + rng.below(2) } else { none },
      counts_excluded: rng.chance(0.2),
    }

    if when.all(other => leaves_room(other, condition) and leaves_room(condition, other)) {
      when.push(condition)
    }
  }

  (pick(edit rng, group_names), when)
}

// A table is refused unless each upper limit in a rule leaves room for each lower one.
fn leaves_room(upper: Condition, lower: Condition) -> Bool {
  most = upper.at_most else return true
  upper.group != lower.group
    or lower.at_least <= most
    or (lower.counts_excluded and not upper.counts_excluded)
}

fn pick<T: Copy>(edit rng: Rng, items: [T]) -> T {
  rng.choice(items) else panic("there's a choice")
}
