// Square metres by branch, in made-up clans with married cousins and later deaths.

import big { Nat }
import random { Rng }

import ../landshare { Division, divide }
import ../src/family { Event, Family, Person }
import ../src/samples { valley }

// p0 is the deceased, and leaves a mother and a widow. Names repeat, so that ids break some ties.
fn random_clan(edit rng: Rng) -> Family {
  var people: List<Person> = [
    Person { id: "ma", name: "b", survived: true },
    Person { id: "flo", name: "b", survived: true, spouses: ["p0"] },
    Person { id: "p0", name: "a", survived: false, parents: ["ma"] },
  ]

  var since = List<Event>()
  children = rng.between(2, 4)
  for at in 1..rng.between(6, 24) {
    var parents: List<Text> = ["p{if at <= children { 0 } else { 1 + rng.below(min(at - 1, 7)) }}"]
    if rng.chance(0.15) { parents.push("p{rng.below(at)}") }
    if rng.chance(0.1) { parents.push("flo") }

    survived = rng.chance(if at <= children { 0.2 } else { 0.8 })
    people.push(Person { id: "p{at}", name: ["a", "b", "c"][rng.below(3)], survived, parents })
    if survived and rng.chance(0.08) { since.push(Event { died: "p{at}" }) }
  }

  Family { deceased: "p0", people, since, area: rng.between(1, 120) }
}

// The deceased's children whom someone is, or descends from.
fn heads_of(id: Str, clan: Family) -> Set<Text> {
  person = clan.people.first_where(one => one.id == id) else panic("the ids are made up to match")
  var heads = Set<Text>()
  for parent in person.parents {
    if parent == clan.deceased { _ = heads.add(id) } else { heads.add_all(heads_of(parent, clan)) }
  }

  heads
}

// `exact` is the exact area times the division's whole.
data Holder { id: Text, name: Text, branch: Text, exact: Int, metres: Int }

fn small(number: Nat) -> Int { "{number}".to_int() else panic("the clan is small") }

fn holders_of(division: Division, clan: Family) -> List<Holder> {
  division.shares.filter(share => share.standing is :inherits).map(share => Holder {
    id: share.id,
    name: share.name,
    branch: if heads_of(share.id, clan).keys() is [head] { "line of {head}" } else { share.id },
    exact: small(share.parts) * (clan.area else panic("the clan has an area")),
    metres: share.area else panic("every share has an area"),
  })
}

// Gives a branch's square metres and its exact area, each times the whole.
fn totals(branch: Str, holders: [Holder], whole: Int) -> (Int, Int) {
  members = holders.filter(holder => holder.branch == branch)
  (members.sum(member => member.metres) * whole, members.sum(member => member.exact))
}

test "every person and every branch is less than a square metre from their share" (seed: u64) {
  var rng = random.new(seed)
  clan = random_clan(edit rng)
  division = divide(valley(), clan) catch _ { return }

  (holders, whole) = (holders_of(division, clan), small(division.whole))
  expect clan.area == holders.sum(holder => holder.metres)
  for holder in holders {
    (given, exact) = totals(holder.branch, holders, whole)
    expect (given - exact).abs() < whole and (holder.metres * whole - holder.exact).abs() < whole
  }
}

test "the odd metres go as in a slow model of README.md's steps, in any order of entry" (
  seed: u64,
) {
  var rng = random.new(seed), clan = random_clan(edit rng)
  rng.shuffle(edit clan.people)
  division = divide(valley(), clan) catch _ { return }

  whole = small(division.whole)
  answer = holders_of(division, clan).sorted_by(one => (-(one.exact % whole), one.name, one.id))
  var queue = answer.map(one => Holder { ..one, metres: one.exact / whole })
  var waiting = List<Size>()
  for at in 0..queue.size {
    (given, exact) = totals(queue[at].branch, queue, whole)
    if given / whole < exact / whole { queue[at].metres += 1 } else { waiting.push(at) }
  }

  var served = Set<Text>()
  for at in waiting {
    if clan.area == queue.sum(one => one.metres) { break }
    is_whole = totals(queue[at].branch, queue, whole).1 % whole == 0
    if not is_whole and served.add(queue[at].branch) { queue[at].metres += 1 }
  }

  expect answer == queue
}
