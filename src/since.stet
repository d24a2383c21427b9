// The births and deaths that came after the deceased's death.

import ./family { Event, Person }
import ./referral { Referral, invalid_family }
import ./rules { Table }
import ./tree { Life, Tree }

// Whether someone is alive once the first `done` events have happened.
pub spec fn is_alive_after(done: Int, since: [Event], person: Person) -> Bool {
  person.survived and every index, event in since {
    if index < done { event.died != person.id } else { event.born != person.id }
  }
}

pub spec fn has_died_after(done: Int, since: [Event], id: Str) -> Bool {
  any index, event in since { index < done and event.died == id }
}

// Returns the ids of those who die in the first `done` events.
pub fn dead_after(done: Size, since: [Event]) -> Set<Text> {
  claim every id: Text { result.has(id) == has_died_after(done, since, id) }

  Set.of(since[..done].filter_map(event => event.died))
}

// A person's own facts concern the first estate, and a death's concern its own.
spec fn facts_after(done: Int, since: [Event], person: Person) -> [Text] {
  death = since.get(done - 1) else return person.facts
  death.facts.get(person.id) else []
}

// Whether each fact about a person is for the death of someone else, after the person's birth.
pub spec fn has_facts_in_place(person: Person, first_deceased: Str, since: [Event]) -> Bool {
  (person.facts.is_empty() or (person.id != first_deceased and is_born_by(0, since, person.id)))
    and every index, event in since {
      if event.facts.get(person.id) is some(facts) {
        facts.is_empty() or can_count(person.id, index, since)
      }
    }
}

spec fn can_count(id: Str, index: Int, since: [Event]) -> Bool {
  since.get(index) is some(event) and event.died != id and is_born_by(index, since, id)
}

spec fn is_born_by(done: Int, since: [Event], id: Str) -> Bool {
  every index, event in since { index < done or event.born != id }
}

// Whether each member has the life and the facts that were entered for that point in the list.
pub spec fn is_tree_after(done: Int, since: [Event], tree: Tree) -> Bool {
  every member in tree.members {
    member.is_alive() == is_alive_after(done, since, member.person)
      and (member.life is :dead)
        == (not member.person.survived or has_died_after(done, since, member.person.id))
      and member.facts == facts_after(done, since, member.person)
  }
}

// Returns the family as it stood after the first `done` events. That's at the first death if `done`
// is 0, and otherwise the last of those events has to be the death of the person at `deceased`.
pub fn tree_after(done: Size, since: [Event], deceased: Size, take tree: Tree) -> Tree {
  claim result.has_people_of(old tree) and result.deceased == deceased
  claim is_tree_after(done, since, result)

  dead = dead_after(done, since)
  unborn = Set.of(since[done..].filter_map(event => event.born))
  lives = tree.members.map(member => {
    person = member.person
    life_of(person.survived, dead.has(person.id), unborn.has(person.id))
  })

  facts: List<List<Text>> = tree.members.map(member => {
    if done == 0 {
      member.person.facts
    } else {
      since[done - 1].facts.get(member.person.id) else []
    }
  })

  tree.at_death(deceased, lives, facts)
}

table life_of(survived: Bool, has_died: Bool, is_born_later: Bool) -> Life {
  true | false | false => :alive
  true | false | true  => :unborn
  _    | _     | _     => :dead
}

// Refuses a list that can't have happened. That includes a slip at a death which leaves no estate.
pub fn check_events(since: [Event], tree: Tree, table: Table) fails Referral {
  var born_at = Map<Size, Size>(), dead = Set<Size>()
  for index, event in since {
    at = subject_of(event, index, tree)
    if not tree.members[at].person.survived {
      fail refusal(at, "is listed in \"since\", but isn't entered as a survivor", tree)
    }

    if event.died is not none {
      if not dead.add(at) { fail refusal(at, "dies twice", tree) }
      check_facts_at_death(at, event.facts, tree, table)
      continue
    }

    if born_at.has(at) { fail refusal(at, "is born twice", tree) }
    if dead.has(at) { fail refusal(at, "dies before being born", tree) }
    if not event.facts.is_empty() {
      fail refusal(at, "is born with facts, which only a death may have", tree)
    }

    born_at[at] = index
  }

  check_children_come_later(born_at, tree)
}

fn refusal(at: Size, problem: Str, tree: Tree) -> Referral {
  invalid_family(tree.ids([at]), "{tree.labels([at])} {problem}.")
}

// Returns the place of the person who is born or dies.
fn subject_of(event: Event, index: Size, tree: Tree) -> Size {
  if event.born is some(born) and event.died is some(died) {
    fail invalid_family(
      if born == died { [born] } else { [born, died] },
      "Entry {index + 1} of \"since\" is both the birth of \"{born}\" and the death of \"{died}\".",
    )
  }

  id = (event.born else event.died)
    else fail invalid_family([], "Entry {index + 1} of \"since\" is neither a birth nor a death.")
  find(id, tree)
}

fn find(id: Str, tree: Tree) -> Size {
  tree.place_of(id)
    else fail invalid_family([id], "The list \"since\" names \"{id}\", who isn't among the people.")
}

fn check_facts_at_death(deceased: Size, facts: Map<Text, List<Text>>, tree: Tree, table: Table) {
  // The ids are sorted, so that the order of entry doesn't choose which slip is reported.
  for id in facts.keys().sorted() {
    at = find(id, tree)
    fact = facts[id].first_where(fact => not table.facts.has(fact)) else continue
    problem = "is entered as \"{fact}\" at the death of {tree.labels([deceased])}, and the table "
      + "doesn't list that as a fact"
    fail refusal(at, problem, tree)
  }
}

// `born_at` gives, for each person whose birth is listed, its place in the list.
fn check_children_come_later(born_at: Map<Size, Size>, tree: Tree) {
  for parent, birth in born_at {
    for child in tree.members[parent].children {
      if born_at.get(child) is some(later) and later > birth { continue }
      fail invalid_family(
        tree.ids([parent, child]),
        "The birth of {tree.labels([parent])} is listed, but that of their child "
          + "{tree.labels([child])} isn't listed after it.",
      )
    }
  }
}

// Refuses a fact that could never count, since the clerk must have meant it for another estate.
// `since` has passed `check_events`.
pub fn check_facts_in_place(since: [Event], tree: Tree) fails Referral {
  claim if succeeds {
    every member in tree.members { has_facts_in_place(member.person, tree.deceased_id(), since) }
  }

  born_at = births_by_id(since)
  for at, member in tree.members {
    invariant every i in 0..at {
      person = tree.members[i].person
      person.facts.is_empty() or (i != tree.deceased and not born_at.has(person.id))
    }

    check_can_count(member.person.facts, at, tree.deceased, born_at.has(member.person.id), tree)
  }

  for index, event in since {
    invariant every i in 0..index {
      every id, facts in since[i].facts { facts.is_empty() or can_count(id, i, since) }
    }

    ids = event.facts.keys().sorted()
    for done, id in ids {
      invariant every other in ids[..done] {
        event.facts[other].is_empty() or can_count(other, index, since)
      }

      deceased = subject_of(event, index, tree)
      is_unborn = born_at.get(id) is some(birth) and birth >= index
      check_can_count(event.facts[id], find(id, tree), deceased, is_unborn, tree)
    }
  }
}

// Returns each birth's place in the list.
fn births_by_id(since: [Event]) -> Map<Text, Size> {
  claim every index, event in since {
    if event.born is some(id) { result.get(id) is some(birth) and birth >= index }
  }

  var born_at = Map<Text, Size>()
  for index, event in since {
    if event.born is some(id) { born_at[id] = index }
  }

  born_at
}

// `facts` are about the person at `at`, for the estate of the one at `deceased`.
fn check_can_count(facts: [Text], at: Size, deceased: Size, is_unborn: Bool, tree: Tree) {
  claim succeeds == (facts.is_empty() or (at != deceased and not is_unborn))

  fact = facts.first() else return
  if at == deceased { fail misplaced(fact, at, "their own estate", tree) }
  if is_unborn {
    fail misplaced(fact, at, "{tree.labels([deceased])}'s estate, but wasn't born yet", tree)
  }
}

fn misplaced(fact: Str, at: Size, problem: Str, tree: Tree) -> Referral {
  advice = "A fact about {tree.estate_name()} belongs on the relative's own entry, and one about a "
    + "later estate belongs with that death in \"since\""
  refusal(at, "is entered as \"{fact}\" for {problem}. {advice}", tree)
}
