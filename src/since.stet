// The births and deaths that came after the deceased's death.

import ./family { Event, Person }
import ./tree { Life, Tree }

// Whether someone is alive once the first `done` events have happened.
pub spec fn is_alive_after(done: Int, since: [Event], person: Person) -> Bool {
  person.survived and every index, event in since {
    if index < done { event.died != person.id } else { event.born != person.id }
  }
}

pub spec fn has_died_after(done: Int, since: [Event], id: Str) -> Bool {
  any index, event in since { index < done and event.died == id }
}

// Returns the ids of those who die in the first `done` events.
pub fn dead_after(done: Size, since: [Event]) -> Set<Text> {
  claim every id: Text { result.has(id) == has_died_after(done, since, id) }

  Set.of(since[..done].filter_map(event => event.died))
}

// A person's own facts concern the first estate, and a death's concern its own.
spec fn facts_after(done: Int, since: [Event], person: Person) -> [Text] {
  death = since.get(done - 1) else return person.facts
  death.facts.get(person.id) else []
}

// Whether each fact about a person is for the death of someone else, after the person's birth.
pub spec fn has_facts_in_place(person: Person, first_deceased: Str, since: [Event]) -> Bool {
  (person.facts.is_empty() or (person.id != first_deceased and is_born_by(0, since, person.id)))
    and every index, event in since {
      if event.facts.get(person.id) is some(facts) {
        facts.is_empty() or can_count(person.id, index, since)
      }
    }
}

pub spec fn can_count(id: Str, index: Int, since: [Event]) -> Bool {
  since.get(index) is some(event) and event.died != id and is_born_by(index, since, id)
}

spec fn is_born_by(done: Int, since: [Event], id: Str) -> Bool {
  every index, event in since { index < done or event.born != id }
}

// Whether each member has the life and the facts that were entered for that point in the list.
pub spec fn is_tree_after(done: Int, since: [Event], tree: Tree) -> Bool {
  every member in tree.members {
    member.is_alive() == is_alive_after(done, since, member.person)
      and (member.life is :dead)
        == (not member.person.survived or has_died_after(done, since, member.person.id))
      and member.facts == facts_after(done, since, member.person)
  }
}

// Returns the family as it stood after the first `done` events. That's at the first death if `done`
// is 0, and otherwise the last of those events has to be the death of the person at `deceased`.
pub fn tree_after(done: Size, since: [Event], deceased: Size, take tree: Tree) -> Tree {
  claim result.has_people_of(old tree) and result.deceased == deceased
  claim is_tree_after(done, since, result)

  dead = dead_after(done, since)
  unborn = Set.of(since[done..].filter_map(event => event.born))
  lives = tree.members.map(member => {
    person = member.person
    life_of(person.survived, dead.has(person.id), unborn.has(person.id))
  })

  facts: List<List<Text>> = tree.members.map(member => {
    if done == 0 {
      member.person.facts
    } else {
      since[done - 1].facts.get(member.person.id) else []
    }
  })

  tree.at_death(deceased, lives, facts)
}

table life_of(survived: Bool, has_died: Bool, is_born_later: Bool) -> Life {
  true | false | false => :alive
  true | false | true  => :unborn
  _    | _     | _     => :dead
}
