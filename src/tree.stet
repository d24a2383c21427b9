// The family as a tree of linked members, which is what the rules are applied to.

import graph { Graph }

import ./family { Person }
import ./labels { labels_of }
import ./lists { add_at }
import ./referral { Referral, invalid_family, listed }

pub type Life = unborn | alive | dead

// A person with their links, which are places in the tree's `members`, in rising order.
pub data Member {
  person: Person,
  // How things stood at the death that the tree is about. The rules go by these two, since the
  // entry in `person` only speaks of the first death.
  life: Life,
  facts: List<Text>,
  // What explanations call this person. It has their id too if the name is shared or blank.
  label: Text,
  parents: List<Size>,
  children: List<Size>,
  spouses: List<Size>,
}

pub fn Member.is_alive(self) -> Bool { @life is :alive }

pub fn Member.estate_name(self) -> Text { "{@label}'s estate" }

// The family at one death. Everyone comes after their parents, so one pass over `members` goes down
// all the branches.
pub type Tree {
  pub readonly members: List<Member>,
  pub readonly deceased: Size,
  places: Map<Text, Size>,
}
  where deceased < members.size and members[deceased].life is :dead,
    every at, member in members {
      every child in member.children { at < child < members.size }
    }
  claim @members.all_distinct(member => member.person.id)
  claim every member in @members { member.children.all_distinct(at => at) }
  claim are_linked(@members)
  claim every id, at in @places { at < @members.size and @members[at].person.id == id }

// The links are just those that were entered, and go both ways.
spec fn are_linked(members: [Member]) -> Bool {
  every at, one in members {
    every other_at, other in members {
      one.parents.has(other_at) == one.person.parents.has(other.person.id)
        and other.children.has(at) == one.person.parents.has(other.person.id)
        and one.spouses.has(other_at)
          == (one.person.spouses.has(other.person.id) or other.person.spouses.has(one.person.id))
    }
  }
}

pub fn Tree.size(self) -> Size { @members.size }

pub fn Tree.place_of(self, id: Str) -> Size? {
  claim if result is some(at) { at < @members.size and @members[at].person.id == id }

  @places.get(id)
}

pub fn Tree.ids(self, places: [Size]) -> List<Text> { places.map(at => @members[at].person.id) }

pub fn Tree.deceased_id(self) -> Str { @members[@deceased].person.id }

pub fn Tree.labels(self, places: [Size]) -> Text { listed(places.map(at => @members[at].label)) }

// Returns a flag for each member, which is set for those at these places.
pub fn Tree.marking(self, places: [Size]) -> List<Bool> {
  claim result.size == @members.size
    and every at, is_marked in result { is_marked == places.has(at) }
  claim every at in places { at < @members.size }

  var is_marked = List.filled(@size(), false)
  for at in places { is_marked[at] = true }

  is_marked
}

pub spec fn Tree.survived(self, at: Int) -> Bool {
  0 <= at < @members.size and @members[at].is_alive()
}

// A line of descent stops at the deceased, so a parent's descendants don't include the deceased's
// own.
pub spec fn Tree.descends(self, at: Int, forebear: Int) -> Bool {
  decreases at

  0 <= at < @members.size and at != @deceased and any parent in 0..at {
    @members[parent].children.has(at) and (parent == forebear or @descends(parent, forebear))
  }
}

// The tree has just these people, each once and with an id of their own.
pub spec fn Tree.is_of(self, deceased_id: Str, people: [Person]) -> Bool {
  @members.size == people.size
    and @members[@deceased].person.id == deceased_id
    and people.all_distinct(person => person.id)
    and (every member in @members { people.has(member.person) })
    and every person in people {
      any member in @members { member.person == person }
    }
}

// Refuses people who can't form a tree: first for a shared id, and then for an unknown parent, a
// circle of parents, a deceased who is missing or survived, and a spouse who is unknown or oneself.
pub fn Tree.new(deceased_id: Str, people: [Person]) -> Tree fails Referral {
  claim if succeeds { result.is_of(deceased_id, people) }

  ordered = parents_first(people)
  places = places_by_id(ordered)
  deceased = places.get(deceased_id) else fail invalid_family(
    [deceased_id],
    "The deceased, \"{deceased_id}\", isn't among the people.",
  )
  if ordered[deceased].survived {
    fail invalid_family([deceased_id], "The deceased, \"{deceased_id}\", is entered as a survivor.")
  }

  Tree { members: linked(ordered, places), deceased, places }
}

pub spec fn Tree.has_people_of(self, other: Tree) -> Bool {
  @members.size == other.members.size
    and every at, member in @members { member.person == other.members[at].person }
}

// Returns the same family at another death. Everyone keeps their place.
pub fn Tree.at_death(take self, deceased: Size, lives: [Life], facts: [List<Text>]) -> Tree {
  claim result.has_people_of(old self) and result.deceased == deceased
  claim every at, member in result.members {
    lives.get(at) == member.life and facts.get(at) == member.facts
  }

  Tree { members, places, .. } = take self
  var changed = members
  for at, edit member in changed {
    member.life = lives[at]
    member.facts = facts[at]
  }

  Tree { members: changed, deceased, places }
}

spec fn is_index_of(places: Map<Text, Size>, people: [Person]) -> Bool {
  (every id, at in places { at < people.size and people[at].id == id })
    and every at, person in people { places.get(person.id) == at }
}

fn places_by_id(people: [Person]) -> Map<Text, Size> {
  claim if succeeds { people.all_distinct(person => person.id) }
  claim if succeeds { is_index_of(result, people) }

  var places = Map<Text, Size>()
  for at, person in people {
    if places.has(person.id) {
      fail invalid_family([person.id], "Two people have the id \"{person.id}\".")
    }

    places[person.id] = at
  }

  places
}

spec fn are_places_of(found: [Size], ids: [Text], places: Map<Text, Size>) -> Bool {
  (every at in found {
    any id in ids { places.get(id) == at }
  })
    and every id in ids {
      any at in found { places.get(id) == at }
    }
}

// Looks up the relatives that a person's entry names.
fn find_all(ids: [Text], named_by: Person, places: Map<Text, Size>) -> List<Size> {
  claim if succeeds {
    are_places_of(result, ids, places) and result.all_distinct(at => at)
  }

  var found = List<Size>()
  in_order = ids.sorted()
  for done, id in in_order {
    invariant found.size == done and every i in 0..done { places.get(in_order[i]) == found[i] }

    at = places.get(id) else fail invalid_family(
      [named_by.id],
      "The entry for \"{named_by.id}\" names \"{id}\", who isn't among the people.",
    )

    found.push(at)
  }

  without_repeats(found)
}

fn without_repeats(take places: List<Size>) -> List<Size> {
  claim result.all_distinct(at => at)
  claim every at: Size { result.has(at) == (old places).has(at) }

  places.sort()
  places.dedup()
  places
}

fn parents_first(people: [Person]) -> List<Person> {
  claim if succeeds { people.all_distinct(person => person.id) }
  claim if succeeds {
    result.size == people.size and every person in result { people.has(person) }
  }

  claim if succeeds {
    every person in people { result.has(person) }
  }

  places = places_by_id(people)
  var ancestry = Graph.new()
  for person in people {
    for parent in find_all(person.parents, person, places) { ancestry.add(parent) }
    ancestry.end_node()
  }

  order = ancestry.reverse_toposort() catch cycle {
    ids = cycle.nodes.map(at => people[at].id)
    fail invalid_family(
      ids,
      "The parents entered for {listed(ids)} make someone their own ancestor.",
    )
  }

  order.map(at => people[at])
}

spec fn holds_just(members: [Member], people: [Person]) -> Bool {
  members.size == people.size and every at, member in members { member.person == people[at] }
}

fn linked(people: [Person], places: Map<Text, Size>) -> List<Member> {
  proved require is_index_of(places, people)
  claim if succeeds { holds_just(result, people) }
  claim if succeeds {
    every member in result { member.children.all_distinct(at => at) }
  }

  claim if succeeds { are_linked(result) }

  var parents = List<List<Size>>(), spouses = List<List<Size>>()
  for at, person in people {
    invariant parents.size == at and spouses.size == at
    invariant every i, own in parents {
      are_named(own, people[i].parents, people) and own.all_distinct(parent => parent)
    }

    invariant every i, own in spouses {
      are_named(own, people[i].spouses, people) and own.all_distinct(spouse => spouse)
    }

    parents.push(find_all(person.parents, person, places))
    spouses.push(find_all(person.spouses, person, places))
    if spouses[at].has(at) {
      fail invalid_family([person.id], "\"{person.id}\" is entered as their own spouse.")
    }
  }

  labels = labels_of(people)
  children = turned_around(parents)
  named_as_spouse_by = turned_around(spouses)
  List.filled_by(people.size, at => Member {
    person: people[at],
    life: if people[at].survived { :alive } else { :dead },
    facts: people[at].facts,
    label: labels[at],
    parents: parents[at],
    children: children[at],
    spouses: without_repeats(spouses[at] + named_as_spouse_by[at]),
  })
}

spec fn are_named(found: [Size], ids: [Text], people: [Person]) -> Bool {
  every at, person in people { found.has(at) == ids.has(person.id) }
}

// Given whom each person links to, returns who links to each.
fn turned_around(links: [List<Size>]) -> List<List<Size>> {
  proved require every own in links { own.all_distinct(to => to) }
  claim result.size == links.size and every own in result { own.all_distinct(from => from) }
  claim every to, back in result {
    every from, own in links { back.has(from) == own.has(to) }
  }

  var backs = List.filled(links.size, List<Size>())
  for from, own in links {
    invariant every back in backs {
      back.all_distinct(i => i) and every i in back { i < from }
    }

    invariant every to, back in backs {
      every i in 0..from { back.has(i) == links[i].has(to) }
    }

    add_at(edit backs, own, from)
  }

  backs
}
