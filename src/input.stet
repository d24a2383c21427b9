// Reads a table and a family, and refuses them if they have a slip, before any estate is divided.
//
// Only the first slip is reported. The table is read first, then the family, and then
// `checked_tree` runs the other checks. They're written here in that order.

import graph { Graph }
import json

import ./area { max_area }
import ./family { Event, Family, Person }
import ./referral { Referral, invalid_family, invalid_table, listed }
import ./rules { Condition, Table }
import ./since { can_count, has_facts_in_place }
import ./tree { Tree }

// Reads a table strictly, since a misspelled field that was skipped would change who inherits.
pub fn read_table(source: [u8]) -> Table fails Referral {
  json.decode_strict<Table>(source) catch e {
    fail invalid_table([], "The table can't be read: {e.public_message()}")
  }
}

// Reads a family just as strictly.
pub fn read_family(source: [u8]) -> Family fails Referral {
  json.decode_strict<Family>(source) catch e {
    if e.path == "area" and e.cause is :invalid {
      allowed = "a whole number of square metres, from 1 to {max_area.with_commas()}"
      fail invalid_family([], "The area must be {allowed}, written in digits alone.")
    }

    fail invalid_family([], "The family can't be read: {e.public_message()}")
  }
}

// Runs every check on what was read, and returns the family's tree.
pub fn checked_tree(table: Table, deceased: Str, people: [Person], since: [Event]) -> Tree
    fails Referral {
  claim if succeeds { result.is_of(deceased, people) }
  claim if succeeds {
    every person in people { has_facts_in_place(person, deceased, since) }
  }

  check_ids_entered(people)
  tree = Tree.new(deceased, people)
  check_all_related(tree)

  // The table comes before the facts, since a slip in it could make a good fact look unknown.
  check_table(table)
  births = check_events(since, tree, table)
  check_children_come_later(births, tree)
  check_facts_in_place(since, births, tree)
  check_own_facts_listed(tree, table)
  tree
}

fn check_ids_entered(people: [Person]) {
  without_id = people.filter(person => person.id.is_blank()).map(person => "\"{person.name}\"")
  if not without_id.is_empty() {
    fail invalid_family([], "No id is entered for {listed(without_id.sorted())}.")
  }
}

// Otherwise a forgotten link would silently cost someone their share.
fn check_all_related(tree: Tree) {
  links = Graph.of(tree.members, (edges, member) => {
    for relative in member.parents + member.children + member.spouses { edges.add(relative) }
  })

  var strangers = List<Size>()
  for at, is_related in links.reached([tree.deceased]) {
    if not is_related { strangers.push(at) }
  }

  if strangers.is_empty() { return }
  fail invalid_family(
    tree.ids(strangers),
    "No parent or marriage links {tree.labels(strangers)} to the deceased.",
  )
}

// Finds the mistakes that show without a family.
fn check_table(table: Table) {
  for name, group in table.groups {
    if (group.having + group.lacking).first_where(fact => not table.facts.has(fact)) is some(fact) {
      fail invalid_table(
        [],
        "The group \"{name}\" uses the fact \"{fact}\", which the table doesn't list.",
      )
    }

    if group.having.first_where(fact => group.lacking.has(fact)) is some(fact) {
      fail invalid_table(
        [],
        "The group \"{name}\" has the fact \"{fact}\" in both \"having\" and \"lacking\".",
      )
    }
  }

  var ids = Set<Text>()
  for rule in table.exclusions { check_rule(rule.id, rule.group, rule.when, table, edit ids) }
  for rule in table.remainders { check_rule(rule.id, rule.group, rule.when, table, edit ids) }
  for rule in table.fixed_shares {
    check_rule(rule.id, rule.group, rule.when, table, edit ids)
    if rule.share.is_zero() or rule.share.exceeds_one() {
      fail invalid_table([rule.id], "The share in rule {rule.id} has to be above 0, and at most 1.")
    }
  }
}

fn check_rule(id: Str, group: Str, when: [Condition], table: Table, edit ids: Set<Text>) {
  if not ids.add(id) { fail invalid_table([id], "Two rules have the id {id}.") }

  check_defined(id, group, table)
  for condition in when {
    check_defined(id, condition.group, table)
    if condition.at_least == 0 and condition.at_most is none {
      fail invalid_table([id], "Rule {id} has a condition that sets no limit.")
    }

    if condition.at_most is some(most) and most < condition.at_least {
      fail invalid_table([id], "Rule {id} has a condition that can never be met.")
    }
  }

  if when.first_where(one => when.any(other => rules_out(one, other))) is some(one) {
    fail invalid_table(
      [id],
      "Rule {id} has two conditions on \"{one.group}\" that can never both be met.",
    )
  }
}

// Whether one condition's upper limit is too low for the other to be met.
fn rules_out(one: Condition, other: Condition) -> Bool {
  most = one.at_most else return false

  // If only the other counts the excluded, they could make up the difference.
  if other.counts_excluded and not one.counts_excluded { return false }
  other.at_least > most and other.group == one.group
}

fn check_defined(rule_id: Str, group: Str, table: Table) {
  if table.groups.has(group) { return }
  fail invalid_table(
    [rule_id],
    "Rule {rule_id} uses the group \"{group}\", which the table doesn't define.",
  )
}

// For each person whose birth is listed, by id, its place in `since`.
type Births = Map<Text, Size>

// Refuses an entry of `since` that can't have happened, or has a fact that the table doesn't list.
// That includes a death which leaves no estate. Returns the births, for the checks that follow.
fn check_events(since: [Event], tree: Tree, table: Table) -> Births {
  claim if succeeds { has_every_birth(result, since) }

  var births = Births(), dead = Set<Size>()
  for index, event in since {
    at = subject_of(event, index, tree)
    if not tree.members[at].person.survived {
      fail refusal(at, "is listed in \"since\", but isn't entered as a survivor", tree)
    }

    if event.born is some(id) {
      if births.has(id) { fail refusal(at, "is born twice", tree) }
      if dead.has(at) { fail refusal(at, "dies before being born", tree) }
      if not event.facts.is_empty() {
        fail refusal(at, "is born with facts, which only a death may have", tree)
      }

      births[id] = index
    } else {
      if not dead.add(at) { fail refusal(at, "dies twice", tree) }

      // The ids are sorted, so that the order of entry doesn't choose which slip is reported.
      for id in event.facts.keys().sorted() {
        check_listed(event.facts[id], find(id, tree), at, tree, table)
      }
    }
  }

  births
}

spec fn has_every_birth(births: Births, since: [Event]) -> Bool {
  every index, event in since {
    if event.born is some(id) { births.get(id) == index }
  }
}

fn refusal(at: Size, problem: Str, tree: Tree) -> Referral {
  invalid_family(tree.ids([at]), "{tree.labels([at])} {problem}.")
}

// Returns the place of the person who is born or dies.
fn subject_of(event: Event, index: Size, tree: Tree) -> Size {
  if event.born is some(born) and event.died is some(died) {
    fail invalid_family(
      if born == died { [born] } else { [born, died] },
      "Entry {index + 1} of \"since\" is both the birth of \"{born}\" and the death of \"{died}\".",
    )
  }

  id = (event.born else event.died)
    else fail invalid_family([], "Entry {index + 1} of \"since\" is neither a birth nor a death.")
  find(id, tree)
}

fn find(id: Str, tree: Tree) -> Size {
  tree.place_of(id)
    else fail invalid_family([id], "The list \"since\" names \"{id}\", who isn't among the people.")
}

fn check_children_come_later(births: Births, tree: Tree) {
  for id, birth in births {
    parent = find(id, tree)
    for child in tree.members[parent].children {
      if births.get(tree.members[child].person.id) is some(later) and later > birth { continue }
      fail invalid_family(
        tree.ids([parent, child]),
        "The birth of {tree.labels([parent])} is listed, but that of their child "
          + "{tree.labels([child])} isn't listed after it.",
      )
    }
  }
}

// Refuses a fact that could never count, since the clerk must have meant it for another estate.
fn check_facts_in_place(since: [Event], births: Births, tree: Tree) {
  proved require has_every_birth(births, since)
  claim if succeeds {
    every member in tree.members { has_facts_in_place(member.person, tree.deceased_id(), since) }
  }

  for at, member in tree.members {
    invariant every i in 0..at {
      person = tree.members[i].person
      person.facts.is_empty() or (i != tree.deceased and not births.has(person.id))
    }

    check_can_count(member.person.facts, at, tree.deceased, births.has(member.person.id), tree)
  }

  for index, event in since {
    invariant every i in 0..index {
      every id, facts in since[i].facts { facts.is_empty() or can_count(id, i, since) }
    }

    ids = event.facts.keys().sorted()
    for done, id in ids {
      invariant every other in ids[..done] {
        event.facts[other].is_empty() or can_count(other, index, since)
      }

      deceased = subject_of(event, index, tree)
      is_unborn = births.get(id) is some(birth) and birth >= index
      check_can_count(event.facts[id], find(id, tree), deceased, is_unborn, tree)
    }
  }
}

// `facts` are about the person at `at`, for the estate of the one at `deceased`.
fn check_can_count(facts: [Text], at: Size, deceased: Size, is_unborn: Bool, tree: Tree) {
  claim succeeds == (facts.is_empty() or (at != deceased and not is_unborn))

  fact = facts.first() else return
  if at == deceased { fail misplaced(fact, at, "their own estate", tree) }
  if is_unborn {
    fail misplaced(fact, at, "{tree.members[deceased].estate_name()}, but wasn't born yet", tree)
  }
}

fn misplaced(fact: Str, at: Size, problem: Str, tree: Tree) -> Referral {
  first_estate = tree.members[tree.deceased].estate_name()
  advice = "A fact about {first_estate} belongs on the relative's own entry, and one about a "
    + "later estate belongs with that death in \"since\""
  refusal(at, "is entered as \"{fact}\" for {problem}. {advice}", tree)
}

fn check_own_facts_listed(tree: Tree, table: Table) {
  for at, member in tree.members {
    check_listed(member.person.facts, at, tree.deceased, tree, table)
  }
}

// A misspelled "renounced" would otherwise give someone land. `facts` are about the person at `at`,
// for the estate of the one at `deceased`.
fn check_listed(facts: [Text], at: Size, deceased: Size, tree: Tree, table: Table) {
  fact = facts.first_where(fact => not table.facts.has(fact)) else return
  problem = if deceased == tree.deceased {
    "is entered as \"{fact}\", which the table doesn't list as a fact"
  } else {
    "is entered as \"{fact}\" at the death of {tree.labels([deceased])}, and the table doesn't "
      + "list that as a fact"
  }

  fail refusal(at, problem, tree)
}
