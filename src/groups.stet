// Finds who is in each of the table's groups.

import ./rules { Condition, Group, Step, Table }
import ./tree { Tree }

// Each group's members, dead or alive, as places in the tree. The deceased is in no group.
pub type Groups { by_name: Map<Text, List<Size>> }
  claim every _, members in @by_name { members.all_distinct(at => at) }

pub fn Groups.new(table: Table, tree: Tree) -> Groups {
  claim result.are_of(table, tree)

  var by_name = Map<Text, List<Size>>()
  for name, group in table.groups { by_name[name] = members_of(group, tree) }

  Groups { by_name }
}

// Whether each of the table's groups has just the people that its definition describes.
pub spec fn Groups.are_of(self, table: Table, tree: Tree) -> Bool {
  every name, group in table.groups { are_members(@of(name), group, tree) }
}

spec fn are_members(members: [Size], group: Group, tree: Tree) -> Bool {
  (every at in members { at < tree.members.size }) and every at, member in tree.members {
    members.has(at) == (reaches(group.path, at, tree) and fits(member.facts, group))
  }
}

spec fn fits(facts: [Text], group: Group) -> Bool {
  (every fact in group.having { facts.has(fact) })
    and every fact in group.lacking { not facts.has(fact) }
}

// Whether a path leads to someone from the deceased.
spec fn reaches(path: [Step], at: Size, tree: Tree) -> Bool {
  step = path.last() else return at == tree.deceased
  at != tree.deceased and any from in 0..tree.members.size {
    reaches(path[..path.size - 1], from, tree) and leads(step, from, at, tree)
  }
}

spec fn leads(step: Step, from: Size, to: Size, tree: Tree) -> Bool {
  member = tree.members.get(to) else return false
  match step {
    :spouse => member.spouses.has(from)
    :child => member.parents.has(from)
    :parent => member.children.has(from)
    :sibling => from != to and any parent in member.parents { is_child(from, parent, tree) }
    :descendant => tree.descends(to, from)
    :ancestor => is_ancestor(to, from, tree)
    :anyone => true
  }
}

spec fn is_child(at: Size, parent: Size, tree: Tree) -> Bool {
  tree.members.get(parent) is some(member) and member.children.has(at)
}

spec fn is_ancestor(at: Size, of: Size, tree: Tree) -> Bool {
  decreases tree.members.size - at

  member = tree.members.get(at) else return false
  at != tree.deceased
    and any child in member.children { child == of or is_ancestor(child, of, tree) }
}

spec fn is_next(step: Step, is_start: [Bool], at: Size, tree: Tree) -> Bool {
  any from in 0..tree.members.size { is_start.get(from) == true and leads(step, from, at, tree) }
}

// `members`, for claims, which need an answer for any name.
pub spec fn Groups.of(self, name: Str) -> [Size] { @by_name.get(name) else [] }

pub fn Groups.members(self, name: Str) -> [Size] {
  require @by_name.has(name)  // `check_table` refuses a rule whose group isn't defined.
  claim result == @of(name)

  @by_name[name]
}

// Returns the number of people that a condition limits.
pub fn Groups.count(self, condition: Condition, tree: Tree, is_eligible: [Bool]) -> Int {
  claim result == @counted(condition, tree, is_eligible)

  @members(condition.group).count(at => {
    if condition.counts_excluded { tree.members[at].is_alive() } else { is_eligible[at] }
  })
}

pub spec fn Groups.counted(self, condition: Condition, tree: Tree, is_eligible: [Bool]) -> Int {
  if condition.counts_excluded { return @of(condition.group).count(at => tree.survived(at)) }
  @of(condition.group).count(at => is_eligible.get(at) == true)
}

// Whether a rule's conditions are all met, if these are the people who are eligible.
pub spec fn Groups.meet(self, when: [Condition], tree: Tree, is_eligible: [Bool]) -> Bool {
  every condition in when { condition.includes(@counted(condition, tree, is_eligible)) }
}

fn members_of(group: Group, tree: Tree) -> List<Size> {
  claim result.all_distinct(at => at)
  claim are_members(result, group, tree)

  is_reached = after_path(group.path, tree)
  var members = List<Size>()
  for at, member in tree.members {
    invariant every i in members { i < at }
    invariant every i in 0..at {
      members.has(i) == (is_reached[i] and fits(tree.members[i].facts, group))
    }

    facts = member.facts
    if is_reached[at]
        and group.having.all(fact => facts.has(fact))
        and not group.lacking.any(fact => facts.has(fact)) {
      members.push(at)
    }
  }

  members
}

fn after_path(path: [Step], tree: Tree) -> List<Bool> {
  claim result.size == tree.size()
    and every at, found in result { found == reaches(path, at, tree) }

  var is_reached = List.filled_by(tree.size(), at => at == tree.deceased)
  for done, step in path {
    // The flags mark those whom the steps so far lead to.
    invariant is_reached.size == tree.size()
      and every at, found in is_reached { found == reaches(path[..done], at, tree) }

    is_reached = after_step(step, is_reached, tree)
    is_reached[tree.deceased] = false
  }

  is_reached
}

fn after_step(step: Step, is_start: [Bool], tree: Tree) -> List<Bool> {
  proved require is_start.size == tree.size()
  claim result.size == tree.size()
  claim every at, found in result { found == is_next(step, is_start, at, tree) }

  match step {
    :spouse => tree.members.map(member => member.spouses.any(at => is_start[at]))
    :child => tree.members.map(member => member.parents.any(at => is_start[at]))
    :parent => tree.members.map(member => member.children.any(at => is_start[at]))
    :sibling => siblings(is_start, tree)
    :descendant => forebears(is_start, tree).map(forebear => forebear is not none)
    :ancestor => ancestors(is_start, tree)
    :anyone => List.filled(tree.size(), is_start.has(true))
  }
}

// Half-siblings count, and nobody is their own sibling.
fn siblings(is_start: [Bool], tree: Tree) -> List<Bool> {
  proved require is_start.size == tree.size()
  claim result.size == tree.size()
  claim every at, found in result { found == is_next(:sibling, is_start, at, tree) }

  starts_below = tree.members.map(member => member.children.count(at => is_start[at]))
  prove every parent, member in tree.members {
    every at in member.children {
      (starts_below[parent] > if is_start[at] { 1 } else { 0 })
        == any other in member.children { other != at and is_start[other] }
    }
  } by {
    another_is_counted(member.children, is_start)
  }

  List.filled_by(tree.size(), at => {
    own = if is_start[at] { 1 } else { 0 }
    prove every parent in tree.members[at].parents {
      if parent < starts_below.size and starts_below[parent] > own {
        is_next(:sibling, is_start, at, tree)
      }
    }

    tree.members[at].parents.any(parent => starts_below[parent] > own)
  })
}

// Returns, for each person, an ancestor of theirs who is marked, if there's one.
pub fn forebears(is_marked: [Bool], tree: Tree) -> List<Size?> {
  claim result.size == tree.size()
  claim every at, own in result { is_forebear(own, at, is_marked, tree) }

  var found = List<Size?>.filled(tree.size(), none)
  for at, member in tree.members {
    invariant every i, own in found {
      if own is not none { is_forebear(own, i, is_marked, tree) }
    }

    invariant every parent in 0..at { is_handed_on(parent, found, is_marked, tree) }

    forebear = (found[at] else if is_marked[at] { at } else { none }) else continue
    spec before = found
    for done, child in member.children {
      invariant every i in member.children[..done] { i == tree.deceased or found[i] is not none }

      // Only gaps further on are filled, so what was handed on earlier stays so.
      invariant every i, own in before {
        if i <= at or own is not none { found[i] == own }
      }

      if child != tree.deceased and found[child] is none { found[child] = forebear }
    }
  }

  prove every at, own in found { is_forebear(own, at, is_marked, tree) } by {
    no_forebear_is_missed(at, found, is_marked, tree)
  }

  found
}

// Whether `found` is a marked ancestor of the person at `at`, or else they have none.
pub spec fn is_forebear(found: Size?, at: Int, is_marked: [Bool], tree: Tree) -> Bool {
  if found is some(forebear) {
    return is_marked.get(forebear) == true and tree.descends(at, forebear)
  }

  every other, is_other_marked in is_marked { not (is_other_marked and tree.descends(at, other)) }
}

spec fn is_handed_on(parent: Int, found: [Size?], is_marked: [Bool], tree: Tree) -> Bool {
  if found[parent] is not none or is_marked.get(parent) == true {
    every child in tree.members[parent].children {
      child == tree.deceased or found[child] is not none
    }
  }
}

// As with descendants, a line stops at the deceased.
fn ancestors(is_start: [Bool], tree: Tree) -> List<Bool> {
  proved require is_start.size == tree.size()
  claim result.size == tree.size()
  claim every at, own in result { own == is_next(:ancestor, is_start, at, tree) }

  var found = List.filled(tree.size(), false)
  for at, member in reverse tree.members {
    invariant every i in at..found.size { found[i] == is_next(:ancestor, is_start, i, tree) }

    found[at] =
      at != tree.deceased and member.children.any(child => is_start[child] or found[child])
  }

  found
}

proof fn no_forebear_is_missed(last: Int, found: [Size?], is_marked: [Bool], tree: Tree) {
  require last < found.size, found.size == tree.members.size
  require every parent in 0..found.size { is_handed_on(parent, found, is_marked, tree) }
  decreases last + 1
  claim every at in 0..=last {
    found[at] is not none or is_forebear(none, at, is_marked, tree)
  }

  if last >= 0 { no_forebear_is_missed(last - 1, found, is_marked, tree) }
}

proof fn another_is_counted(children: [Size], is_start: [Bool]) {
  require children.all_distinct(at => at), every at in children { at < is_start.size }
  claim every at in children {
    (children.count(child => is_start[child]) > if is_start[at] { 1 } else { 0 })
      == any other in children { other != at and is_start[other] }
  }
}

pub proof fn anyone_is_found(at: Size, name: Str, groups: Groups, table: Table, tree: Tree) {
  require groups.are_of(table, tree), at < tree.members.size
  claim if table.groups.get(name) is some(group)
      and group.takes_anyone_with(tree.members[at].facts) {
    at == tree.deceased or groups.of(name).has(at)
  }
}
