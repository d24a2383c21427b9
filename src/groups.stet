// Finds who is in each of the table's groups.

import ./family { Tree }
import ./referral { Referral }
import ./rules { Condition, Group, Step, Table }

// Each group's members, dead or alive, as places in the tree. The deceased is in no group.
pub type Groups { by_name: Map<Text, List<Size>> }

pub fn Groups.new(table: Table, tree: Tree) -> Groups fails Referral {
  check_facts(table, tree)

  var by_name = Map<Text, List<Size>>()
  for name, group in table.groups { by_name[name] = members_of(group, tree) }

  Groups { by_name }
}

pub fn Groups.members(self, name: Str) -> [Size] {
  require @by_name.has(name)  // `Table.check` refuses a rule whose group isn't defined.

  @by_name[name]
}

// Returns the number of people that a condition limits.
pub fn Groups.count(self, condition: Condition, tree: Tree, is_eligible: [Bool]) -> Int {
  @members(condition.group).count(at => {
    if condition.counts_excluded { tree.members[at].person.survived } else { is_eligible[at] }
  })
}

// A misspelled "renounced" would otherwise give someone land.
fn check_facts(table: Table, tree: Tree) {
  for member in tree.members {
    fact = member.person.facts.first_where(fact => not table.facts.has(fact)) else continue
    fail Referral {
      kind: :invalid_family,
      message: "{member.label} is entered as \"{fact}\", which the table doesn't list as a fact.",
      people: [member.person.id],
    }
  }
}

fn members_of(group: Group, tree: Tree) -> List<Size> {
  var is_reached = List.filled_by(tree.size(), at => at == tree.deceased)
  for step in group.path {
    is_reached = after_step(step, is_reached, tree)
    is_reached[tree.deceased] = false
  }

  var members = List<Size>()
  for at, member in tree.members {
    facts = member.person.facts
    if is_reached[at]
        and group.having.all(fact => facts.has(fact))
        and not group.lacking.any(fact => facts.has(fact)) {
      members.push(at)
    }
  }

  members
}

fn after_step(step: Step, is_start: [Bool], tree: Tree) -> List<Bool> {
  match step {
    :spouse => tree.members.map(member => member.spouses.any(at => is_start[at]))
    :child => tree.members.map(member => member.parents.any(at => is_start[at]))
    :parent => tree.members.map(member => member.children.any(at => is_start[at]))
    :sibling => siblings(is_start, tree)
    :descendant => forebears(is_start, tree).map(forebear => forebear is not none)
    :ancestor => ancestors(is_start, tree)
    :anyone => List.filled(tree.size(), is_start.has(true))
  }
}

// Half-siblings count, and nobody is their own sibling.
fn siblings(is_start: [Bool], tree: Tree) -> List<Bool> {
  starts_below = tree.members.map(member => member.children.count(at => is_start[at]))
  List.filled_by(tree.size(), at => {
    own = if is_start[at] { 1 } else { 0 }
    tree.members[at].parents.any(parent => starts_below[parent] > own)
  })
}

// Returns, for each person, an ancestor of theirs who is marked, if there's one. A line of descent
// stops at the deceased, so that a parent's descendants don't include the deceased's own.
pub fn forebears(is_marked: [Bool], tree: Tree) -> List<Size?> {
  var found = List<Size?>.filled(tree.size(), none)
  for at, member in tree.members {
    forebear = (found[at] else if is_marked[at] { at } else { none }) else continue
    for child in member.children {
      if child != tree.deceased and found[child] is none { found[child] = forebear }
    }
  }

  found
}

// As with descendants, a line stops at the deceased.
fn ancestors(is_start: [Bool], tree: Tree) -> List<Bool> {
  var found = List.filled(tree.size(), false)
  for at, member in reverse tree.members {
    found[at] =
      at != tree.deceased and member.children.any(child => is_start[child] or found[child])
  }

  found
}
