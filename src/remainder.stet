// Passes what the fixed shares leave down the family's branches.

import ./case { Case }
import ./flow { Flow, no_flow, nothing_has_moved, split_is_recorded }
import ./fraction { Fraction }
import ./plot { Plot }
import ./referral { Kind, Referral, listed }
import ./rules { Remainder }

// Land that went from one person to several, in equal parts. The first giver is the deceased.
pub data Transfer { giver: Size, takers: List<Size>, amount: Fraction }

// How the remainder was passed down, under the rule at this place among the remainders.
pub data Descent { rule: Size, transfers: List<Transfer> }

// Whether all the land is held by people who may inherit, or else still by the deceased.
pub spec fn awaits_remainder(plot: Plot, case: Case) -> Bool {
  plot.held.size == case.tree.size() and every at, parts in plot.held {
    parts.value() == 0 or case.is_eligible[at] or at == case.tree.deceased
  }
}

// Whether all the land is held by people who may inherit.
pub spec fn is_settled(plot: Plot, case: Case) -> Bool {
  plot.held.size == case.tree.size()
    and every at, parts in plot.held { parts.value() == 0 or case.is_eligible[at] }
}

// Whether land that reached someone would find an heir: the person themself, or someone who stands
// in for them.
spec fn finds_heir(at: Int, rule: Remainder, case: Case) -> Bool {
  decreases case.tree.members.size - at

  if case.may_inherit(at) { return true }
  member = case.tree.members.get(at) else return false
  rule.passes_down
    and at != case.tree.deceased
    and any child in member.children { finds_heir(child, rule, case) }
}

// Whether a rule applies, and has an heir.
spec fn is_open(rule: Remainder, case: Case) -> Bool {
  case.meets(rule.when) and any head in case.groups.of(rule.group) { finds_heir(head, rule, case) }
}

// Whether this rule is open, and ranks strictly before every other that is.
pub spec fn prevails(index: Int, rules: [Remainder], case: Case) -> Bool {
  0 <= index < rules.size and is_open(rules[index], case) and every other, rule in rules {
    if other != index and is_open(rule, case) { rules[index].rank < rule.rank }
  }
}

// Why a remainder would have to go back to the clerk, if it would.
pub spec fn impasse(rules: [Remainder], case: Case) -> Kind? {
  if any index in 0..rules.size { prevails(index, rules, case) } { return none }
  if any rule in rules { is_open(rule, case) } { Kind.rules_conflict } else { Kind.no_heir }
}

// For each person, those whom they hand land to. The deceased hands it to the rule's group, someone
// eligible keeps it, and anyone else hands it to their children. Only branches with an heir count.
pub spec fn branches_under(rule: Remainder, case: Case) -> [List<Size>] {
  range_list(0, case.tree.members.size).map(at => takers_from(at, rule, case))
}

spec fn takers_from(at: Int, rule: Remainder, case: Case) -> [Size] {
  if at == case.tree.deceased { return with_heirs(case.groups.of(rule.group), rule, case) }
  if case.may_inherit(at) { return [] }
  member = case.tree.members.get(at) else return []
  with_heirs(member.children, rule, case)
}

pub spec fn is_passed_down(start: Plot, end: Plot, rule: Remainder, case: Case) -> Bool {
  any flow: Flow { flow.leads(start, end, branches_under(rule, case)) }
}

// Hands on all that the deceased still holds. Returns none if that's nothing.
pub fn distribute(edit plot: Plot, rules: [Remainder], case: Case) -> Descent? fails Referral {
  proved require awaits_remainder(plot, case)
  claim if succeeds { is_settled(plot, case) }
  claim if (old plot).held[case.tree.deceased].value() == 0 {
    succeeds and result is none and plot == old plot
  }

  claim if fails referral { impasse(rules, case) == referral.kind }
  claim if succeeds and (old plot).held[case.tree.deceased].value() > 0 {
    result is some(descent)
      and prevails(descent.rule, rules, case)
      and is_passed_down(old plot, plot, rules[descent.rule], case)
  }

  if plot.held[case.tree.deceased].is_zero() { return none }

  rule = choose(rules, case, case.in_plot(plot.share_of(case.tree.deceased)))
  Descent { rule, transfers: pass_down(edit plot, rules[rule], case) }
}

// Returns, for each person, whether land that reached them would find an heir.
fn branches_with_heirs(rule: Remainder, case: Case) -> List<Bool> {
  claim result.size == case.tree.size()
  claim every at in 0..result.size { is_sound_at(at, result, case) }
  claim every at, found in result { found == finds_heir(at, rule, case) }

  var has_heir = copy case.is_eligible
  if not rule.passes_down { return has_heir }

  for at, member in reverse case.tree.members {
    if at != case.tree.deceased and member.children.any(child => has_heir[child]) {
      has_heir[at] = true
    }
  }

  has_heir
}

// Everyone eligible is marked, and anyone else only if they have a marked child.
spec fn is_sound_at(at: Int, has_heir: [Bool], case: Case) -> Bool {
  if case.is_eligible[at] { return has_heir[at] }
  not has_heir[at]
    or (at != case.tree.deceased
      and any child in case.tree.members[at].children { has_heir[child] })
}

// Returns the members of the rule's group whose branches have an heir.
fn heads_with_heirs(rule: Remainder, case: Case) -> List<Size> {
  claim result == with_heirs(case.groups.of(rule.group), rule, case)

  has_heir = branches_with_heirs(rule, case)
  case.groups.members(rule.group).filter(at => has_heir[at])
}

spec fn with_heirs(people: [Size], rule: Remainder, case: Case) -> [Size] {
  people.filter(at => finds_heir(at, rule, case))
}

fn can_take(rule: Remainder, case: Case) -> Bool {
  claim result == is_open(rule, case)

  case.first_unmet(rule.when) is none and not heads_with_heirs(rule, case).is_empty()
}

fn choose(rules: [Remainder], case: Case, rest: Fraction) -> Size {
  claim if succeeds { prevails(result, rules, case) }
  claim if fails referral { impasse(rules, case) == referral.kind }

  var open = List<Size>()
  for index, rule in rules {
    invariant every i in open { i < index and is_open(rules[i], case) }
    invariant every i in 0..index {
      if is_open(rules[i], case) { open.has(i) }
    }

    invariant open.all_distinct(i => i)

    if can_take(rule, case) { open.push(index) }
  }

  first = open.min_by(index => rules[index].rank) else fail no_heir(rules, case, rest)
  tied = open.filter(index => rules[index].rank == rules[first].rank)
  if tied.size == 1 { return first }

  ids = tied.map(index => rules[index].id).sorted()
  fail Referral {
    kind: :rules_conflict,
    message: "Rules {listed(ids)} have the same rank, and each has an heir for "
      + "{rest.of_the_plot()}.",
    rules: ids,
  }
}

fn no_heir(rules: [Remainder], case: Case, rest: Fraction) -> Referral {
  var message = "No heir is found for {rest.of_the_plot()}."
  if rules.is_empty() { message += " The table has no rule for the remainder." }

  by_id = rules.sorted_by(rule => rule.id)
  for rule in by_id {
    message += if case.first_unmet(rule.when) is some(condition) {
      " Rule {rule.id} {case.why_unmet(condition)}."
    } else {
      " Rule {rule.id} finds nobody eligible through \"{rule.group}\"."
    }
  }

  Referral { kind: :no_heir, message, rules: by_id.map(rule => rule.id) }
}

// Parents come first in the tree, so all that's due to someone has arrived before they pass it on.
fn pass_down(edit plot: Plot, rule: Remainder, case: Case) -> List<Transfer> {
  proved require is_open(rule, case) and awaits_remainder(plot, case)
  claim is_settled(plot, case)
  claim is_passed_down(old plot, plot, rule, case)

  has_heir = branches_with_heirs(rule, case)
  heads = heads_with_heirs(rule, case)
  proof nothing_has_moved(plot, branches_under(rule, case))
  prove is_passed_down(plot, plot, rule, case)
  var transfers: List<Transfer> = [transfer(edit plot, case.tree.deceased, heads)]
  proof passes_further(old plot, old plot, plot, case.tree.deceased, rule, case)

  for at, member in case.tree.members {
    invariant plot.held.size == case.tree.size()
    invariant is_passed_down(old plot, plot, rule, case)
    invariant every i, parts in plot.held {
      parts.value() == 0 or case.is_eligible[i] or (i >= at and has_heir[i])
    }

    if case.is_eligible[at] or plot.held[at].is_zero() { continue }
    children = member.children.filter(child => has_heir[child])
    prove children == takers_from(at, rule, case) by {
      filter_same(member.children, child => has_heir[child], child => finds_heir(child, rule, case))
    }

    spec before = plot
    transfers.push(transfer(edit plot, at, children))
    proof passes_further(old plot, before, plot, at, rule, case)
  }

  transfers
}

fn transfer(edit plot: Plot, giver: Size, take takers: List<Size>) -> Transfer {
  proved require giver < plot.held.size and not takers.is_empty() and takers.all_distinct(at => at)
  proved require every taker in takers { taker < plot.held.size and taker != giver }
  claim plot.is_split_of(old plot, giver, old takers)
  claim every at, parts in old plot.held {
    if parts.value() == 0 and not (old takers).has(at) { plot.held[at].value() == 0 }
  }

  amount = plot.share_of(giver)
  plot.split(giver, takers)
  Transfer { giver, takers, amount }
}

proof fn passes_further(
  start: Plot,
  before: Plot,
  after: Plot,
  giver: Size,
  rule: Remainder,
  case: Case,
) {
  require is_passed_down(start, before, rule, case), giver < case.tree.members.size
  require after.is_split_of(before, giver, takers_from(giver, rule, case))
  claim is_passed_down(start, after, rule, case)

  branches = branches_under(rule, case)
  prove every flow: Flow {
    if flow.leads(start, before, branches) { is_passed_down(start, after, rule, case) }
  } by {
    split_is_recorded(flow, start, before, after, giver, branches)
  }
}
