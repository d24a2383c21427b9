// Passes what the fixed shares leave down the family's branches.

import ./case { Case }
import ./fraction { Fraction }
import ./plot { Plot }
import ./referral { Referral, listed }
import ./rules { Remainder }

// Land that went from one person to several, in equal parts. The first giver is the deceased.
pub data Transfer { giver: Size, takers: List<Size>, amount: Fraction }

// How the remainder was passed down, under the rule at this place among the remainders.
pub data Descent { rule: Size, transfers: List<Transfer> }

// Hands on all that the deceased still holds. Returns none if that's nothing.
pub fn distribute(edit plot: Plot, rules: [Remainder], case: Case) -> Descent? fails Referral {
  if plot.held[case.tree.deceased].is_zero() { return none }

  rule = choose(rules, case, plot.share_of(case.tree.deceased))
  Descent { rule, transfers: pass_down(edit plot, rules[rule], case) }
}

// Returns, for each person, whether land that reached them would find an heir: the person
// themself, or someone who stands in for them.
fn branches_with_heirs(rule: Remainder, case: Case) -> List<Bool> {
  var has_heir = copy case.is_eligible
  if not rule.passes_down { return has_heir }

  for at, member in reverse case.tree.members {
    if at != case.tree.deceased and member.children.any(child => has_heir[child]) {
      has_heir[at] = true
    }
  }

  has_heir
}

fn can_take(rule: Remainder, case: Case) -> Bool {
  has_heir = branches_with_heirs(rule, case)
  case.first_unmet(rule.when) is none and case.groups.members(rule.group).any(at => has_heir[at])
}

fn choose(rules: [Remainder], case: Case, rest: Fraction) -> Size {
  var open = List<Size>()
  for index, rule in rules {
    if can_take(rule, case) { open.push(index) }
  }

  first = open.min_by(index => rules[index].rank) else fail no_heir(rules, case, rest)
  tied = open.filter(index => rules[index].rank == rules[first].rank)
  if tied.size == 1 { return first }

  ids = tied.map(index => rules[index].id).sorted()
  fail Referral {
    kind: :rules_conflict,
    message: "Rules {listed(ids)} have the same rank, and each has an heir for "
      + "{rest.of_the_plot()}.",
    rules: ids,
  }
}

fn no_heir(rules: [Remainder], case: Case, rest: Fraction) -> Referral {
  var message = "No heir is found for {rest.of_the_plot()}."
  if rules.is_empty() { message += " The table has no rule for the remainder." }

  by_id = rules.sorted_by(rule => rule.id)
  for rule in by_id {
    message += if case.first_unmet(rule.when) is some(condition) {
      " Rule {rule.id} {case.shortfall(condition)}."
    } else {
      " Rule {rule.id} finds nobody eligible through \"{rule.group}\"."
    }
  }

  Referral { kind: :no_heir, message, rules: by_id.map(rule => rule.id) }
}

// Parents come first in the tree, so all that's due to someone has arrived before they pass it on.
fn pass_down(edit plot: Plot, rule: Remainder, case: Case) -> List<Transfer> {
  has_heir = branches_with_heirs(rule, case)
  heads = case.groups.members(rule.group).filter(at => has_heir[at])
  var transfers: List<Transfer> = [transfer(edit plot, case.tree.deceased, heads)]

  for at, member in case.tree.members {
    if case.is_eligible[at] or plot.held[at].is_zero() { continue }
    transfers.push(transfer(edit plot, at, member.children.filter(child => has_heir[child])))
  }

  transfers
}

fn transfer(edit plot: Plot, giver: Size, take takers: List<Size>) -> Transfer {
  amount = plot.share_of(giver)
  plot.split(giver, takers)
  Transfer { giver, takers, amount }
}
