// One estate: a family at a death, under a table, once the exclusions are settled.

import ./exclusions { Bar, are_bars_of, covers, settle }
import ./fraction { Fraction }
import ./groups { Groups }
import ./phrases { Phrases }
import ./referral { Referral }
import ./rules { Condition, Exclusion, Table }
import ./tree { Tree }

// `is_eligible` and `bars` have an item for each person in the tree.
pub type Case {
  pub readonly tree: Tree,
  // How much of the plot the deceased held, which is all of it at the first death.
  pub readonly held: Fraction,
  pub readonly phrases: Phrases,
  pub readonly groups: Groups,
  pub readonly is_eligible: List<Bool>,
  pub readonly bars: List<List<Bar>>,
}
  claim @is_eligible.size == @tree.members.size and @bars.size == @tree.members.size
  claim every at, member in @tree.members {
    @is_eligible[at] == (member.is_alive() and @bars[at].is_empty())
  }

// The table and the family have passed the checks in input.stet.
pub fn Case.new(table: Table, take tree: Tree, take held: Fraction, take phrases: Phrases) -> Case
    fails Referral {
  claim if succeeds {
    identical(result.tree, tree) and result.held == held and result.is_under(table)
  }

  groups = Groups.new(table, tree)
  verdicts = settle(table.exclusions, tree, groups) catch referral {
    fail phrases.applied_to(referral)
  }

  Case { tree, held, phrases, groups, is_eligible: verdicts.is_eligible, bars: verdicts.bars }
}

// Turns a fraction of this estate into one of the whole plot.
pub fn Case.in_plot(self, share: Fraction) -> Fraction {
  // Multiplying by one would put the share in lowest terms again, which takes time.
  if @held.is_one() { share } else { share.times(@held) }
}

pub spec fn Case.may_inherit(self, at: Int) -> Bool { @is_eligible.get(at) == true }

pub spec fn Case.meets(self, when: [Condition]) -> Bool { @groups.meet(when, @tree, @is_eligible) }

pub spec fn Case.excludes(self, rule: Exclusion, at: Int) -> Bool {
  covers(rule, at, @tree, @groups) and @meets(rule.when)
}

// Whether the groups are this table's, and each person's bars are just its rules that exclude them.
pub spec fn Case.is_under(self, table: Table) -> Bool {
  @groups.are_of(table, @tree) and every at, own in @bars {
    are_bars_of(at, own, table.exclusions, @is_eligible, @tree, @groups)
  }
}

// Returns the members of a group who survived and aren't excluded.
pub fn Case.eligible_in(self, group: Str) -> List<Size> {
  claim every at in result { at < @is_eligible.size and @is_eligible[at] }
  claim every at in 0..@is_eligible.size {
    result.has(at) == (@groups.of(group).has(at) and @may_inherit(at))
  }

  claim result.size == @groups.of(group).count(at => @may_inherit(at))
  claim result.all_distinct(at => at)

  @groups.members(group).filter(at => @is_eligible[at])
}

pub fn Case.count(self, condition: Condition) -> Int {
  @groups.count(condition, @tree, @is_eligible)
}

pub fn Case.first_unmet(self, when: [Condition]) -> Condition? {
  claim (result is none) == @meets(when)

  when.first_where(condition => not condition.allows(@count(condition)))
}

// Says how a condition isn't met, in words that follow a rule's name.
pub fn Case.why_unmet(self, condition: Condition) -> Text {
  count = @count(condition)
  limit = if condition.at_most is some(most) and count > most {
    if most == 0 { "no" } else { "at most {most}" }
  } else {
    "at least {condition.at_least}"
  }

  counted = if condition.counts_excluded { "surviving" } else { "eligible" }
  "needs {limit} {counted} \"{condition.group}\", and this family has {count}"
}
