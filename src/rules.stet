// The table of inheritance rules. README.md explains it to those who write one.

import json { Json }

import ./fraction { Fraction }
import ./referral { Referral, invalid_table }

pub type Wording = Text where not it.is_blank(), "can't be blank"
pub type Count = Int where it >= 0, "can't be negative"

// One move through the family tree.
pub type Step = spouse | child | parent | sibling | descendant | ancestor | anyone

// The relatives that `path` leads to from the deceased, if they have all the facts in `having` and
// none of those in `lacking`.
pub data Group { path: List<Step>, having: List<Text> = [], lacking: List<Text> = [] }
  where not path.is_empty(), "needs a step in its path"

pub spec fn Group.takes_anyone_with(self, facts: [Text]) -> Bool {
  @path == [Step.anyone] and @lacking.is_empty() and every fact in @having { facts.has(fact) }
}

// A limit on the number of survivors in a group.
pub data Condition {
  group: Text,
  at_least: Count = 0,
  at_most: Count? = none,
  counts_excluded: Bool = false,
}

pub data Exclusion {
  id: Wording,
  text: Wording,
  group: Text,
  when: List<Condition> = [],
  descendants_too: Bool = false,
}

// The group's heirs split `share` equally, unless it's for `each` of them.
pub data FixedShare {
  id: Wording,
  text: Wording,
  group: Text,
  when: List<Condition> = [],
  share: Fraction,
  each: Bool = false,
}

// Each member of the group heads a branch. Of the rules that have an heir, the one with the lowest
// rank takes what the fixed shares leave.
pub data Remainder {
  id: Wording,
  text: Wording,
  group: Text,
  when: List<Condition> = [],
  rank: Int,
  // Whether children stand in for someone who died first or is excluded.
  passes_down: Bool,
}

// A rule's place in its list gives it no precedence.
pub data Table {
  // Every fact that a person may have. Any other is taken for a typing mistake.
  facts: List<Text> = [],
  groups: Map<Text, Group>,
  exclusions: List<Exclusion> = [],
  fixed_shares: List<FixedShare> = [],
  remainders: List<Remainder> = [],
}

pub Table is Json

// Reads a table strictly, since a misspelled field that was skipped would change who inherits.
pub fn read(source: [u8]) -> Table fails Referral {
  json.decode_strict<Table>(source) catch e {
    fail invalid_table([], "The table can't be read: {e.public_message()}")
  }
}

// Finds the mistakes that show without a family.
pub fn Table.check(self) fails Referral {
  for name, group in @groups {
    if (group.having + group.lacking).first_where(fact => not @facts.has(fact)) is some(fact) {
      fail invalid_table(
        [],
        "The group \"{name}\" uses the fact \"{fact}\", which the table doesn't list.",
      )
    }

    if group.having.first_where(fact => group.lacking.has(fact)) is some(fact) {
      fail invalid_table(
        [],
        "The group \"{name}\" has the fact \"{fact}\" in both \"having\" and \"lacking\".",
      )
    }
  }

  var ids = Set<Text>()
  for rule in @exclusions { @check_rule(rule.id, rule.group, rule.when, edit ids) }
  for rule in @remainders { @check_rule(rule.id, rule.group, rule.when, edit ids) }
  for rule in @fixed_shares {
    @check_rule(rule.id, rule.group, rule.when, edit ids)
    if rule.share.is_zero() or rule.share.exceeds_one() {
      fail invalid_table([rule.id], "The share in rule {rule.id} has to be above 0, and at most 1.")
    }
  }
}

fn Table.check_rule(self, id: Str, group: Str, when: [Condition], edit ids: Set<Text>) {
  if not ids.add(id) { fail invalid_table([id], "Two rules have the id {id}.") }

  @check_group(id, group)
  for condition in when {
    @check_group(id, condition.group)
    if condition.at_least == 0 and condition.at_most is none {
      fail invalid_table([id], "Rule {id} has a condition that sets no limit.")
    }

    if condition.at_most is some(most) and most < condition.at_least {
      fail invalid_table([id], "Rule {id} has a condition that can never be met.")
    }
  }

  if when.first_where(one => when.any(other => one.rules_out(other))) is some(one) {
    fail invalid_table(
      [id],
      "Rule {id} has two conditions on \"{one.group}\" that can never both be met.",
    )
  }
}

// Whether this condition's upper limit is too low for the other to be met.
fn Condition.rules_out(self, other: Condition) -> Bool {
  most = @at_most else return false

  // If only the other counts the excluded, they could make up the difference.
  if other.counts_excluded and not @counts_excluded { return false }
  other.at_least > most and other.group == @group
}

fn Table.check_group(self, rule_id: Str, group: Str) {
  if @groups.has(group) { return }
  fail invalid_table(
    [rule_id],
    "Rule {rule_id} uses the group \"{group}\", which the table doesn't define.",
  )
}

pub spec fn Condition.includes(self, count: Int) -> Bool {
  @at_least <= count <= (@at_most else count)
}

pub fn Condition.allows(self, count: Int) -> Bool {
  claim result == @includes(count)

  count >= @at_least and not (@at_most is some(most) and count > most)
}

// Whether the condition allows any count from `low` to `high`.
pub fn Condition.allows_some(self, low: Int, high: Int) -> Bool {
  high >= @at_least and not (@at_most is some(most) and low > most)
}
