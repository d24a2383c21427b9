// The table of inheritance rules. README.md explains it to those who write one.

import json { Json }

import ./fraction { Fraction }

pub type Wording = Text where not it.is_blank(), "can't be blank"
pub type Count = Int where it >= 0, "can't be negative"

// One move through the family tree.
pub type Step = spouse | child | parent | sibling | descendant | ancestor | anyone

// The relatives that `path` leads to from the deceased, if they have all the facts in `having` and
// none of those in `lacking`.
pub data Group { path: List<Step>, having: List<Text> = [], lacking: List<Text> = [] }
  where not path.is_empty(), "needs a step in its path"

pub spec fn Group.takes_anyone_with(self, facts: [Text]) -> Bool {
  @path == [Step.anyone] and @lacking.is_empty() and every fact in @having { facts.has(fact) }
}

// A limit on the number of survivors in a group.
pub data Condition {
  group: Text,
  at_least: Count = 0,
  at_most: Count? = none,
  counts_excluded: Bool = false,
}

pub data Exclusion {
  id: Wording,
  text: Wording,
  group: Text,
  when: List<Condition> = [],
  descendants_too: Bool = false,
}

// The group's heirs split `share` equally, unless it's for `each` of them.
pub data FixedShare {
  id: Wording,
  text: Wording,
  group: Text,
  when: List<Condition> = [],
  share: Fraction,
  each: Bool = false,
}

// Each member of the group heads a branch. Of the rules that have an heir, the one with the lowest
// rank takes what the fixed shares leave.
pub data Remainder {
  id: Wording,
  text: Wording,
  group: Text,
  when: List<Condition> = [],
  rank: Int,
  // Whether children stand in for someone who died first or is excluded.
  passes_down: Bool,
}

// A rule's place in its list gives it no precedence.
pub data Table {
  // Every fact that a person may have. Any other is taken for a typing mistake.
  facts: List<Text> = [],
  groups: Map<Text, Group>,
  exclusions: List<Exclusion> = [],
  fixed_shares: List<FixedShare> = [],
  remainders: List<Remainder> = [],
}

pub Table is Json

pub spec fn Condition.includes(self, count: Int) -> Bool {
  @at_least <= count <= (@at_most else count)
}

pub fn Condition.allows(self, count: Int) -> Bool {
  claim result == @includes(count)

  count >= @at_least and not (@at_most is some(most) and count > most)
}

// Whether the condition allows any count from `low` to `high`.
pub fn Condition.allows_some(self, low: Int, high: Int) -> Bool {
  high >= @at_least and not (@at_most is some(most) and low > most)
}
