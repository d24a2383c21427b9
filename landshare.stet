// Divides an inherited plot among a family, in exact fractions, under a table of rules.

import big { Nat }
import json { Json }

import ./src/case { Case }
import ./src/explain { Reason, explain }
import ./src/family { Family, Person, Tree }
import ./src/fraction { Fraction }
import ./src/outcome { work_out }
import ./src/plot { Plot, total }
import ./src/referral { Referral }
import ./src/rules { Table }

pub type Standing = inherits | excluded | did_not_survive | no_share

pub data Share {
  id: Text,
  name: Text,
  standing: Standing,
  fraction: Fraction,
  // The same amount, as a number of the division's `whole`.
  parts: Nat,
  reasons: List<Reason>,
}

// There's a share for everyone but the deceased, in order of id. `whole` is the least denominator
// that they all have in common.
pub data Division { whole: Nat, shares: List<Share> }

type Answer = division(Division) | referral(Referral)

Answer is Json

// Takes a table and a family as JSON, and returns `{"division": …}` or `{"referral": …}`.
export fn divide_json(table_json: [u8], family_json: [u8]) -> Text {
  json.encode(answer(rules.read(table_json), family.read(family_json)) catch referral {
    Answer.referral(referral)
  })
}

fn answer(table: Table, family: Family) -> Answer {
  Answer.division(divide(table, family) catch referral { return :referral(referral) })
}

pub fn divide(table: Table, family: Family) -> Division fails Referral {
  claim if succeeds { result.adds_up() }
  claim if succeeds {
    every share in result.shares {
      share.has_land_only_as_heir()
        and share.is_explained(table)
        and share.is_for_one_of(family.people)
    }
  }

  // Nothing past this line can see the order in which the people were entered.
  divide_sorted(table, family.deceased, by_id(family.people))
}

fn by_id(people: [Person]) -> List<Person> { people.sorted_by(person => person.id) }

fn divide_sorted(table: Table, deceased: Str, people: [Person]) -> Division {
  claim if succeeds { result.adds_up() }
  claim if succeeds {
    every share in result.shares {
      share.has_land_only_as_heir() and share.is_explained(table) and share.is_for_one_of(people)
    }
  }

  case = Case.new(table, Tree.new(deceased, people))
  outcome = work_out(table, case)
  reasons = explain(table, case, outcome)

  var shares = List.filled_by(case.tree.size(), at => share_of(at, case, outcome.plot, reasons[at]))
  proof parts_are_the_plot(shares, outcome.plot.held)
  prove shares[case.tree.deceased].parts.value() == 0
  prove every at, share in shares { share.is_for_one_of(people) } by {
    prove people.has(case.tree.members[at].person)
  }

  _ = shares.remove(case.tree.deceased)
  shares.sort_by(share => share.id[..])
  Division { whole: outcome.plot.whole, shares }
}

fn share_of(at: Size, case: Case, plot: Plot, reasons: [Reason]) -> Share {
  person = case.tree.members[at].person
  Share {
    id: person.id,
    name: person.name,
    standing: standing_of(person.survived, case.is_eligible[at], not plot.held[at].is_zero()),
    fraction: plot.share_of(at),
    parts: plot.held[at],
    reasons,
  }
}

table standing_of(survived: Bool, is_eligible: Bool, has_land: Bool) -> Standing {
  false | _     | _     => :did_not_survive
  true  | false | _     => :excluded
  true  | true  | false => :no_share
  true  | true  | true  => :inherits
}

// The shares are the whole plot, and each fraction is exactly its parts.
spec fn Division.adds_up(self) -> Bool {
  @whole.value() > 0
    and @shares.sum(share => share.parts.value()) == @whole.value()
    and every share in @shares { share.fraction.equals(share.parts.value(), @whole.value()) }
}

spec fn Share.has_land_only_as_heir(self) -> Bool {
  (@parts.value() > 0) == (@standing is :inherits)
}

spec fn Share.is_explained(self, table: Table) -> Bool {
  not @reasons.is_empty() and if @standing is :excluded { @reasons[0].names_exclusion(table) }
}

spec fn Share.is_for_one_of(self, people: [Person]) -> Bool {
  any person in people {
    person.id == @id and person.survived == (@standing is not :did_not_survive)
  }
}

// Two different people with one id are refused, which is only tested.
pub proof fn order_of_entry_is_ignored(table: Table, one: Family, other: Family) {
  require one.deceased == other.deceased, is_permutation(one.people, other.people)
  require every a in one.people {
    every b in one.people { a.id != b.id or a == b }
  }

  claim if answer(table, one) returns first {
    if answer(table, other) returns second { first == second }
  }

  permutation_sorted(by_id(one.people), by_id(other.people), (a, b) => a.id < b.id)
}

proof fn parts_are_the_plot(shares: [Share], held: [Nat]) {
  require shares.size == held.size, every at, share in shares { share.parts == held[at] }
  claim shares.sum(share => share.parts.value()) == total(held)

  if held.size > 0 {
    parts_are_the_plot(shares[..held.size - 1], held[..held.size - 1])
  }
}
