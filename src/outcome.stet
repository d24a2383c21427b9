// Applies a table's rules in turn, and keeps what each stage decided.

import ./case { Case }
import ./fixed { Award, amounts, amounts_are_due, are_due, award, overlap }
import ./fraction { Common, Fraction }
import ./plot { Plot, same_share, sum_of, total }
import ./referral { Kind, Referral }
import ./remainder { Descent, distribute, impasse, is_settled, prevails }
import ./rules { Table }

pub data Outcome {
  // An item for each person, before any reduction.
  awards: List<Award?>,
  // The sum of the awards. They were reduced if it exceeds one.
  awarded: Fraction,
  // The plot once the fixed shares were given, with the remainder still held by the deceased.
  after_fixed: Plot,
  descent: Descent?,
  plot: Plot,
}

pub fn work_out(table: Table, case: Case) -> Outcome fails Referral {
  claim if succeeds { is_settled(result.plot, case) }
  claim if succeeds { follows_table(result.plot, table, case) }
  claim if overlap(table.fixed_shares, case) { fails Referral { kind: :rules_conflict, .. } }
  claim if fails referral { has_grounds(referral.kind, table, case) }

  awards = award(table.fixed_shares, case)
  asked = amounts(awards)
  proof amounts_are_due(asked, awards, table.fixed_shares, case)
  after_fixed = Plot.new(asked, owner: case.tree.deceased)

  var plot = copy after_fixed
  descent = distribute(edit plot, table.remainders, case)

  fewest = plot.in_fewest_parts()
  proof same_shares_follow(fewest, plot, asked, table, case)

  awarded = Fraction.new(sum_of(asked.numerators), asked.denominator)
  Outcome { awards, awarded, after_fixed, descent, plot: fewest }
}

// `asked` is the fixed shares over some denominator. Which one makes no difference.
pub spec fn follows_table(plot: Plot, table: Table, case: Case) -> Bool {
  any asked: Common {
    are_due(asked, table.fixed_shares, case) and follows_from(plot, asked, table, case)
  }
}

spec fn follows_from(plot: Plot, asked: Common, table: Table, case: Case) -> Bool {
  sum = total(asked.numerators)
  if sum >= asked.denominator.value() {
    every at, parts in asked.numerators { plot.gives(at, parts.value(), sum) }
  } else {
    any index in 0..table.remainders.size { prevails(index, table.remainders, case) }
  }
}

// Whether the table gives cause for this kind of referral.
pub spec fn has_grounds(kind: Kind, table: Table, case: Case) -> Bool {
  if overlap(table.fixed_shares, case) { return kind is :rules_conflict }

  impasse(table.remainders, case) == kind and any asked: Common {
    are_due(asked, table.fixed_shares, case) and total(asked.numerators) < asked.denominator.value()
  }
}

proof fn same_shares_follow(one: Plot, other: Plot, asked: Common, table: Table, case: Case) {
  require one.has_shares_of(other), follows_from(other, asked, table, case)
  claim follows_from(one, asked, table, case)

  sum = total(asked.numerators)
  if sum >= asked.denominator.value() {
    prove every at, parts in asked.numerators { one.gives(at, parts.value(), sum) } by {
      same_share(one, other, at, parts.value(), sum)
    }
  }
}
