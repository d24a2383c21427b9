// Applies a table's rules in turn, and keeps what each stage decided.

import ./case { Case }
import ./fixed { Award, award }
import ./fraction { Fraction, over_common_denominator }
import ./plot { Plot, sum_of }
import ./referral { Referral }
import ./remainder { Descent, distribute, is_settled }
import ./rules { Table }

pub data Outcome {
  // An item for each person, before any reduction.
  awards: List<Award?>,
  // The sum of the awards. They were reduced if it exceeds one.
  awarded: Fraction,
  // The plot once the fixed shares were given, with the remainder still held by the deceased.
  after_fixed: Plot,
  descent: Descent?,
  plot: Plot,
}

pub fn work_out(table: Table, case: Case) -> Outcome fails Referral {
  claim if succeeds { is_settled(result.plot, case) }

  awards = award(table.fixed_shares, case)
  asked = over_common_denominator(awards.map(own => own?.share else Fraction.zero()))
  after_fixed = Plot.new(asked, owner: case.tree.deceased)

  var plot = copy after_fixed
  descent = distribute(edit plot, table.remainders, case)

  awarded = Fraction.new(sum_of(asked.numerators), asked.denominator)
  Outcome { awards, awarded, after_fixed, descent, plot: plot.in_fewest_parts() }
}
