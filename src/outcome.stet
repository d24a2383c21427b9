// Applies a table's rules in turn, and keeps what each stage decided.

import ./case { Case }
import ./fixed { Award, amounts, amounts_are_due, are_due, award, gives, overlap }
import ./flow { Flow }
import ./fraction { Common, Fraction }
import ./plot { Plot, sum_of, total }
import ./referral { Kind, Referral }
import ./remainder {
  Descent, branches_under, distribute, impasse, is_passed_down, is_settled, prevails,
}
import ./rules { FixedShare, Remainder, Table }

// Every amount here is a fraction of the estate.
pub data Outcome {
  // An item for each person, before any reduction.
  awards: List<Award?>,
  // The sum of the awards. They were reduced if it exceeds one.
  awarded: Fraction,
  // The plot once the fixed shares were given, with the remainder still held by the deceased.
  after_fixed: Plot,
  descent: Descent?,
  plot: Plot,
}

pub fn work_out(table: Table, case: Case) -> Outcome fails Referral {
  claim if succeeds { is_settled(result.plot, case) }
  claim if succeeds { follows_table(result.plot, table, case) }
  claim if overlap(table.fixed_shares, case) { fails Referral { kind: :rules_conflict, .. } }
  claim if fails referral { has_grounds(referral.kind, table, case) }

  awards = award(table.fixed_shares, case) catch referral { fail case.phrases.applied_to(referral) }

  asked = amounts(awards)
  proof amounts_are_due(asked, awards, table.fixed_shares, case)
  after_fixed = Plot.new(asked, owner: case.tree.deceased)

  var plot = copy after_fixed
  descent = distribute(edit plot, table.remainders, case) catch referral {
    fail case.phrases.applied_to(referral)
  }

  fewest = plot.in_fewest_parts()
  proof if descent is some(chosen) {
    rest_was_passed_down(asked, after_fixed, plot, fewest, table.remainders[chosen.rule], case)
  } else {
    shares_were_reduced(asked, plot, fewest)
  }

  prove follows_from(fewest, asked, table.remainders, case)

  awarded = Fraction.new(sum_of(asked.numerators), asked.denominator)
  Outcome { awards, awarded, after_fixed, descent, plot: fewest }
}

// `asked` is the fixed shares over some denominator. Which one makes no difference.
pub spec fn follows_table(plot: Plot, table: Table, case: Case) -> Bool {
  is_settled(plot, case) and any asked: Common {
    are_due(asked, table.fixed_shares, case) and follows_from(plot, asked, table.remainders, case)
  }
}

spec fn follows_from(plot: Plot, asked: Common, rules: [Remainder], case: Case) -> Bool {
  if rest_after(asked) <= 0 { return is_in_proportion(plot, asked) }

  any index, rule in rules {
    prevails(index, rules, case) and has_rest_by(plot, asked, rule, case)
  }
}

spec fn rest_after(asked: Common) -> Int { asked.denominator.value() - total(asked.numerators) }

// Each person has their fixed share over the sum of them all.
spec fn is_in_proportion(plot: Plot, asked: Common) -> Bool {
  every at, parts in asked.numerators { plot.gives(at, parts.value(), total(asked.numerators)) }
}

// Each person has their fixed share in full, and what reaches them down the rule's branches.
spec fn has_rest_by(plot: Plot, asked: Common, rule: Remainder, case: Case) -> Bool {
  any flow: Flow { is_left_by(plot, flow, asked, rule, case) }
}

spec fn is_left_by(plot: Plot, flow: Flow, asked: Common, rule: Remainder, case: Case) -> Bool {
  flow.is_valid() and every at in 0..asked.numerators.size {
    plot.gives(
      at,
      flow.leaves(at, starts_with(at, asked, case), branches_under(rule, case)),
      asked.denominator.value() * flow.scale,
    )
  }
}

spec fn starts_with(at: Int, asked: Common, case: Case) -> Int {
  if at == case.tree.deceased {
    rest_after(asked)
  } else {
    asked.numerators.get(at)?.value() else 0
  }
}

// Whether the table gives cause for this kind of referral.
pub spec fn has_grounds(kind: Kind, table: Table, case: Case) -> Bool {
  if overlap(table.fixed_shares, case) { return kind is :rules_conflict }

  impasse(table.remainders, case) == kind and any asked: Common {
    are_due(asked, table.fixed_shares, case) and rest_after(asked) > 0
  }
}

proof fn shares_were_reduced(asked: Common, plot: Plot, fewest: Plot) {
  require is_in_proportion(plot, asked), fewest.has_shares_of(plot)
  claim is_in_proportion(fewest, asked)
}

proof fn rest_was_passed_down(
  asked: Common,
  start: Plot,
  end: Plot,
  fewest: Plot,
  rule: Remainder,
  case: Case,
) {
  require start.whole.value() == asked.denominator.value(), start.held.size == asked.numerators.size
  require every at, parts in start.held { parts.value() == starts_with(at, asked, case) }
  require is_passed_down(start, end, rule, case), fewest.has_shares_of(end)
  claim has_rest_by(fewest, asked, rule, case)

  prove every flow: Flow {
    if flow.leads(start, end, branches_under(rule, case)) {
      is_left_by(fewest, flow, asked, rule, case)
    }
  }
}

pub proof fn fixed_share_is_never_lost(
  plot: Plot,
  rule: FixedShare,
  at: Size,
  table: Table,
  case: Case,
) {
  require follows_table(plot, table, case), table.fixed_shares.has(rule)
  require gives(rule, at, case), rule.share.numerator.value() > 0
  claim plot.held[at].value() > 0

  prove every asked: Common {
    if are_due(asked, table.fixed_shares, case)
        and follows_from(plot, asked, table.remainders, case) {
      plot.held[at].value() > 0
    }
  } by {
    prove asked.numerators[at].value() > 0
    prove every remainder in table.remainders {
      every flow: Flow {
        if is_left_by(plot, flow, asked, remainder, case) { plot.held[at].value() > 0 }
      }
    } by {
      heir_keeps_land(plot, flow, asked, remainder, at, case)
    }
  }
}

proof fn heir_keeps_land(
  plot: Plot,
  flow: Flow,
  asked: Common,
  rule: Remainder,
  at: Size,
  case: Case,
) {
  require is_left_by(plot, flow, asked, rule, case), case.may_inherit(at)
  require at < asked.numerators.size, asked.numerators[at].value() > 0
  claim plot.held[at].value() > 0

  branches = branches_under(rule, case)
  prove flow.handed_on(at, branches) == 0
}
