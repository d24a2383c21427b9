// Works out the fixed shares, as they stand before any reduction.

import ./case { Case }
import ./fraction { Fraction }
import ./referral { Referral, listed }
import ./rules { FixedShare }

// One person's part of a fixed share. `rule` is its place among the fixed shares, and `takers` is
// how many people take under it.
pub data Award { rule: Size, share: Fraction, takers: Size }

// Returns each person's award, if they have one.
pub fn award(rules: [FixedShare], case: Case) -> List<Award?> fails Referral {
  claim if succeeds { result.size == case.tree.size() }
  claim if succeeds {
    every at, own in result { own is none or case.is_eligible[at] }
  }

  var offers = List.filled(case.tree.size(), List<Award>())
  for index, rule in rules {
    invariant only_for_eligible(offers, case)

    takers = case.eligible_in(rule.group)
    if takers.is_empty() or case.first_unmet(rule.when) is not none { continue }

    share = if rule.each { rule.share } else { rule.share.divided_by(takers.size) }
    for at in takers {
      offers[at].push(Award { rule: index, share, takers: takers.size })
    }
  }

  if offers.find_where(own => own.size > 1) is some(at) {
    ids = offers[at].map(offer => rules[offer.rule].id).sorted()
    fail Referral {
      kind: :rules_conflict,
      message: "Rules {listed(ids)} each give {case.tree.labels([at])} a fixed share, and the table "
        + "doesn't say which one holds.",
      rules: ids,
      people: case.tree.ids([at]),
    }
  }

  offers.map(own => own.first())
}

spec fn only_for_eligible(offers: [List<Award>], case: Case) -> Bool {
  offers.size == case.tree.size()
    and every at, own in offers { own.is_empty() or case.is_eligible[at] }
}
