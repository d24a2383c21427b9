// Works out the fixed shares, as they stand before any reduction.

import ./case { Case }
import ./fraction { Common, Fraction, over_common_denominator }
import ./lists { add_at }
import ./referral { Referral, listed }
import ./rules { FixedShare }

// One person's part of a fixed share. `rule` is its place among the fixed shares, and `takers` is
// how many people take under it.
pub data Award { rule: Size, share: Fraction, takers: Size }

// Whether a rule gives someone a fixed share.
pub spec fn gives(rule: FixedShare, at: Int, case: Case) -> Bool {
  case.meets(rule.when) and case.groups.of(rule.group).has(at) and case.may_inherit(at)
}

// The number of equal parts that a rule's share is split into.
spec fn ways(rule: FixedShare, case: Case) -> Int {
  if rule.each { 1 } else { case.groups.of(rule.group).count(at => case.may_inherit(at)) }
}

pub spec fn overlap(rules: [FixedShare], case: Case) -> Bool {
  any at in 0..case.tree.members.size { has_two(at, rules.size, rules, case) }
}

spec fn has_two(at: Int, done: Int, rules: [FixedShare], case: Case) -> Bool {
  any second in 0..done {
    gives(rules[second], at, case) and any first in 0..second { gives(rules[first], at, case) }
  }
}

// Whether `asked` has each person's fixed share before any reduction, and 0 for those with none.
pub spec fn are_due(asked: Common, rules: [FixedShare], case: Case) -> Bool {
  asked.numerators.size == case.tree.members.size and every at, parts in asked.numerators {
    is_due(parts.value(), asked.denominator.value(), at, rules, case)
  }
}

spec fn is_due(parts: Int, whole: Int, at: Int, rules: [FixedShare], case: Case) -> Bool {
  (parts == 0 or any rule in rules { gives(rule, at, case) }) and every rule in rules {
    if gives(rule, at, case) { rule.share.equals(parts * ways(rule, case), whole) }
  }
}

pub spec fn are_awards(awards: [Award?], rules: [FixedShare], case: Case) -> Bool {
  awards.size == case.tree.members.size
    and every at, own in awards { is_award_of(at, own, rules, case) }
}

spec fn is_award_of(at: Int, own: Award?, rules: [FixedShare], case: Case) -> Bool {
  (if own is some(given) { given.follows(rules, case) }) and every index, rule in rules {
    gives(rule, at, case) == (own is some(given) and given.rule == index)
  }
}

spec fn Award.follows(self, rules: [FixedShare], case: Case) -> Bool {
  rule = rules.get(@rule) else return false
  @share.equals(rule.share.numerator.value(), rule.share.denominator.value() * ways(rule, case))
}

// Returns each person's award, if they have one.
pub fn award(rules: [FixedShare], case: Case) -> List<Award?> fails Referral {
  claim if succeeds { are_awards(result, rules, case) }
  claim if succeeds {
    every at, own in result { own is none or case.is_eligible[at] }
  }

  claim fails == overlap(rules, case)
  claim if fails referral { referral.kind is :rules_conflict }

  offers = all_offers(rules, case)
  if offers.find_where(own => own.size > 1) is some(at) {
    ids = offers[at].map(offer => rules[offer.rule].id).sorted()
    fail Referral {
      kind: :rules_conflict,
      message: "Rules {listed(ids)} each give {case.tree.labels([at])} a fixed share, and the table "
        + "doesn't say which one holds.",
      rules: ids,
      people: case.tree.ids([at]),
    }
  }

  offers.map(own => own.first())
}

fn all_offers(rules: [FixedShare], case: Case) -> List<List<Award>> {
  claim result.size == case.tree.size()
  claim every at, own in result { are_offers_to(at, own, rules.size, rules, case) }

  var offers = List.filled(case.tree.size(), List<Award>())
  for index, rule in rules {
    invariant every at, own in offers { are_offers_to(at, own, index, rules, case) }

    takers = case.eligible_in(rule.group)
    if takers.is_empty() or case.first_unmet(rule.when) is not none { continue }

    share = if rule.each { rule.share } else { rule.share.divided_by(takers.size) }
    offer = Award { rule: index, share, takers: takers.size }
    prove offer.follows(rules, case)
    prove every at in 0..offers.size { takers.has(at) == gives(rule, at, case) }
    add_at(edit offers, takers, offer)
  }

  offers
}

// Whether there's one offer for each rule, among the first `done`, that gives the person a share.
spec fn are_offers_to(
  at: Int,
  offers: [Award],
  done: Int,
  rules: [FixedShare],
  case: Case,
) -> Bool {
  offers.all_distinct(offer => offer.rule)
    and (every offer in offers {
      offer.rule < done and offer.follows(rules, case) and gives(rules[offer.rule], at, case)
    })
    and every index in 0..done {
      if gives(rules[index], at, case) {
        any offer in offers { offer.rule == index }
      }
    }
}

// Writes the awards over one denominator.
pub fn amounts(awards: [Award?]) -> Common {
  claim are_amounts(result, awards)

  over_common_denominator(awards.map(own => own?.share else Fraction.zero()))
}

pub spec fn are_amounts(asked: Common, awards: [Award?]) -> Bool {
  asked.numerators.size == awards.size and every at, own in awards {
    is_amount(asked.numerators[at].value(), asked.denominator.value(), own)
  }
}

spec fn is_amount(parts: Int, whole: Int, own: Award?) -> Bool {
  if own is some(given) { given.share.equals(parts, whole) } else { parts == 0 }
}

pub proof fn amounts_are_due(asked: Common, awards: [Award?], rules: [FixedShare], case: Case) {
  require are_awards(awards, rules, case), are_amounts(asked, awards)
  claim are_due(asked, rules, case)

  whole = asked.denominator.value()
  prove every at, parts in asked.numerators { is_due(parts.value(), whole, at, rules, case) } by {
    if awards[at] is some(given) {
      part_of_a_fraction(
        given.share,
        rules[given.rule].share,
        ways(rules[given.rule], case),
        parts.value(),
        whole,
      )
    }
  }
}

proof fn part_of_a_fraction(one: Fraction, all: Fraction, count: Int, parts: Int, whole: Int) {
  require one.equals(all.numerator.value(), all.denominator.value() * count),
    one.equals(parts, whole)
  claim all.equals(parts * count, whole)
}
