// Decides who is excluded.
//
// One exclusion may depend on another, as when a son excludes a brother unless the son has himself
// renounced. So the rules aren't applied in any order. Each round settles those whose outcome is
// the same however the unsettled ones turn out, and any that never settle are in conflict.

import ./groups { Groups, forebears }
import ./referral { Referral, listed }
import ./rules { Exclusion }
import ./tree { Tree }

// A rule that covers a person, by its place among the exclusions. `forebear` is the ancestor that
// it names, if it only covers the person as a descendant.
pub data Bar { rule: Size, forebear: Size? = none }

// Both lists have an item for each person. Someone is eligible if they survived and have no bars.
pub data Verdicts { is_eligible: List<Bool>, bars: List<List<Bar>> }

// For each rule, whether it's certain to apply, and whether it still could.
data Outlook { must_apply: List<Bool>, may_apply: List<Bool> }

pub fn settle(rules: [Exclusion], tree: Tree, groups: Groups) -> Verdicts fails Referral {
  claim if succeeds {
    result.is_eligible.size == tree.size() and result.bars.size == tree.size()
  }

  claim if succeeds {
    every at, member in tree.members {
      result.is_eligible[at] == (member.is_alive() and result.bars[at].is_empty())
    }
  }

  // A rule bars those it covers exactly if its conditions are met once all the exclusions are made.
  claim if succeeds {
    every at, own in result.bars {
      are_bars_of(at, own, rules, result.is_eligible, tree, groups)
    }
  }

  threats = possible_bars(rules, tree, groups)
  var outlook = Outlook {
    must_apply: List.filled(rules.size, false),
    may_apply: List.filled(rules.size, true),
  }

  loop {
    fewest = eligible_under(outlook.may_apply, threats, tree)
    most = eligible_under(outlook.must_apply, threats, tree)
    next = outlook_between(fewest, most, rules, tree, groups)
    if fewest == most and next == outlook {
      bars = threats.map(own => own.filter(bar => outlook.must_apply[bar.rule]))

      prove every at, own in bars { are_bars_of(at, own, rules, most, tree, groups) } by {
        filter_is(threats[at], bar => outlook.must_apply[bar.rule])
      }

      return Verdicts { is_eligible: most, bars }
    }

    if next == outlook { fail deadlock(outlook, threats, rules, tree) }
    outlook = next
  }
}

spec fn is_met(rule: Exclusion, is_eligible: [Bool], tree: Tree, groups: Groups) -> Bool {
  groups.meet(rule.when, tree, is_eligible)
}

// Whether a rule would exclude someone, if its conditions were met.
pub spec fn covers(rule: Exclusion, at: Int, tree: Tree, groups: Groups) -> Bool {
  tree.survived(at) and any named in groups.of(rule.group) {
    named == at or (rule.descendants_too and tree.descends(at, named))
  }
}

pub spec fn are_bars_of(
  at: Int,
  bars: [Bar],
  rules: [Exclusion],
  is_eligible: [Bool],
  tree: Tree,
  groups: Groups,
) -> Bool {
  (every bar in bars { bar.rule < rules.size }) and every index, rule in rules {
    has_bar(bars, index)
      == (covers(rule, at, tree, groups) and is_met(rule, is_eligible, tree, groups))
  }
}

spec fn has_bar(bars: [Bar], rule: Int) -> Bool {
  any bar in bars { bar.rule == rule }
}

// Whether the bars are of just those rules, among the first `done`, that cover the person.
spec fn are_threats_to(
  at: Int,
  bars: [Bar],
  done: Int,
  rules: [Exclusion],
  tree: Tree,
  groups: Groups,
) -> Bool {
  (every bar in bars {
    bar.rule < done and covers(rules[bar.rule], at, tree, groups)
  })
    and every index in 0..done {
      if covers(rules[index], at, tree, groups) { has_bar(bars, index) }
    }
}

// Returns the bars that each person would have if every rule's conditions were met.
fn possible_bars(rules: [Exclusion], tree: Tree, groups: Groups) -> List<List<Bar>> {
  claim result.size == tree.size()
  claim every at, own in result { are_threats_to(at, own, rules.size, rules, tree, groups) }

  var threats = List.filled(tree.size(), List<Bar>())
  for index, rule in rules {
    invariant threats.size == tree.size()
    invariant every at, own in threats { are_threats_to(at, own, index, rules, tree, groups) }

    for at, bar in bars_under(rule, index, tree, groups) {
      invariant threats.size == tree.size()
      invariant every i in 0..at {
        are_threats_to(i, threats[i], index + 1, rules, tree, groups)
      }

      invariant every i in at..threats.size {
        are_threats_to(i, threats[i], index, rules, tree, groups)
      }

      if bar is some(found) { threats[at].push(found) }
    }
  }

  threats
}

// Returns a bar for each person whom the rule covers.
fn bars_under(rule: Exclusion, index: Size, tree: Tree, groups: Groups) -> List<Bar?> {
  claim result.size == tree.size()
  claim every at, own in result { (own is not none) == covers(rule, at, tree, groups) }
  claim every own in result {
    if own is some(bar) { bar.rule == index }
  }

  is_named = tree.marking(groups.members(rule.group))
  named_above = forebears(is_named, tree)
  prove every named in groups.of(rule.group) { named < is_named.size and is_named[named] }
  List<Bar?>.filled_by(tree.size(), at => {
    if not tree.members[at].is_alive() { return none }
    if is_named[at] { return Bar { rule: index } }
    if not rule.descendants_too or named_above[at] is none { return none }
    Bar { rule: index, forebear: named_above[at] }
  })
}

fn eligible_under(applies: [Bool], threats: [List<Bar>], tree: Tree) -> List<Bool> {
  List.filled_by(tree.size(), at => {
    tree.members[at].is_alive() and not threats[at].any(bar => applies[bar.rule])
  })
}

// Judges each rule, given the fewest and the most people who could end up eligible.
fn outlook_between(
  fewest: [Bool],
  most: [Bool],
  rules: [Exclusion],
  tree: Tree,
  groups: Groups,
) -> Outlook {
  claim result.must_apply.size == rules.size
  claim every index, rule in rules {
    result.must_apply[index]
      == (is_met(rule, fewest, tree, groups) and is_met(rule, most, tree, groups))
  }

  must_apply = rules.map(rule => rule.when.all(condition => {
    condition.allows(groups.count(condition, tree, fewest))
      and condition.allows(groups.count(condition, tree, most))
  }))

  may_apply = rules.map(rule => rule.when.all(condition => {
    condition.allows_some(
      groups.count(condition, tree, fewest),
      groups.count(condition, tree, most),
    )
  }))

  Outlook { must_apply, may_apply }
}

fn deadlock(outlook: Outlook, threats: [List<Bar>], rules: [Exclusion], tree: Tree) -> Referral {
  var people = List<Size>(), ids = List<Text>()
  for at, own in threats {
    if own.any(bar => outlook.must_apply[bar.rule]) { continue }
    unsettled = own.filter(bar => outlook.may_apply[bar.rule])
    if not unsettled.is_empty() { people.push(at) }
    for bar in unsettled { ids.push_unique(rules[bar.rule].id) }
  }

  ids.sort()
  Referral {
    kind: :rules_conflict,
    message: "The table doesn't settle whether to exclude {tree.labels(people)}, since the "
      + "conditions of {listed(ids)} depend on that very answer.",
    rules: ids,
    people: tree.ids(people),
  }
}
