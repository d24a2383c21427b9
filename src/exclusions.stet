// Decides who is excluded.
//
// One exclusion may depend on another, as when a son excludes a brother unless the son has himself
// renounced. So the rules aren't applied in any order. Each round settles those whose outcome is
// the same however the unsettled ones turn out, and any that never settle are in conflict.

import ./family { Tree }
import ./groups { Groups, forebears }
import ./referral { Referral, listed }
import ./rules { Exclusion }

// A rule that covers a person, by its place among the exclusions. `forebear` is the ancestor that
// it names, if it only covers the person as a descendant.
pub data Bar { rule: Size, forebear: Size? = none }

// Both lists have an item for each person. Someone is eligible if they survived and have no bars.
pub data Verdicts { is_eligible: List<Bool>, bars: List<List<Bar>> }

// For each rule, whether it's certain to apply, and whether it still could.
data Outlook { must_apply: List<Bool>, may_apply: List<Bool> }

pub fn settle(rules: [Exclusion], tree: Tree, groups: Groups) -> Verdicts fails Referral {
  claim if succeeds {
    result.is_eligible.size == tree.size() and result.bars.size == tree.size()
  }

  claim if succeeds {
    every at, member in tree.members {
      result.is_eligible[at] == (member.person.survived and result.bars[at].is_empty())
    }
  }

  // A rule bars those it covers exactly if its conditions are met once all the exclusions are made.
  claim if succeeds {
    every at, own in possible_bars(rules, tree, groups) {
      result.bars[at]
        == own.filter(bar => is_met(rules[bar.rule], result.is_eligible, tree, groups))
    }
  }

  threats = possible_bars(rules, tree, groups)
  var outlook = Outlook {
    must_apply: List.filled(rules.size, false),
    may_apply: List.filled(rules.size, true),
  }

  loop {
    fewest = eligible_under(outlook.may_apply, threats, tree)
    most = eligible_under(outlook.must_apply, threats, tree)
    next = outlook_between(fewest, most, rules, tree, groups)
    if fewest == most and next == outlook {
      bars = threats.map(own => own.filter(bar => outlook.must_apply[bar.rule]))

      prove every at, own in threats {
        bars[at] == own.filter(bar => is_met(rules[bar.rule], most, tree, groups))
      } by {
        filter_same(
          own,
          bar => outlook.must_apply[bar.rule],
          bar => is_met(rules[bar.rule], most, tree, groups),
        )
      }

      return Verdicts { is_eligible: most, bars }
    }

    if next == outlook { fail deadlock(outlook, threats, rules, tree) }
    outlook = next
  }
}

spec fn is_met(rule: Exclusion, is_eligible: [Bool], tree: Tree, groups: Groups) -> Bool {
  every condition in rule.when { condition.allows(groups.count(condition, tree, is_eligible)) }
}

// Returns the bars that each person would have if every rule's conditions were met.
fn possible_bars(rules: [Exclusion], tree: Tree, groups: Groups) -> List<List<Bar>> {
  claim result.size == tree.size()
  claim every own in result {
    every bar in own { bar.rule < rules.size }
  }

  var threats = List.filled(tree.size(), List<Bar>())
  for index, rule in rules {
    is_named = tree.marking(groups.members(rule.group))
    for at, forebear in forebears(is_named, tree) {
      if not tree.members[at].person.survived { continue }
      if is_named[at] {
        threats[at].push(Bar { rule: index })
      } else if rule.descendants_too and forebear is not none {
        threats[at].push(Bar { rule: index, forebear })
      }
    }
  }

  threats
}

fn eligible_under(applies: [Bool], threats: [List<Bar>], tree: Tree) -> List<Bool> {
  List.filled_by(tree.size(), at => {
    tree.members[at].person.survived and not threats[at].any(bar => applies[bar.rule])
  })
}

// Judges each rule, given the fewest and the most people who could end up eligible.
fn outlook_between(
  fewest: [Bool],
  most: [Bool],
  rules: [Exclusion],
  tree: Tree,
  groups: Groups,
) -> Outlook {
  claim result.must_apply.size == rules.size
  claim every index, rule in rules {
    result.must_apply[index]
      == (is_met(rule, fewest, tree, groups) and is_met(rule, most, tree, groups))
  }

  must_apply = rules.map(rule => rule.when.all(condition => {
    condition.allows(groups.count(condition, tree, fewest))
      and condition.allows(groups.count(condition, tree, most))
  }))

  may_apply = rules.map(rule => rule.when.all(condition => {
    condition.allows_some(
      groups.count(condition, tree, fewest),
      groups.count(condition, tree, most),
    )
  }))

  Outlook { must_apply, may_apply }
}

fn deadlock(outlook: Outlook, threats: [List<Bar>], rules: [Exclusion], tree: Tree) -> Referral {
  var people = List<Size>(), ids = List<Text>()
  for at, own in threats {
    if own.any(bar => outlook.must_apply[bar.rule]) { continue }
    unsettled = own.filter(bar => outlook.may_apply[bar.rule])
    if not unsettled.is_empty() { people.push(at) }
    for bar in unsettled { ids.push_unique(rules[bar.rule].id) }
  }

  ids.sort()
  Referral {
    kind: :rules_conflict,
    message: "The table doesn't settle whether to exclude {tree.labels(people)}, since the "
      + "conditions of {listed(ids)} depend on that very answer.",
    rules: ids,
    people: tree.ids(people),
  }
}
