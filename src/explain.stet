// Words the reasons behind each relative's share. Nothing here decides who inherits.

import ./case { Case }
import ./exclusions { Bar }
import ./fixed { Award }
import ./fraction { Fraction }
import ./groups { forebears }
import ./outcome { Outcome }
import ./remainder { Descent }
import ./rules { Condition, Exclusion, FixedShare, Remainder, Table }

pub type Kind =
  | did_not_survive
  | not_yet_born
  | excluded
  | fixed_share
  | reduced
  | remainder
  | passed_down
  | died_since
  // The rest are only for someone who is eligible, and still gets nothing.
  | condition_unmet
  | nothing_left
  | outranked
  | nearer_heir
  | no_rule

// `rule` is a rule's id. What a living person's reasons `give` adds up to their share of the plot.
// If the family has later births or deaths, `estate` is the id of the person whose estate it was.
pub data Reason {
  kind: Kind,
  text: Text,
  rule: Text? = none,
  gives: Fraction? = none,
  estate: Text? = none,
}

// The reasons name every rule that excludes the person, and say of no other rule that it does.
pub spec fn name_exclusions(reasons: [Reason], at: Int, table: Table, case: Case) -> Bool {
  (every rule in table.exclusions {
    if case.excludes(rule, at) {
      any reason in reasons { reason.blames(rule) }
    }
  })
    and every reason in reasons {
      if reason.kind is :excluded {
        any rule in table.exclusions { reason.blames(rule) and case.excludes(rule, at) }
      }
    }
}

spec fn Reason.blames(self, rule: Exclusion) -> Bool { @kind is :excluded and @rule == rule.id }

spec fn exclude_nobody(reasons: [List<Reason>]) -> Bool {
  every own in reasons {
    every reason in own { reason.kind is not :excluded }
  }
}

// Returns each person's reasons.
pub fn explain(table: Table, case: Case, outcome: Outcome) -> List<List<Reason>> {
  proved require case.is_under(table)
  claim result.size == case.tree.size()
  claim every at, own in result {
    not own.is_empty()
      and if case.tree.survived(at) and not case.is_eligible[at] { own[0].kind is :excluded }
  }

  claim every at, own in result { name_exclusions(own, at, table, case) }

  about_land = land_reasons(table, case, outcome)
  List.filled_by(case.tree.size(), at => all_reasons(at, about_land[at], table, case))
}

fn all_reasons(at: Size, about_land: [Reason], table: Table, case: Case) -> List<Reason> {
  proved require case.is_under(table), every reason in about_land { reason.kind is not :excluded }
  claim name_exclusions(result, at, table, case)
  claim not result.is_empty()
  claim if case.tree.survived(at) and not case.is_eligible[at] { result[0].kind is :excluded }

  var reasons = why_ineligible(at, table, case) + about_land
  if reasons.is_empty() { reasons.push(why_no_rule(at, case)) }
  for edit reason in reasons { reason.estate = case.phrases.estate }

  reasons
}

// Returns what the rules that give land did for each person, or why they did nothing.
fn land_reasons(table: Table, case: Case, outcome: Outcome) -> List<List<Reason>> {
  claim exclude_nobody(result)

  var reasons = List.filled(case.tree.size(), List<Reason>())

  for at, award in outcome.awards {
    if award is some(given) {
      reasons[at] += why_fixed_share(at, given, table, case, outcome)
    }
  }

  if outcome.descent is some(descent) { add_transfers(edit reasons, descent, table, case) }
  add_why_nothing(edit reasons, table, case, outcome)
  reasons
}

fn name(at: Size, case: Case) -> Str { case.tree.members[at].label }

fn why_ineligible(at: Size, table: Table, case: Case) -> List<Reason> {
  proved require case.is_under(table)
  claim name_exclusions(result, at, table, case)

  person = name(at, case)
  deceased = name(case.tree.deceased, case)
  match case.tree.members[at].life {
    :alive => case.bars[at].map(bar => why_excluded(at, bar, table, case))
    :dead => [Reason { kind: :did_not_survive, text: "{person} did not survive {deceased}." }]
    :unborn => [
      Reason { kind: :not_yet_born, text: "{person} was not yet born when {deceased} died." },
    ]
  }
}

fn why_excluded(at: Size, bar: Bar, table: Table, case: Case) -> Reason {
  claim result.blames(table.exclusions[bar.rule])

  rule = table.exclusions[bar.rule]
  line = if bar.forebear is some(forebear) {
    ", as a descendant of {name(forebear, case)},"
  } else {
    ""
  }

  text = "{name(at, case)} is excluded{case.phrases.from_land}{line} by rule {rule.id}: {rule.text}"
  Reason { kind: :excluded, text, rule: rule.id }
}

// Gives the share that the rule awards, and then any reduction of it.
fn why_fixed_share(
  at: Size,
  award: Award,
  table: Table,
  case: Case,
  outcome: Outcome,
) -> List<Reason> {
  rule = table.fixed_shares[award.rule]
  kept = outcome.after_fixed.share_of(at)
  gives = case.in_plot(kept)
  has_share = "{name(at, case)} has a fixed share of {case.phrases.part_of_land(award.share)}"
  under_rule = "{how_split(award, rule)} under rule {rule.id}: {rule.text}"

  // What's kept is a fraction of the estate, so what it comes to in the plot is said as well.
  comes_to = if gives == kept { "" } else { " ({gives.of_the_plot()})" }
  if not outcome.awarded.exceeds_one() {
    text = has_share + comes_to + under_rule
    return [Reason { kind: :fixed_share, text, rule: rule.id, gives }]
  }

  reduction = "The fixed shares add up to {outcome.awarded} times {case.phrases.land}, so all are "
    + "reduced in the same proportion, and {award.share} becomes {kept}{comes_to}."
  [
    Reason { kind: :fixed_share, text: has_share + under_rule, rule: rule.id, gives },
    Reason { kind: :reduced, text: reduction, rule: rule.id },
  ]
}

fn how_split(award: Award, rule: FixedShare) -> Text {
  if rule.each or award.takers == 1 { return "" }
  ", one of {award.takers} equal parts of {rule.share},"
}

// Tells each heir what reached them, and says where the land of those who can't inherit went.
fn add_transfers(edit reasons: List<List<Reason>>, descent: Descent, table: Table, case: Case) {
  claim if exclude_nobody(old reasons) { exclude_nobody(reasons) }

  rule = table.remainders[descent.rule]
  from = case.phrases.from_land
  for transfer in descent.transfers {
    giver = name(transfer.giver, case)
    is_first = transfer.giver == case.tree.deceased
    amount = case.in_plot(transfer.amount)
    if not is_first {
      text =
        "The portion{from} that would have gone to {giver}, {amount.of_the_plot()}, passes down to "
          + "{case.tree.labels(transfer.takers)} under rule {rule.id}."
      reasons[transfer.giver].push(Reason { kind: :passed_down, text, rule: rule.id })
    }

    branches = transfer.takers.size
    portion = amount.divided_by(branches)
    source = if is_first { "the remainder" } else { "what would have gone to {giver}" }
    split = if branches == 1 { "all" } else { "one of {branches} equal parts" }
    for taker in transfer.takers {
      if not case.is_eligible[taker] { continue }
      text = "{name(taker, case)} receives {portion.of_the_plot()}{from}, which is {split} of "
        + "{source}, under rule {rule.id}: {rule.text}"
      reasons[taker].push(Reason { kind: :remainder, text, rule: rule.id, gives: portion })
    }
  }
}

// Tells those who are eligible, but have no land, why each rule that could reach them gave nothing.
fn add_why_nothing(edit reasons: List<List<Reason>>, table: Table, case: Case, outcome: Outcome) {
  claim if exclude_nobody(old reasons) { exclude_nobody(reasons) }

  is_left_out = List.filled_by(reasons.size, at => case.is_eligible[at] and reasons[at].is_empty())

  for rule in table.fixed_shares {
    obstacle = unmet(rule.when, case) else continue
    for at in case.groups.members(rule.group) {
      if is_left_out[at] { reasons[at].push(why_nothing(at, rule.id, obstacle, case)) }
    }
  }

  for index, rule in table.remainders {
    for at, obstacle in obstacles(index, table, case, outcome.descent) {
      if is_left_out[at] and obstacle is some(found) {
        reasons[at].push(why_nothing(at, rule.id, found, case))
      }
    }
  }
}

fn why_no_rule(at: Size, case: Case) -> Reason {
  text = "No rule in the table gives {name(at, case)} a share{case.phrases.from_land}."
  Reason { kind: :no_rule, text }
}

// Tells the case's deceased what they held, and who took it.
pub fn why_estate_passed(heirs: [Size], case: Case) -> Reason {
  text = "{name(case.tree.deceased, case)} has since died, and {case.phrases.land}, "
    + "{case.held.of_the_plot()}, passed to {case.tree.labels(heirs)}."
  Reason { kind: :died_since, text, estate: case.phrases.estate }
}

pub fn why_no_estate(at: Size, case: Case) -> Reason {
  text = "{name(at, case)} has since died, holding nothing, so there was no estate to divide."
  Reason { kind: :died_since, text }
}

// What keeps a rule from giving someone land. `why` follows the word "since".
data Obstacle { kind: Kind, why: Text }

fn why_nothing(at: Size, rule_id: Str, obstacle: Obstacle, case: Case) -> Reason {
  text =
    "Rule {rule_id} gives {name(at, case)} nothing{case.phrases.from_land}, since {obstacle.why}."
  Reason { kind: obstacle.kind, text, rule: rule_id }
}

fn unmet(when: [Condition], case: Case) -> Obstacle? {
  Obstacle { kind: :condition_unmet, why: "it {case.why_unmet(try case.first_unmet(when))}" }
}

// Returns, for each person in the branches of a remainder rule, what stands in their way.
fn obstacles(index: Size, table: Table, case: Case, descent: Descent?) -> List<Obstacle?> {
  claim every own in result {
    if own is some(found) { found.kind is not :excluded }
  }

  rule = table.remainders[index]
  if unmet(rule.when, case) is some(obstacle) { return for_all_branches(obstacle, rule, case) }

  chosen = descent else {
    obstacle = Obstacle { kind: :nothing_left, why: "the fixed shares leave no remainder" }
    return for_all_branches(obstacle, rule, case)
  }

  if chosen.rule != index {
    why = "rule {table.remainders[chosen.rule].id} ranks before it, and takes the remainder"
    return for_all_branches(Obstacle { kind: :outranked, why }, rule, case)
  }

  if not rule.passes_down { return List.filled(case.tree.size(), none) }

  heirs = chosen.transfers.flat_map(transfer => transfer.takers.filter(at => case.is_eligible[at]))
  forebears(case.tree.marking(heirs), case.tree).map(forebear => forebear.map(heir => Obstacle {
    kind: :nearer_heir,
    why: "{name(heir, case)} is nearer in the same branch, and inherits",
  }))
}

fn for_all_branches(obstacle: Obstacle, rule: Remainder, case: Case) -> List<Obstacle?> {
  is_head = case.tree.marking(case.groups.members(rule.group))
  heads_above = forebears(is_head, case.tree)
  List.filled_by(case.tree.size(), at => {
    if is_head[at] or (rule.passes_down and heads_above[at] is not none) { obstacle } else { none }
  })
}
