// Compares the library with a slow model of README.md's words, which calls none of its logic. The
// model recurses over ids, tries every way that the exclusions could turn out, and has its own
// fractions.

import random

import ../landshare { Division, Share, divide }
import ../src/family { Family, Person }
import ../src/referral { Referral }
import ../src/rules { Condition, Exclusion, Remainder, Step, Table }
import ./generators { random_family, random_table }

data Ratio { top: Int = 0, bottom: Int = 1 }

fn ratio(top: Int, bottom: Int) -> Ratio {
  Ratio { top: top / top.gcd(bottom), bottom: bottom / top.gcd(bottom) }
}

fn Ratio.plus(self, other: Ratio) -> Ratio {
  ratio(@top * other.bottom + other.top * @bottom, @bottom * other.bottom)
}

data Model { table: Table, family: Family }

fn Model.person(self, id: Str) -> Person {
  @family.people.first_where(person => person.id == id) else panic("the ids are made up to match")
}

// Whether one step leads from `start` to `end`.
fn Model.leads(self, step: Step, start: Person, end: Person) -> Bool {
  if end.id == @family.deceased { return false }
  match step {
    :spouse => start.spouses.has(end.id) or end.spouses.has(start.id)
    :child => end.parents.has(start.id)
    :parent => start.parents.has(end.id)
    :sibling => start.id != end.id and start.parents.any(id => end.parents.has(id))
    :descendant => end.parents.any(id => id == start.id or @leads(step, start, @person(id)))
    :ancestor => start.parents.any(id => {
      id == end.id or (id != @family.deceased and @leads(step, @person(id), end))
    })
    :anyone => true
  }
}

fn Model.group(self, name: Str) -> List<Person> {
  group = @table.groups[name]
  var found: List<Person> = [@person(@family.deceased)]
  for step in group.path {
    found = @family.people.filter(end => found.any(start => @leads(step, start, end)))
  }

  found.filter(person => {
    group.having.all(fact => person.facts.has(fact))
      and group.lacking.all(fact => not person.facts.has(fact))
  })
}

fn Model.covers(self, rule: Exclusion, person: Person) -> Bool {
  person.survived and @group(rule.group).any(named => {
    named.id == person.id or (rule.descendants_too and @leads(:descendant, named, person))
  })
}

fn Model.meets(self, when: [Condition], eligible: [Text]) -> Bool {
  when.all(condition => {
    count = @group(condition.group).count(person => {
      eligible.has(person.id) or (condition.counts_excluded and person.survived)
    })

    condition.at_least <= count <= (condition.at_most else count)
  })
}

// Returns each list of eligible people under which just the rules that exclude the others apply.
fn Model.consistent_outcomes(self) -> List<List<Text>> {
  var found = List<List<Text>>()
  rules = @table.exclusions
  for bits in 0..(1 << rules.size) {
    applied = List
      .filled_by(rules.size, at => at)
      .filter(at => ((bits >> at) & 1) == 1)
      .map(at => rules[at])
    eligible = @family.people
      .filter(person => person.survived and not applied.any(rule => @covers(rule, person)))
      .map(person => person.id)
    if rules.filter(rule => @meets(rule.when, eligible)) == applied { found.push(eligible) }
  }

  found
}

fn Model.children(self, parent: Person) -> List<Person> {
  @family.people.filter(person => @leads(:child, parent, person))
}

fn Model.has_heir(self, head: Person, rule: Remainder, eligible: [Text]) -> Bool {
  eligible.has(head.id)
    or (rule.passes_down and @children(head).any(child => @has_heir(child, rule, eligible)))
}

fn Model.hand_down(
  self,
  land: Ratio,
  heads: [Person],
  rule: Remainder,
  eligible: [Text],
  edit shares: Map<Text, Ratio>,
) {
  branches = heads.filter(head => @has_heir(head, rule, eligible))
  part = ratio(land.top, land.bottom * branches.size)
  for head in branches {
    if eligible.has(head.id) {
      shares[head.id] = part.plus(shares.get(head.id) else Ratio {})
    } else {
      @hand_down(part, @children(head), rule, eligible, edit shares)
    }
  }
}

fn Model.open_remainders(self, eligible: [Text]) -> List<Remainder> {
  @table.remainders.filter(rule => {
    @meets(rule.when, eligible) and @group(rule.group).any(head => @has_heir(head, rule, eligible))
  })
}

fn Model.fixed_rules_for(self, id: Str, eligible: [Text]) -> List<Text> {
  if not eligible.has(id) { return [] }
  @table.fixed_shares
    .filter(rule => @meets(rule.when, eligible) and @group(rule.group).has(@person(id)))
    .map(rule => rule.id)
}

fn Model.divide(self, eligible: [Text]) -> Text {
  var shares = Map<Text, Ratio>(), sum = Ratio {}
  for rule in @table.fixed_shares.filter(rule => @meets(rule.when, eligible)) {
    takers = @group(rule.group).filter(person => eligible.has(person.id))
    top = "{rule.share.numerator}".to_int() else panic("it's small")
    bottom = "{rule.share.denominator}".to_int() else panic("it's small")
    for taker in takers {
      if shares.has(taker.id) { return "rules_conflict" }
      shares[taker.id] = ratio(top, if rule.each { bottom } else { bottom * takers.size })
      sum = sum.plus(shares[taker.id])
    }
  }

  if sum.top >= sum.bottom {
    return written(
      shares.map((id, share) => (id, ratio(share.top * sum.bottom, share.bottom * sum.top)))
    )
  }

  open = @open_remainders(eligible)
  if open.is_empty() { return "no_heir" }
  [rule] =
    open.filter(one => open.all(other => one.rank <= other.rank)) else return "rules_conflict"
  @hand_down(
    ratio(sum.bottom - sum.top, sum.bottom),
    @group(rule.group),
    rule,
    eligible,
    edit shares,
  )
  written(shares.map((id, share) => (id, share)))
}

fn written(shares: [(Text, Ratio)]) -> Text {
  shares.map(((id, share)) => "{id}={share.top}/{share.bottom}").sorted().join(" ")
}

// Returns whether the conditions are met, or none if that turns on who in doubt is eligible.
fn Model.verdict(self, when: [Condition], eligible: [Text], in_doubt: [Text]) -> Bool? {
  // Adding those in doubt one at a time goes through every count that a condition could see.
  tries = List.filled_by(in_doubt.size + 1, count => eligible + in_doubt[..count])
  if tries.all(people => @meets(when, people)) { return true }
  if when.any(condition => not tries.any(people => @meets([condition], people))) { return false }
  none
}

// Settles all the people that it can, and returns the others, with the rules that they wait on.
fn Model.doubts(self) -> (List<Text>, List<Text>) {
  var eligible = List<Text>()
  var in_doubt = @family.people.filter(person => person.survived).map(person => person.id)
  loop {
    var awaited = Set<Text>()
    before = copy in_doubt
    for id in before {
      threats = @table.exclusions.filter(rule => {
        @covers(rule, @person(id)) and @verdict(rule.when, eligible, in_doubt) != false
      })

      is_excluded = threats.any(rule => @verdict(rule.when, eligible, in_doubt) == true)
      if threats.is_empty() { eligible.push(id) }
      if threats.is_empty() or is_excluded { in_doubt.retain(other => other != id) }
      awaited.extend(threats.map(rule => rule.id))
    }

    if in_doubt == before { return (in_doubt.sorted(), awaited.keys().sorted()) }
  }
}

// Each of the rules that are blamed has to count someone whom one of them could exclude.
fn Model.expect_deadlock(self, referral: Referral) {
  expect (referral.people.sorted(), referral.rules) == @doubts()

  blamed = @table.exclusions.filter(rule => referral.rules.has(rule.id))
  for rule in blamed {
    expect rule.when.any(condition => {
      not condition.counts_excluded
        and @group(condition.group).any(person => blamed.any(other => @covers(other, person)))
    })
  }
}

// Checks the rules and people that a referral names, once the exclusions are settled.
fn Model.expect_blame(self, referral: Referral, eligible: [Text]) {
  open = @open_remainders(eligible)
  with_two = eligible.filter(id => @fixed_rules_for(id, eligible).size > 1)
  blamed: List<Text> = if not with_two.is_empty() {
    expect referral.people.size == 1 and with_two.has(referral.people[0])
    @fixed_rules_for(referral.people[0], eligible)
  } else if open.is_empty() {
    @table.remainders.map(rule => rule.id)
  } else {
    open.filter(one => open.all(other => one.rank <= other.rank)).map(rule => rule.id)
  }

  expect referral.rules == blamed.sorted()
  expect referral.rules.all(id => referral.message.contains(id))
}

// Checks that what each reason says is so, and that it names the right rule.
fn Model.expect_reasons(self, share: Share, division: Division, eligible: [Text]) {
  person = @person(share.id)
  open = @open_remainders(eligible).sorted_by(rule => rule.rank).map(rule => rule.id)
  takers = division.shares.filter(other => other.reasons.any(reason => reason.kind is :remainder))
  for reason in share.reasons {
    id = reason.rule else ""

    // A reduction follows the reason that names the rule and the person.
    if reason.kind is not :reduced {
      expect reason.text.contains(id) and reason.text.contains(share.name)
    }

    expect match reason.kind {
      :did_not_survive => not person.survived
      :not_yet_born | :died_since => false
      :excluded => person.survived and not eligible.has(share.id)
      :fixed_share => @fixed_rules_for(share.id, eligible).has(id)
      :reduced => @fixed_rules_for(share.id, eligible).has(id) and takers.is_empty()
      :remainder => open[0] == id and eligible.has(share.id)
      :passed_down => open[0] == id and not eligible.has(share.id)
      :condition_unmet => not @meets(@conditions_of(id), eligible)
      :nothing_left => open.has(id) and takers.is_empty()
      :outranked => open[1..].has(id) and reason.text.contains("rule {open[0]} ranks before")
      :nearer_heir => open[0] == id and takers.any(heir => {
        @leads(:descendant, @person(heir.id), person)
          and reason.text.contains("{heir.name} is nearer")
      })
      :no_rule => share.reasons.size == 1
    }

    expect (share.standing is :no_share)
      == (reason.kind is :condition_unmet | :nothing_left | :outranked | :nearer_heir | :no_rule)
  }
}

fn Model.conditions_of(self, id: Str) -> List<Condition> {
  @table.fixed_shares.filter(rule => rule.id == id).flat_map(rule => rule.when)
    + @table.remainders.filter(rule => rule.id == id).flat_map(rule => rule.when)
}

fn Model.expect_division(self, division: Division) {
  outcomes = @consistent_outcomes()
  expect outcomes.size == 1
  heirs = division.shares.filter(share => share.standing is :inherits)
  expect heirs
      .map(share => "{share.id}={share.fraction.numerator}/{share.fraction.denominator}")
      .sorted()
      .join(" ")
    == @divide(outcomes[0])

  for share in division.shares {
    bars = @table.exclusions.filter(
      rule => @covers(rule, @person(share.id)) and @meets(rule.when, outcomes[0])
    )
    told =
      share.reasons.filter(reason => reason.kind is :excluded).filter_map(reason => reason.rule)
    expect told == bars.map(rule => rule.id)
    expect (share.standing is :excluded) == not bars.is_empty()
    @expect_reasons(share, division, outcomes[0])

    // Nobody whom a rule names is told that there's no rule for them.
    if share.reasons[0].kind is :no_rule {
      named =
        @table.fixed_shares.map(rule => rule.group) + @table.remainders.map(rule => rule.group)
      expect not named.any(name => @group(name).has(@person(share.id)))
    }
  }
}

// What one estate comes to. `shares` is a referral's kind, or a list such as "p1=1/4 p2=3/4".
pub data Ruling { shares: Text, exclusions: List<(Text, Text)> = [] }

pub fn ruling_on(table: Table, family: Family) -> Ruling {
  model = Model { table, family }
  if not model.doubts().0.is_empty() { return Ruling { shares: "rules_conflict" } }

  [eligible] = model.consistent_outcomes() else panic("with nobody in doubt, one outcome fits")
  exclusions = family.people.flat_map(person => {
    table.exclusions
      .filter(rule => model.covers(rule, person) and model.meets(rule.when, eligible))
      .map(rule => (person.id, "{rule.id}"))
  })

  Ruling { shares: model.divide(eligible), exclusions }
}

// Returns the kinds of outcome that the case had.
fn compare(seed: Int) -> List<Text> {
  var rng = random.new(seed)
  model = Model { table: random_table(edit rng), family: random_family(edit rng) }
  division = divide(model.table, model.family) catch referral {
    if referral.rules.any(id => id.starts_with("E")) {
      model.expect_deadlock(referral)
      return ["deadlock"]
    }

    outcomes = model.consistent_outcomes()
    expect outcomes.size == 1 and model.divide(outcomes[0]) == referral.kind.name
    model.expect_blame(referral, outcomes[0])
    return [referral.kind.name]
  }

  model.expect_division(division)
  division.shares.flat_map(share => share.reasons.map(reason => "{reason.kind.name}"))
}

test "the library agrees with the model" (seed: Int) { _ = compare(seed) }

test "it agrees on fixed cases, which reach every kind of reason and referral" {
  set_time_limit(120s)
  var seen = Set<Text>()
  for seed in 0..3_000 { seen.extend(compare(seed)) }

  expect seen.keys().sorted().join(" ")
    == "condition_unmet deadlock did_not_survive excluded "
      + "fixed_share nearer_heir no_heir no_rule nothing_left outranked passed_down reduced remainder "
      + "rules_conflict"
}
