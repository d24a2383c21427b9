// Divides an inherited plot among a family, in exact fractions, under a table of rules.

import big { Nat }
import json { Json }

import ./src/area { Area, Holding, are_branches_near, are_fair, is_near, square_metres }
import ./src/branches { branch_of, branch_of_each }
import ./src/case { Case }
import ./src/explain { Reason, name_exclusions }
import ./src/family { Event, Family, Person }
import ./src/fixed { gives, overlap }
import ./src/fraction { Fraction }
import ./src/groups { anyone_is_found }
import ./src/input { checked_tree, read_family, read_table }
import ./src/outcome { fixed_share_is_never_lost, follows_table, has_grounds }
import ./src/phrases { Phrases }
import ./src/plot { Plot, total }
import ./src/referral { Referral }
import ./src/rules { Exclusion, FixedShare, Table }
import ./src/since {
  dead_after, has_died_after, has_facts_in_place, is_alive_after, is_tree_after, tree_after,
}
import ./src/title { Estate, Title, is_case_after, title_today }
import ./src/tree { Life, Member, Tree }

pub type Standing = inherits | excluded | did_not_survive | no_share | died_since

pub data Share {
  id: Text,
  name: Text,
  standing: Standing,
  fraction: Fraction,
  // The same amount, as a number of the division's `whole`.
  parts: Nat,
  // The same again in whole square metres, if the plot's area was given. Only this is rounded.
  area: Int? = none,
  reasons: List<Reason>,
}

// There's a share for everyone but the deceased, in order of id. `whole` is the least denominator
// that they all have in common. If the family has later births or deaths, the shares are today's,
// and `estates` has each estate that was divided, in order.
pub data Division {
  whole: Nat,
  area: Area? = none,
  shares: List<Share>,
  estates: List<Estate>? = none,
}

type Answer = division(Division) | referral(Referral)

Answer is Json

// Takes a table and a family as JSON, and returns `{"division": …}` or `{"referral": …}`.
export fn divide_json(table_json: [u8], family_json: [u8]) -> Text {
  json.encode(answer(read_table(table_json), read_family(family_json)) catch referral {
    Answer.referral(referral)
  })
}

fn answer(table: Table, family: Family) -> Answer {
  Answer.division(divide(table, family) catch referral { return :referral(referral) })
}

pub fn divide(table: Table, family: Family) -> Division fails Referral {
  claim if succeeds { result.adds_up() and result.lists_once(family) }
  claim if succeeds {
    every share in result.shares { share.has_land_only_as_heir() and share.is_explained() }
  }

  claim if succeeds { result.is_held_by_the_living(family) }
  claim if succeeds { result.area == family.area }
  claim if succeeds {
    every share in result.shares { share.has_metres_only_as_heir() }
  }

  // Nothing is divided if a fact was entered where it could never count.
  claim if succeeds {
    every person in family.people { has_facts_in_place(person, family.deceased, family.since) }
  }

  // These speak of the first case, which the claim on `case_of` ties to the table and the family.
  claim if succeeds {
    result.follows_each_death(family.since, table, case_of(table, family))
  }

  claim if succeeds {
    result.has_lawful_heirs(family.since, table, case_of(table, family))
  }

  claim if succeeds { result.has_square_metres(case_of(table, family).tree) }

  spec is_one_estate = family.since.is_empty()
  claim if succeeds and is_one_estate { result.follows_exclusions(table, case_of(table, family)) }
  claim if succeeds and is_one_estate { result.has_due_amounts(table, case_of(table, family)) }
  claim if case_of(table, family) returns case {
    if overlap(table.fixed_shares, case) { fails Referral { kind: :rules_conflict, .. } }
  }

  // A case that can be divided is never sent back.
  claim if case_of(table, family) returns case {
    if fails referral {
      if is_one_estate { has_grounds(referral.kind, table, case) }
    }
  }

  first = case_of(table, family)
  var division = divide_case(table, first, family.since)
  if family.area is some(area) { division.measure(area, first.tree) }
  division
}

// The area comes in only here, once all else is decided. `tree` is the family at the first death.
fn Division.measure(edit self, area: Area, tree: Tree) {
  proved require @adds_up()
  claim @area == area and @has_square_metres(tree) and @differs_only_in_area(old self)

  branches = branch_of_each(tree)
  holdings = @shares.map(share => {
    at = tree.place_of(share.id) else panic("each share is a member's")
    Holding { name: share.name, parts: share.parts, branch: branches[at] }
  })

  metres = square_metres(holdings, @whole, area)
  for at, edit share in @shares { share.area = metres[at] }

  @area = area
}

fn case_of(table: Table, family: Family) -> Case {
  claim if succeeds { result.tree.is_of(family.deceased, family.people) }
  claim if succeeds { is_case_after(result, 0, family.since, table, result.tree) }
  claim if succeeds {
    every person in family.people { has_facts_in_place(person, family.deceased, family.since) }
  }

  // Nothing past this line can see the order in which the people were entered.
  people = by_id(family.people)
  tree = checked_tree(table, family.deceased, people, family.since)
  proof permutation_has_same_items(people, family.people)

  phrases = if family.since.is_empty() {
    Phrases.for_the_plot()
  } else {
    Phrases.for_estate_of(tree.members[tree.deceased])
  }

  Case.new(table, tree_after(0, family.since, tree.deceased, tree), Fraction.one(), phrases)
}

fn by_id(people: [Person]) -> List<Person> { people.sorted_by(person => person.id) }

fn divide_case(table: Table, case: Case, since: [Event]) -> Division {
  proved require is_case_after(case, 0, since, table, case.tree)
  claim if succeeds { result.adds_up() }
  claim if succeeds { result.lists_members(case.tree) }
  claim if succeeds { result.area is none and result.has_square_metres(case.tree) }
  claim if succeeds {
    every share in result.shares { share.has_land_only_as_heir() and share.is_explained() }
  }

  claim if succeeds {
    every share in result.shares {
      every member in case.tree.members {
        if share.id == member.person.id { share.is_current(member.person, since) }
      }
    }
  }

  claim if succeeds { result.follows_each_death(since, table, case) }
  claim if succeeds { result.has_lawful_heirs(since, table, case) }
  claim if succeeds and since.is_empty() { result.follows_exclusions(table, case) }
  claim if succeeds and since.is_empty() { result.has_due_amounts(table, case) }
  claim if fails referral {
    if since.is_empty() { has_grounds(referral.kind, table, case) }
  }

  claim if overlap(table.fixed_shares, case) { fails Referral { kind: :rules_conflict, .. } }

  title = title_today(table, case, since)
  dead = dead_after(since.size, since)

  shares = List.filled_by(case.tree.size(), at => share_of(at, case, title, dead))
  proof parts_are_the_plot(shares, title.plot.held)
  prove shares[case.tree.deceased].parts.value() == 0
  prove every at, member in case.tree.members { shares[at].is_for(member.person) }

  // Only the living hold land, so no standing of the dead hides a share.
  prove every share in shares { share.has_land_only_as_heir() and share.is_explained() }

  // With nothing since, the excluded are just the survivors who aren't eligible.
  prove every at, share in shares {
    if since.is_empty() { share.has_standing_of(at, table, case) }
  } by {
    ineligible_survivor_is_excluded(at, table, case)
  }

  spec today = title
  spec plot = title.plot
  division = Division {
    whole: title.plot.whole,
    shares: of_relatives(shares, case.tree.deceased),
    estates: if since.is_empty() { none } else { title.estates },
  }

  prove division.reports(plot, case.tree)
  prove division.shows(today, since, case.tree)
  division
}

// Leaves out the deceased, and puts the others in order of id.
fn of_relatives(take shares: List<Share>, deceased: Size) -> List<Share> {
  proved require deceased < shares.size and shares.all_distinct(share => share.id)
  spec all = old shares
  claim parts_in(result) == parts_in(all) - all[deceased].parts.value()
  claim is_in_order(result)
  claim every share in result { all.has(share) and share.id != all[deceased].id }
  claim every at, share in all { at == deceased or result.has(share) }

  _ = shares.remove(deceased)
  shares.sort_by(share => share.id[..])
  shares
}

// `dead` has the ids of those who have died since the first death.
fn share_of(at: Size, first: Case, title: Title, dead: Set<Text>) -> Share {
  Member { person, life, .. } = first.tree.members[at]
  has_land = not title.plot.held[at].is_zero()
  Share {
    id: person.id,
    name: person.name,
    standing: standing_of(life, first.is_eligible[at], dead.has(person.id), has_land),
    fraction: title.plot.share_of(at),
    parts: title.plot.held[at],
    reasons: title.reasons[at],
  }
}

// The first two columns are about the first estate, and the others about today.
table standing_of(life: Life, is_eligible: Bool, has_died: Bool, has_land: Bool) -> Standing {
  :dead  | _     | _    | _    => :did_not_survive
  _      | _     | true | _    => :died_since
  _      | _     | _    | true => :inherits
  :alive | false | _    | _    => :excluded
  _      | _     | _    | _    => :no_share
}

// The shares are the whole plot, and each fraction is exactly its parts.
spec fn Division.adds_up(self) -> Bool {
  @whole.value() > 0
    and parts_in(@shares) == @whole.value()
    and every share in @shares { share.fraction.equals(share.parts.value(), @whole.value()) }
}

spec fn parts_in(shares: [Share]) -> Int { shares.sum(share => share.parts.value()) }

// If the plot has an area, the shares' square metres are just that, and are rounded fairly.
// Otherwise no share has any.
spec fn Division.has_square_metres(self, tree: Tree) -> Bool {
  area = @area else return every share in @shares { share.area is none }
  metres = @shares.map(share => share.area else 0)
  holdings = @shares.map(share => share.holding_in(tree))
  metres.sum() == area
    and (every share in @shares { tree.place_of(share.id) is not none })
    and (every share in @shares {
      share.area is some(own) and is_near(own, share.parts.value(), @whole.value(), area)
    })
    and are_branches_near(metres, holdings, @whole.value(), area)
    and are_fair(metres, holdings, @whole.value(), area)
}

spec fn Share.holding_in(self, tree: Tree) -> Holding {
  Holding { name: @name, parts: @parts, branch: branch_of(tree.place_of(@id) else 0, tree) }
}

spec fn Share.has_metres_only_as_heir(self) -> Bool {
  if @area is some(metres) { metres == 0 or (metres > 0 and @standing is :inherits) }
}

spec fn Division.differs_only_in_area(self, other: Division) -> Bool {
  @whole == other.whole
    and @estates == other.estates
    and @shares.size == other.shares.size
    and every at, share in @shares { share == Share { ..other.shares[at], area: share.area } }
}

// Everyone but the deceased is listed. The ids rise strictly, so nobody is listed twice.
spec fn Division.lists_once(self, family: Family) -> Bool {
  family.people.all_distinct(person => person.id)
    and is_in_order(@shares)
    and (every share in @shares {
      share.id != family.deceased and any person in family.people { share.is_for(person) }
    })
    and every person in family.people {
      person.id == family.deceased or any share in @shares { share.is_for(person) }
    }
}

// The same, of a family's tree.
spec fn Division.lists_members(self, tree: Tree) -> Bool {
  is_in_order(@shares)
    and (every share in @shares {
      any at, member in tree.members { at != tree.deceased and share.is_for(member.person) }
    })
    and every at, member in tree.members {
      at == tree.deceased or any share in @shares { share.is_for(member.person) }
    }
}

spec fn is_in_order(shares: [Share]) -> Bool {
  every i in 1..shares.size { shares[i - 1].id < shares[i].id }
}

spec fn Share.has_land_only_as_heir(self) -> Bool {
  (@parts.value() > 0) == (@standing is :inherits)
}

spec fn Share.is_explained(self) -> Bool {
  not @reasons.is_empty() and if @standing is :excluded { @reasons[0].kind is :excluded }
}

spec fn Share.is_for(self, person: Person) -> Bool {
  @id == person.id
    and @name == person.name
    and person.survived == (@standing is not :did_not_survive)
}

// This is in terms of the input and the answer alone.
spec fn Division.is_held_by_the_living(self, family: Family) -> Bool {
  every share in @shares {
    every person in family.people {
      if share.id == person.id { share.is_current(person, family.since) }
    }
  }
}

spec fn Share.is_current(self, person: Person, since: [Event]) -> Bool {
  (@parts.value() == 0 or is_alive_after(since.size, since, person))
    and (@standing is :died_since)
      == (person.survived and has_died_after(since.size, since, person.id))
}

// The shares, the reasons and the chain of title are what dividing each estate in turn leaves.
spec fn Division.follows_each_death(self, since: [Event], table: Table, first: Case) -> Bool {
  any title: Title {
    title.stands_after(since.size, since, table, first) and @shows(title, since, first.tree)
  }
}

spec fn Division.shows(self, title: Title, since: [Event], tree: Tree) -> Bool {
  @reports(title.plot, tree)
    and (if since.is_empty() { @estates is none } else { @estates == title.estates })
    and every share in @shares {
      every at, member in tree.members {
        if share.id == member.person.id { title.reasons.get(at) == share.reasons }
      }
    }
}

spec fn Division.has_lawful_heirs(self, since: [Event], table: Table, first: Case) -> Bool {
  every estate in (@estates else []) { estate.has_lawful_heirs(since, table, first.tree) }
}

spec fn Division.follows_exclusions(self, table: Table, case: Case) -> Bool {
  every share in @shares {
    every at, member in case.tree.members {
      if share.id == member.person.id { share.has_standing_of(at, table, case) }
    }
  }
}

// Someone is marked as excluded exactly if a rule excludes them, and is told which. Those whom
// conditions count as eligible are the ones who are reported to be.
spec fn Share.has_standing_of(self, at: Int, table: Table, case: Case) -> Bool {
  (@standing is :excluded) == (any rule in table.exclusions { case.excludes(rule, at) })
    and (@standing is :inherits | :no_share) == case.may_inherit(at)
    and name_exclusions(@reasons, at, table, case)
}

spec fn Division.has_due_amounts(self, table: Table, case: Case) -> Bool {
  any plot: Plot {
    @reports(plot, case.tree) and follows_table(plot, table, case)
  }
}

spec fn Division.reports(self, plot: Plot, tree: Tree) -> Bool {
  @whole == plot.whole and every share in @shares {
    every at, member in tree.members {
      if share.id == member.person.id { plot.held.get(at) == share.parts }
    }
  }
}

// Two different people with one id never get a division, as `lists_once` says.
pub proof fn order_of_entry_is_ignored(table: Table, one: Family, other: Family) {
  require one.deceased == other.deceased, is_permutation(one.people, other.people)
  require identical(one.since, other.since), one.area == other.area
  require every a in one.people {
    every b in one.people { a.id != b.id or a == b }
  }

  claim if answer(table, one) returns first {
    if answer(table, other) returns second { first == second }
  }

  permutation_sorted(by_id(one.people), by_id(other.people), (a, b) => a.id < b.id)
}

// With any area or none, a family gets the same referral, or the same division but for the metres.
pub proof fn area_changes_nothing_else(table: Table, one: Family, other: Family) {
  require identical(one, Family { ..other, area: one.area })
  claim if answer(table, one) returns first {
    if answer(table, other) returns second {
      match first {
        :division(own) => second is :division(others) and own.differs_only_in_area(others)
        :referral(_) => first == second
      }
    }
  }
}

// However far the fixed shares are reduced, nobody who is due one goes away with nothing.
pub proof fn fixed_heir_gets_land(table: Table, family: Family, rule: FixedShare, at: Size) {
  require table.fixed_shares.has(rule), rule.share.numerator.value() > 0, family.since.is_empty()
  claim if divide(table, family) returns division {
    if case_of(table, family) returns case {
      every share in division.shares {
        if gives(rule, at, case) and share.id == case.tree.members[at].person.id {
          share.standing is :inherits
        }
      }
    }
  }

  prove every case: Case {
    every plot: Plot {
      if follows_table(plot, table, case) and gives(rule, at, case) { plot.held[at].value() > 0 }
    }
  } by {
    fixed_share_is_never_lost(plot, rule, at, table, case)
  }
}

// If the table excludes anyone with some fact, such as "renounced", then no other rule and no place
// in the family gets such a person land. This is in terms of the input and the answer alone.
pub proof fn renouncer_gets_no_land(table: Table, family: Family, rule: Exclusion, person: Person) {
  require table.exclusions.has(rule), rule.when.is_empty(), family.people.has(person)
  require family.since.is_empty()
  require table.groups.get(rule.group) is some(group) and group.takes_anyone_with(person.facts)
  claim if divide(table, family) returns division {
    every share in division.shares {
      if share.id == person.id { share.parts.value() == 0 }
    }
  }

  prove every case: Case {
    every division: Division {
      if case.is_under(table)
          and case.tree.is_of(family.deceased, family.people)
          and is_tree_after(0, family.since, case.tree)
          and division.lists_once(family)
          and division.follows_exclusions(table, case) {
        every share in division.shares {
          if share.id == person.id { share.standing is not :inherits }
        }
      }
    }
  } by {
    if case.tree.members.find_where(member => member.person == person) is some(at) {
      anyone_is_found(at, rule.group, case.groups, table, case.tree)
    }
  }
}

proof fn ineligible_survivor_is_excluded(at: Size, table: Table, case: Case) {
  require case.is_under(table), at < case.tree.members.size
  claim (case.tree.survived(at) and not case.is_eligible[at])
    == (any rule in table.exclusions { case.excludes(rule, at) })

  // The first bar names the rule.
  if case.bars[at].first() is some(bar) { prove case.excludes(table.exclusions[bar.rule], at) }
}

proof fn parts_are_the_plot(shares: [Share], held: [Nat]) {
  require shares.size == held.size, every at, share in shares { share.parts == held[at] }
  claim parts_in(shares) == total(held)

  if held.size > 0 {
    parts_are_the_plot(shares[..held.size - 1], held[..held.size - 1])
  }
}
