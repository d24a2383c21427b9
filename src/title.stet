// Carries the plot from the first death through the later ones, and keeps the chain of title.

import ./case { Case }
import ./explain { Reason, explain, name_exclusions, why_estate_passed, why_no_estate }
import ./family { Event }
import ./fixed { overlap }
import ./fraction { Fraction }
import ./outcome { Outcome, follows_table, has_grounds, work_out }
import ./phrases { Phrases }
import ./plot { Plot }
import ./referral { Referral }
import ./rules { Table }
import ./since { is_alive_after, is_tree_after, tree_after }
import ./tree { Tree }

// Someone who received this fraction of the whole plot from an estate.
pub data Heir { id: Text, name: Text, fraction: Fraction }

// The dead person, the fraction of the whole plot that they held, and their heirs in order of id.
pub data Estate { id: Text, name: Text, held: Fraction, heirs: List<Heir> }

// Who holds the plot, and why. `reasons` has an item for each person in the tree.
pub data Title { plot: Plot, reasons: List<List<Reason>>, estates: List<Estate> }

// `first` is the first estate, and `since` has been checked against its tree.
pub fn title_today(table: Table, first: Case, since: [Event]) -> Title fails Referral {
  proved require is_case_after(first, 0, since, table, first.tree)
  claim if succeeds { result.stands_after(since.size, since, table, first) }
  claim if succeeds {
    is_held_by_the_living(result.plot, since.size, since, first.tree)
  }

  claim if succeeds { result.explains_everyone(first) }
  claim if succeeds {
    every estate in result.estates { estate.has_lawful_heirs(since, table, first.tree) }
  }

  claim if fails referral {
    if since.is_empty() { has_grounds(referral.kind, table, first) }
  }

  claim if overlap(table.fixed_shares, first) { fails Referral { kind: :rules_conflict, .. } }

  outcome = work_out(table, first)
  var title = Title { plot: outcome.plot, reasons: explain(table, first, outcome), estates: [] }
  if since.is_empty() { return title }

  title.estates.push(estate_of(first, outcome.plot))
  for index in 0..since.size {
    invariant title.stands_after(index, since, table, first)
    invariant is_held_by_the_living(title.plot, index, since, first.tree)
    invariant title.explains_everyone(first)
    invariant every estate in title.estates { estate.has_lawful_heirs(since, table, first.tree) }

    title.apply(index, since, table, first)
  }

  title
}

// Carries the title past one birth or death.
fn Title.apply(edit self, index: Size, since: [Event], table: Table, first: Case) {
  proved require index < since.size and @reasons.size == first.tree.members.size
  proved require is_held_by_the_living(@plot, index, since, first.tree)
  claim if succeeds { @follows(old self, index, since, table, first.tree) }
  claim if succeeds { is_held_by_the_living(@plot, index + 1, since, first.tree) }
  claim if succeeds {
    every estate in @estates {
      (old @estates).has(estate) or estate.has_lawful_heirs(since, table, first.tree)
    }
  }

  id = since[index].died else return
  at = first.tree.place_of(id) else panic("the list was checked")
  if @plot.held[at].is_zero() {
    @reasons[at].push(why_no_estate(at, first))
    return
  }

  phrases = Phrases.for_estate_of(first.tree.members[at])
  case = Case.new(table, tree_after(index + 1, since, at, first.tree), @plot.share_of(at), phrases)
  prove is_case_after(case, index + 1, since, table, first.tree)
  @pass_on(table, case)
}

// Divides all that the case's deceased holds.
fn Title.pass_on(edit self, table: Table, case: Case) {
  proved require case.is_under(table)
  proved require @plot.held.size == case.tree.members.size and @reasons.size == @plot.held.size
  claim if succeeds {
    @divides(old self, table, case) and @keeps_reasons_of(old self)
  }

  claim if succeeds {
    @plot.held.size == case.tree.members.size and every at, parts in old @plot.held {
      @plot.held[at].value() == 0
        or case.may_inherit(at)
        or (parts.value() > 0 and at != case.tree.deceased)
    }
  }

  claim if succeeds {
    every estate in @estates {
      (old @estates).has(estate) or estate.goes_to_the_eligible(case)
    }
  }

  claim if fails referral { has_grounds(referral.kind, table, case) }

  outcome = work_out(table, case)
  @plot.pass_on(case.tree.deceased, outcome.plot)
  @estates.push(estate_of(case, outcome.plot))

  for at, own in later_reasons(table, case, outcome) { @reasons[at] += own }
}

fn later_reasons(table: Table, case: Case, outcome: Outcome) -> List<List<Reason>> {
  proved require case.is_under(table)
  claim result.size == case.tree.members.size
  claim every at, own in result { name_exclusions(own, at, table, case) }

  // The first estate has already told everyone where they stand, so two kinds aren't repeated.
  var reasons = explain(table, case, outcome).map(own => {
    own.filter(reason => reason.kind is not :no_rule | :did_not_survive)
  })

  reasons[case.tree.deceased].push(why_estate_passed(outcome.plot.holders(), case))
  reasons
}

// `shares` is how the estate was divided.
fn estate_of(case: Case, shares: Plot) -> Estate {
  proved require shares.held.size == case.tree.members.size
  claim result.records(shares, case)

  holders = shares.holders()
  var heirs = List<Heir>()
  for done, at in holders {
    invariant heirs.size == done
      and every i, heir in heirs { heir.records(holders[i], shares, case) }

    heirs.push(heir_of(at, case, shares))
  }

  heirs.sort_by(heir => heir.id[..])
  deceased = case.tree.members[case.tree.deceased].person
  Estate { id: deceased.id, name: deceased.name, held: case.held, heirs }
}

fn heir_of(at: Size, case: Case, shares: Plot) -> Heir {
  proved require at < shares.held.size and at < case.tree.members.size
  claim result.records(at, shares, case)

  person = case.tree.members[at].person
  Heir { id: person.id, name: person.name, fraction: case.in_plot(shares.share_of(at)) }
}

// Whether this is the case of `family` at the first death, if `done` is 0, or else at the death
// that's the last of the first `done` events.
pub spec fn is_case_after(
  case: Case,
  done: Int,
  since: [Event],
  table: Table,
  family: Tree,
) -> Bool {
  case.is_under(table)
    and case.tree.has_people_of(family)
    and is_tree_after(done, since, case.tree)
    and if done == 0 {
      case.tree.deceased == family.deceased and case.held.equals(1, 1)
    } else {
      since.get(done - 1) is some(event) and event.died == case.tree.deceased_id()
    }
}

pub spec fn is_held_by_the_living(plot: Plot, done: Int, since: [Event], family: Tree) -> Bool {
  plot.held.size == family.members.size and every at, member in family.members {
    plot.held[at].value() == 0 or is_alive_after(done, since, member.person)
  }
}

// Every heir was alive at that death, and no rule excludes them from that estate.
pub spec fn Estate.has_lawful_heirs(self, since: [Event], table: Table, family: Tree) -> Bool {
  any done in 0..=since.size {
    any case: Case {
      is_case_after(case, done, since, table, family) and @goes_to_the_eligible(case)
    }
  }
}

spec fn Estate.goes_to_the_eligible(self, case: Case) -> Bool {
  @id == case.tree.deceased_id() and every heir in @heirs {
    any at, member in case.tree.members { heir.id == member.person.id and case.may_inherit(at) }
  }
}

pub spec fn Title.explains_everyone(self, first: Case) -> Bool {
  @reasons.size == first.tree.members.size and every at, own in @reasons {
    not own.is_empty()
      and if first.tree.survived(at) and not first.is_eligible[at] { own[0].kind is :excluded }
  }
}

// Whether this is the title once the first estate is divided, and `done` events have followed.
pub spec fn Title.stands_after(self, done: Int, since: [Event], table: Table, first: Case) -> Bool {
  decreases done

  if done <= 0 {
    return follows_table(@plot, table, first)
      and (every at, own in @reasons { name_exclusions(own, at, table, first) })
      and (since.is_empty() or (@estates.size == 1 and @estates[0].records(@plot, first)))
  }

  any before: Title {
    before.stands_after(done - 1, since, table, first)
      and @follows(before, done - 1, since, table, first.tree)
  }
}

// If someone who holds land dies, all of it is divided as an estate. Otherwise no land moves.
spec fn Title.follows(
  self,
  before: Title,
  index: Int,
  since: [Event],
  table: Table,
  family: Tree,
) -> Bool {
  event = since.get(index) else return false
  holder_dies = any at, member in family.members {
    event.died == member.person.id and before.plot.held.get(at) is some(parts) and parts.value() > 0
  }

  if not @keeps_reasons_of(before) { return false }
  if not holder_dies { return @plot == before.plot and @estates == before.estates }
  any case: Case {
    is_case_after(case, index + 1, since, table, family)
      and holds_share_of(case, before.plot)
      and @divides(before, table, case)
  }
}

spec fn holds_share_of(case: Case, plot: Plot) -> Bool {
  plot.held.get(case.tree.deceased) is some(parts)
    and case.held.equals(parts.value(), plot.whole.value())
}

spec fn Title.keeps_reasons_of(self, before: Title) -> Bool {
  @reasons.size == before.reasons.size and every at, own in before.reasons {
    own.size <= @reasons[at].size and @reasons[at][..own.size] == own
  }
}

// The estate is divided as the table says, it's added to the chain, and the excluded are told why.
spec fn Title.divides(self, before: Title, table: Table, case: Case) -> Bool {
  estate = @estates.last() else return false
  @estates == before.estates + [estate]
    and @keeps_reasons_of(before)
    and (every at, own in before.reasons {
      name_exclusions(@reasons[at][own.size..], at, table, case)
    })
    and any shares: Plot {
      follows_table(shares, table, case)
        and @plot.is_passed_on(before.plot, case.tree.deceased, shares)
        and estate.records(shares, case)
    }
}

// The heirs are just those who have any of `shares`, each once.
spec fn Estate.records(self, shares: Plot, case: Case) -> Bool {
  @id == case.tree.deceased_id()
    and @held.equals(case.held.numerator.value(), case.held.denominator.value())
    and @heirs.all_distinct(heir => heir.id)
    and (every heir in @heirs {
      any at, parts in shares.held { parts.value() > 0 and heir.records(at, shares, case) }
    })
    and every at, parts in shares.held {
      parts.value() == 0 or any heir in @heirs { heir.records(at, shares, case) }
    }
}

// The heir's fraction is their share of the estate, times the estate's share of the plot.
spec fn Heir.records(self, at: Int, shares: Plot, case: Case) -> Bool {
  parts = shares.held.get(at) else return false
  case.tree.members.get(at)?.person.id == @id
    and @fraction.equals(
      parts.value() * case.held.numerator.value(),
      shares.whole.value() * case.held.denominator.value(),
    )
}
