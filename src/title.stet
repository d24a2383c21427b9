// Carries the plot from the first death through the later ones, and keeps the chain of title.

import ./case { Case }
import ./explain { Reason, explain, why_estate_passed, why_no_estate }
import ./fraction { Fraction }
import ./outcome { work_out }
import ./plot { Plot }
import ./referral { Referral }
import ./rules { Table }
import ./since { Event, tree_after }

// Someone who received this fraction of the whole plot from an estate.
pub data Heir { id: Text, name: Text, fraction: Fraction }

// The dead person, the fraction of the whole plot that they held, and their heirs in order of id.
pub data Estate { id: Text, name: Text, held: Fraction, heirs: List<Heir> }

// Who holds the plot, and why. `reasons` has an item for each person in the tree.
pub data Title { plot: Plot, reasons: List<List<Reason>>, estates: List<Estate> }

// `first` is the first estate, and `since` has been checked against its tree.
pub fn title_today(table: Table, first: Case, since: [Event]) -> Title fails Referral {
  proved require first.is_under(table)

  outcome = work_out(table, first)
  var title = Title { plot: outcome.plot, reasons: explain(table, first, outcome), estates: [] }
  if since.is_empty() { return title }

  title.estates.push(estate_of(first, outcome.plot))
  for index, event in since {
    id = event.died else continue
    at = first.tree.place_of(id) else panic("the list was checked")
    if title.plot.held[at].is_zero() {
      title.reasons[at].push(why_no_estate(at, first))
      continue
    }

    tree = tree_after(index + 1, since, at, first.tree)
    title.pass_on(table, Case.new(table, tree, title.plot.share_of(at)))
  }

  title
}

// Divides all that the case's deceased holds.
fn Title.pass_on(edit self, table: Table, case: Case) {
  proved require case.is_under(table)

  outcome = work_out(table, case)
  @plot.pass_on(case.tree.deceased, outcome.plot)
  @estates.push(estate_of(case, outcome.plot))

  // The first estate has already told everyone where they stand, so two kinds aren't repeated.
  for at, own in explain(table, case, outcome) {
    @reasons[at] += own.filter(reason => reason.kind is not :no_rule | :did_not_survive)
  }

  @reasons[case.tree.deceased].push(why_estate_passed(outcome.plot.holders(), case))
}

// `shares` is how the estate was divided.
fn estate_of(case: Case, shares: Plot) -> Estate {
  var heirs = shares.holders().map(at => {
    person = case.tree.members[at].person
    Heir { id: person.id, name: person.name, fraction: case.in_plot(shares.share_of(at)) }
  })

  heirs.sort_by(heir => heir.id[..])
  deceased = case.tree.members[case.tree.deceased].person
  Estate { id: deceased.id, name: deceased.name, held: case.in_plot(Fraction.one()), heirs }
}
