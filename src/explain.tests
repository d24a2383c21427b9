import ./outcome { work_out }
import ./samples { valley }
import ./since { tree_after }
import ./sketch { events_of, quarter_estate, sole_estate, tree_of }

fn told(id: Str, sketch: Str, since: Str = "") -> List<Text> {
  table = valley()
  tree = tree_of(sketch)
  case = sole_estate(table, tree_after(0, events_of(since), tree.deceased, tree))
  reasons_of(id, table, case).map(reason => "{reason.kind.name}: {reason.text}")
}

fn reasons_of(id: Str, table: Table, case: Case) -> List<Reason> {
  at = case.tree.place_of(id) else panic("it's in the sketch")
  explain(table, case, work_out(table, case))[at]
}

// Gives what each reason adds and says, if the deceased held a quarter of the plot.
fn told_of_a_quarter(id: Str, sketch: Str, table: Table = valley()) -> List<Text> {
  reasons = reasons_of(id, table, quarter_estate(table, tree_of(sketch)))
  expect reasons.all(reason => reason.estate == "ed")
  reasons.map(reason => "{reason.gives else Fraction.zero()}: {reason.text}")
}

const clan = "ed <pa +flo +gia; pa !dead; sis <pa; niece <sis; flo; gia; al <ed; kid <al; "
  + "bo <ed !dead; cy <bo; di <bo; gus <ed #disinherited; hal <gus #renounced; inlaw +al"

test "an heir is told each rule, and how the amount came about" {
  expect told("flo", clan) == [
    "fixed_share: flo has a fixed share of 1/16 of the plot, one of 2 equal parts of 1/8, under "
      + "rule F1: If there are descendants, the spouses share an eighth.",
  ]

  expect told("cy", clan) == [
    "remainder: cy receives 7/32 of the plot, which is one of 2 equal parts of what would have gone "
      + "to bo, under rule R1: The remainder goes to the children's branches equally.",
  ]
}

test "someone who died first is shown with where their portion went" {
  expect told("bo", clan) == [
    "did_not_survive: bo did not survive ed.",
    "passed_down: The portion that would have gone to bo, 7/16 of the plot, passes down to cy and di "
      + "under rule R1.",
  ]
}

test "someone excluded is told every rule that did it" {
  expect told("hal", clan) == [
    "excluded: hal is excluded by rule E1: Whoever has renounced the inheritance takes nothing.",
    "excluded: hal is excluded, as a descendant of gus, by rule E2: A disinherited child takes "
      + "nothing, and nor does their line.",
  ]
}

test "a reduction is spelled out" {
  expect told("flo", "ed <pa <ma +flo; pa; ma; flo; sis <pa")[1]
    == "reduced: The fixed shares add up to 7/6 times the plot, so all are reduced in the same "
      + "proportion, and 1/2 becomes 3/7."
}

test "fixed shares that are exactly the whole aren't said to be reduced" {
  expect told("flo", "ed <pa +flo; pa; flo; sis <pa") == [
    "fixed_share: flo has a fixed share of 1/2 of the plot under rule F2: If there are no "
      + "descendants, the spouses share a half.",
  ]
}

test "someone eligible who gets nothing is told what stood in the way" {
  expect told("kid", clan) == [
    "nearer_heir: Rule R1 gives kid nothing, since al is nearer in the same branch, and inherits.",
  ]
  expect told("niece", clan) == [
    "outranked: Rule R2 gives niece nothing, since rule R1 ranks before it, and takes the remainder.",
  ]
  expect told("niece", "ed <pa +flo; pa; flo; sis <pa; niece <sis")
    == ["nothing_left: Rule R2 gives niece nothing, since the fixed shares leave no remainder."]
  expect told("inlaw", clan) == ["no_rule: No rule in the table gives inlaw a share."]
}

test "a condition that isn't met is given with the family's own count" {
  var table = valley()
  table.fixed_shares.retain(rule => rule.id == "F2")
  case = sole_estate(table, tree_of("ed +flo; flo; al <ed; bo <ed"))
  at = case.groups.members("spouses")[0]
  expect explain(table, case, work_out(table, case))[at] == [
    Reason {
      kind: :condition_unmet,
      text: `Rule F2 gives flo nothing, since it needs no eligible "descendants", and this family has 2.`,
      rule: "F2",
    },
  ]
}

test "a share that's for each member isn't said to be split" {
  expect told("pa", "ed <pa <ma; pa; ma; al <ed") == [
    "fixed_share: pa has a fixed share of 1/6 of the plot under rule F3: Each parent takes a sixth.",
  ]
}

test "a nearer heir isn't blamed if the rule wouldn't pass down anyway" {
  var table = valley()
  table.remainders[0].passes_down = false
  case = sole_estate(table, tree_of("ed; al <ed; kid <al"))
  expect explain(table, case, work_out(table, case))[2]
    == [Reason { kind: :no_rule, text: "No rule in the table gives kid a share." }]
}

test "someone not yet born counts in no condition, and isn't said to have died" {
  sketch = "ed <pa +flo; pa; flo; kid <ed #renounced; late <ed"
  since = "born kid; born late"
  expect told("kid", sketch, since) == ["not_yet_born: kid was not yet born when ed died."]
  expect told("flo", sketch, since)[0].contains("under rule F2")
}

test "one estate of several is named, and its amounts are fractions of the whole plot" {
  (id, words) = each(
    (
      "flo",
      "1/64: flo has a fixed share of 1/16 of ed's estate (1/64 of the plot), one of 2 equal parts of 1/8, under rule F1",
    ),
    (
      "cy",
      "7/128: cy receives 7/128 of the plot from ed's estate, which is one of 2 equal parts of what would",
    ),
    (
      "bo",
      "0: The portion from ed's estate that would have gone to bo, 7/64 of the plot, passes down to",
    ),
    ("hal", "0: hal is excluded from ed's estate, as a descendant of gus, by rule E2"),
    ("kid", "0: Rule R1 gives kid nothing from ed's estate, since al is nearer"),
    ("inlaw", "0: No rule in the table gives inlaw a share from ed's estate."),
  )

  expect told_of_a_quarter(id, clan).any(line => line.starts_with(words))
}

test "only the share that's left after a reduction is given as part of the plot" {
  expect told_of_a_quarter("flo", "ed <pa <ma +flo; pa; ma; flo; sis <pa") == [
    "3/28: flo has a fixed share of 1/2 of ed's estate under rule F2: If there are no descendants, "
      + "the spouses share a half.",
    "0: The fixed shares add up to 7/6 times ed's estate, so all are reduced in the same "
      + "proportion, and 1/2 becomes 3/7 (3/28 of the plot).",
  ]
}

test "the whole of an estate isn't called the whole plot" {
  var table = valley()
  table.fixed_shares[1].share = Fraction.one()
  expect told_of_a_quarter("flo", "ed +flo; flo", table)[0]
    .starts_with("1/4: flo has a fixed share of the whole of ed's estate (1/4 of the plot) under")
  expect reasons_of("flo", table, sole_estate(table, tree_of("ed +flo; flo")))[0].text
    .starts_with("flo has a fixed share of the whole plot under")
}
