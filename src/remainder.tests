import ./fraction { over_common_denominator }
import ./sketch { case_excluding_renouncers, fraction_of, if_no }

fn rule(id: Str, group: Str, rank: Int = 1) -> Remainder {
  Remainder { id, text: "Rest.", group, rank, passes_down: true }
}

// Divides what's left after flo, if she's in the family, has had `fixed`.
fn shares(rules: [Remainder], sketch: Str, fixed: Str = "0") -> Text {
  case = case_excluding_renouncers(sketch)
  asked =
    case.tree.members.map(member => fraction_of(if member.label == "flo" { fixed } else { "0" }))
  var plot = Plot.new(over_common_denominator(asked), case.tree.deceased)
  _ = distribute(edit plot, rules, case)

  var found = List<Text>()
  for at, member in case.tree.members {
    if not plot.held[at].is_zero() { found.push("{member.label}={plot.share_of(at)}") }
  }

  found.sorted().join(" ")
}

const to_children: List<Remainder> = [rule("R", "children")]

test "branches get equal parts, however many people are in each" {
  sketch = "ed; al <ed; bo <ed !dead; cy <bo; di <bo !dead; x <di; y <di; z <di; kid <al"
  expect shares(to_children, sketch) == "al=1/2 cy=1/4 x=1/12 y=1/12 z=1/12"
}

test "a branch with no heir isn't counted" {
  expect shares(to_children, "ed; al <ed; bo <ed !dead; cy <bo #renounced") == "al=1"
}

test "children stand in for an excluded parent, if the rule passes down" {
  sketch = "ed; al <ed; bo <ed #renounced; cy <bo"
  expect shares(to_children, sketch) == "al=1/2 cy=1/2"
  expect shares([Remainder { ..to_children[0], passes_down: false }], sketch) == "al=1"
}

test "the child of two cousins takes from both branches" {
  sketch = "ed; al <ed !dead; bo <ed !dead; cy <al !dead; di <bo !dead; fay <bo; kid <cy <di"
  expect shares(to_children, sketch) == "fay=1/4 kid=3/4"
}

test "a parent's branch doesn't run through the deceased" {
  sketch = "ed <pa <ma; pa !dead; ma !dead; sis <pa <ma; half <pa; bo <ed"
  expect shares([rule("R", "parents")], sketch) == "half=1/4 sis=3/4"
}

test "the lowest rank that has an heir takes the remainder" {
  rules = [rule("R2", "spouses", rank: 2), rule("R1", "children")]
  expect shares(rules, "ed +flo; flo; bo <ed", fixed: "1/8") == "bo=7/8 flo=1/8"
  expect shares(rules, "ed +flo; flo; bo <ed !dead", fixed: "1/8") == "flo=1"
}

test "two rules of one rank conflict, if both have an heir and there's land to give" {
  rules = [rule("R2", "spouses"), rule("R1", "children")]
  expect shares(rules, "ed; bo <ed") == "bo=1"
  expect shares(rules, "ed +flo; flo; bo <ed", fixed: "1") == "flo=1"
  expect shares(rules, "ed +flo; flo; bo <ed", fixed: "1/8") fails Referral {
    kind: :rules_conflict,
    message: "Rules R1 and R2 have the same rank, and each has an heir for 7/8 of the plot.",
    rules: ["R1", "R2"],
    people: [],
    estate: none,
  }
}

test "land without an heir goes back to the clerk, with why each rule found none" {
  rules = [rule("R1", "children"), Remainder { ..rule("R2", "parents"), when: if_no("spouses") }]
  expect shares(rules, "ed <pa +flo; pa; flo", fixed: "1/4") fails Referral {
    kind: :no_heir,
    message: `No heir is found for 3/4 of the plot. Rule R1 finds nobody eligible through `
      + `"children". Rule R2 needs no eligible "spouses", and this family has 1.`,
    ..,
  }

  expect shares([], "ed") fails Referral {
    kind: :no_heir,
    message: "No heir is found for the whole plot. The table has no rule for the remainder.",
    ..,
  }
}
