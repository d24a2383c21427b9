import ./rules { Exclusion }
import ./sketch { bare_table, fraction_of, if_any, quarter_estate, tree_of }

test "each kind of referral says whose estate it was, and its amounts are of the whole plot" {
  fixed = FixedShare { id: "F1", text: "Half.", group: "spouses", share: fraction_of("1/2") }
  rest = Remainder { id: "R1", text: "Rest.", group: "spouses", rank: 1, passes_down: false }
  circle = Exclusion { id: "E", text: "Out.", group: "spouses", when: if_any("spouses") }
  (table, kind, words) = each(
    (
      Table { ..bare_table(), exclusions: [circle] },
      Kind.rules_conflict,
      "The table doesn't settle",
    ),
    (
      Table { ..bare_table(), fixed_shares: [fixed, FixedShare { ..fixed, id: "F2" }] },
      Kind.rules_conflict,
      "Rules F1 and F2 each give flo",
    ),
    (
      Table { ..bare_table(), remainders: [rest, Remainder { ..rest, id: "R2" }] },
      Kind.rules_conflict,
      "Rules R1 and R2 have the same rank, and each has an heir for 1/4 of the plot.",
    ),
    (
      Table { ..bare_table(), fixed_shares: [fixed] },
      Kind.no_heir,
      "No heir is found for 1/8 of the plot.",
    ),
  )

  _ = work_out(table, quarter_estate(table, tree_of("ed +flo; flo"))) catch referral {
    expect referral.kind == kind and referral.estate == "ed"
    expect referral.message.starts_with("ed's estate can't be divided. {words}")
    return
  }

  panic("the estate was divided")
}
