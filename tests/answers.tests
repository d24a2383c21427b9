// Short ways for tests to read an answer.

import ../landshare { Division, Share, divide }
import ../src/family { Family }
import ../src/referral { Kind }
import ../src/rules { Table }

// Lists those who inherit, in order of name, as in "Berta 1/8, Clara 7/8".
pub fn owners(division: Division) -> Text {
  heirs = division.shares.filter(share => share.standing is :inherits)
  heirs.map(share => "{share.name} {share.fraction}").sorted().join(", ")
}

// Lists the square metres in order of id, and leaves out those who have 0.
pub fn metres(division: Division) -> Text {
  division.shares
    .filter(share => share.area != 0)
    .map(share => "{share.name} {share.area else panic("every share has an area")}")
    .join(", ")
}

pub fn share_named(name: Str, division: Division) -> Share {
  division.shares.first_where(share => share.name == name) else panic("everyone is listed")
}

// Expects the input to be refused as this kind, with no estate named. Gives the table's rules or
// the family's people that it's about, and the message, as in "[p3] Clara dies twice."
pub fn refusal(kind: Kind, table: Table, entered: Family) -> Text {
  _ = divide(table, entered) catch referral {
    expect referral.kind == kind and referral.estate is none
    named = if kind is :invalid_table { referral.rules } else { referral.people }
    return "[{named.join(" ")}] {referral.message}"
  }

  panic("the input was accepted")
}
