// Why a case goes back to the clerk undivided.

import json { Json }

pub type Kind = invalid_family | invalid_table | rules_conflict | no_heir

// `rules` and `people` hold the ids of those that the message is about. If the family has later
// births or deaths, `estate` is the id of the person whose estate couldn't be divided.
pub data Referral {
  kind: Kind,
  message: Text,
  rules: List<Text> = [],
  people: List<Text> = [],
  estate: Text? = none,
}

pub Referral is Json

pub Referral is Shown {
  fn text(self) -> Text { @message }
}

pub fn invalid_family(take people: List<Text>, take message: Text) -> Referral {
  Referral { kind: :invalid_family, message, people }
}

pub fn invalid_table(take rules: List<Text>, take message: Text) -> Referral {
  Referral { kind: :invalid_table, message, rules }
}

// Joins names as a sentence would, as in "Ada, Ben and Cy".
pub fn listed(names: [Text]) -> Text {
  [.., _, last] = names else return names.join("")
  "{names[..names.size - 1].join(", ")} and {last}"
}

expect listed(["Ada"]) == "Ada"
expect listed(["Ada", "Ben", "Cy"]) == "Ada, Ben and Cy"
