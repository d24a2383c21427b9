// The files in samples/, and ways for tests to vary them.
//
// In Anton's family, p1 is Anton, p2 Berta, p3 Clara, p4 Dario, p5 Emil, p6 Fenna, p7 Goran,
// p8 Hana and p9 Ivo. The sample with later deaths adds p10, Jana.

import ./family { Family, Person }
import ./input { read_family, read_table }
import ./rules { Table }
import ./sketch { events_of }

pub const valley_json: [u8] = embed "../samples/valley.json"
pub const hill_json: [u8] = embed "../samples/hill.json"
pub const anton_json: [u8] = embed "../samples/family.json"
pub const later_json: [u8] = embed "../samples/later.json"
pub const widow_json: [u8] = embed "../samples/widow.json"

pub fn valley() -> Table { read_table(valley_json) }

pub fn hill() -> Table { read_table(hill_json) }

pub fn anton() -> Family { read_family(anton_json) }

pub fn later() -> Family { read_family(later_json) }

pub fn clara_renounced() -> Family { with_own_facts(anton(), "p3", ["renounced"]) }

pub fn entry_of(entered: Family, id: Str) -> edit Person {
  entered.people.first_where(person => person.id == id) else panic("it's in the family")
}

// Replaces the later births and deaths with those of a sketch, as `events_of` reads it.
pub fn with_since(take entered: Family, sketch: Str) -> Family {
  Family { ..entered, since: events_of(sketch) }
}

// Replaces the facts on a person's own entry.
pub fn with_own_facts(take entered: Family, id: Str, take facts: List<Text>) -> Family {
  entry_of(edit entered, id).facts = facts
  entered
}
