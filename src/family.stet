// The family as the clerk entered it.

import json { Json }

import ./area { Area }

pub data Person {
  id: Text,
  name: Text,
  // Whether this person outlived the deceased, or was born since.
  survived: Bool,
  parents: List<Text> = [],
  // A marriage only needs to be entered on one side.
  spouses: List<Text> = [],
  // What the registry has established about this person, in the table's words. These facts
  // concern the first estate alone.
  facts: List<Text> = [],
}

// One birth or one death, by id. A death's `facts` are by person, and concern its estate alone.
pub data Event { born: Text? = none, died: Text? = none, facts: Map<Text, List<Text>> = Map() }

// `people` includes the deceased, and any dead relative who links a living one to them. `since` is
// earliest first, and everyone in it is among the people, as a survivor.
pub data Family {
  deceased: Text,
  people: List<Person> = [],
  since: List<Event> = [],
  area: Area? = none,
}

pub Family is Json { null_is_none = false }
