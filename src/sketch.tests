// Short ways for tests to write a case.

import ./case { Case }
import ./family { Event, Family, Person }
import ./fraction { Fraction }
import ./phrases { Phrases }
import ./rules { Condition, Exclusion, Group, Table }
import ./tree { Tree }

// Reads entries such as "ann; bo +ann <ed <flo !dead #renounced". After the id, `+` names a spouse,
// `<` a parent and `#` a fact. The first entry is the deceased.
pub fn family_of(sketch: Str) -> Family {
  var people = sketch.split(';').map(entry => person_of(entry))
  people[0].survived = false
  Family { deceased: people[0].id, people }
}

fn person_of(entry: Str) -> Person {
  words = entry.words().list()
  Person {
    id: words[0],
    name: words[0],
    survived: not words.has("!dead"),
    parents: marked(words, "<"),
    spouses: marked(words, "+"),
    facts: marked(words, "#"),
  }
}

fn marked(words: [Str], mark: Str) -> List<Text> {
  words.filter_map(word => word.strip_prefix(mark)).map(word => "{word}")
}

// Reads entries such as "born cy; died bo ann#renounced", where ann has a fact at bo's death.
pub fn events_of(sketch: Str) -> List<Event> {
  sketch.split(';').filter(entry => not entry.is_blank()).map(entry => event_of(entry))
}

fn event_of(entry: Str) -> Event {
  words = entry.words().list()
  var event = if words[0] == "born" { Event { born: words[1] } } else { Event { died: words[1] } }
  for word in words[2..] {
    (id, fact) = word.cut('#')
    event.facts.get_or_insert(id, []).push(fact else panic("the test wrote a fact"))
  }

  event
}

pub fn tree_of(sketch: Str) -> Tree {
  family = family_of(sketch)
  Tree.new(family.deceased, family.people)
}

// A table with some groups, and no rules yet.
pub fn bare_table() -> Table {
  groups = Map<Text, Group>.of_pairs([
    ("spouses", Group { path: [:spouse] }),
    ("children", Group { path: [:child] }),
    ("descendants", Group { path: [:descendant] }),
    ("parents", Group { path: [:parent] }),
    ("siblings", Group { path: [:sibling] }),
    ("renouncers", Group { path: [:anyone], having: ["renounced"] }),
  ])

  Table { facts: ["renounced"], groups }
}

pub fn if_any(group: Str) -> List<Condition> { [Condition { group, at_least: 1 }] }

pub fn if_no(group: Str) -> List<Condition> { [Condition { group, at_most: 0 }] }

pub fn sole_estate(table: Table, take tree: Tree) -> Case {
  Case.new(table, tree, Fraction.one(), Phrases.for_the_plot())
}

// One estate of several, whose deceased held a quarter of the plot.
pub fn quarter_estate(table: Table, take tree: Tree) -> Case {
  phrases = Phrases.for_estate_of(tree.members[tree.deceased])
  Case.new(table, tree, fraction_of("1/4"), phrases)
}

// A case in which those who renounced are excluded.
pub fn case_excluding_renouncers(sketch: Str) -> Case {
  exclusion = Exclusion { id: "E", text: "Out.", group: "renouncers" }
  sole_estate(Table { ..bare_table(), exclusions: [exclusion] }, tree_of(sketch))
}

pub fn fraction_of(text: Str) -> Fraction {
  Fraction.read(text) else panic("the test wrote a fraction")
}
