// Compares the library with a slow model of later deaths. The model works as a clerk would: it runs
// each death as a case of its own through model.tests, and then multiplies and adds the fractions.

import big { Nat }
import random

import ../landshare { Division, Share, Standing, divide }
import ../src/family { Family, Person }
import ../src/rules { Table }
import ./generators { random_later_case }
import ./model { ruling_on }

data Amount { top: Nat, bottom: Nat }

fn amount(text: Str) -> Amount {
  (top, bottom) = text.cut('/')
  Amount { top: number(top), bottom: number(bottom else "1") }
}

fn number(text: Str) -> Nat { Nat.parse_decimal(text) else panic("it's a number") }

fn Amount.plus(self, other: Amount) -> Amount {
  Amount {
    top: @top.mul(other.bottom).add(other.top.mul(@bottom)),
    bottom: @bottom.mul(other.bottom),
  }
}

fn Amount.times(self, other: Amount) -> Amount {
  Amount { top: @top.mul(other.top), bottom: @bottom.mul(other.bottom) }
}

fn Amount.written(self) -> Text {
  common = @top.gcd(@bottom)
  (top, bottom) = (@top.div_rem(common)?.quotient, @bottom.div_rem(common)?.quotient)
  "{top else panic("it's not 0")}/{bottom else panic("it's not 0")}".trim_suffix("/1")
}

// Each of the lists has lines of the form "estate person detail".
data Ledger {
  alive: List<Text>,
  holdings: Map<Text, Amount>,
  estates: List<Text> = [],
  receipts: List<Text> = [],
  exclusions: List<Text> = [],
}

data SentBack { kind: Text, estate: Text }

fn Ledger.record_death(
  edit self,
  id: Str,
  facts: Map<Text, List<Text>>,
  table: Table,
  people: [Person],
) {
  @alive.retain(other => other != id)
  held = @holdings.swap_remove(id) else return
  then = people.map(person => Person {
    ..person,
    survived: @alive.has(person.id),
    facts: facts.get(person.id) else [],
  })

  ruling = ruling_on(table, Family { deceased: id, people: then })
  if not ruling.shares.contains("=") { fail SentBack { kind: ruling.shares, estate: id } }

  @estates.push("{id} {held.written()}")
  @exclusions += ruling.exclusions.map(((person, rule)) => "{id} {person} {rule}")
  for share in ruling.shares.words() {
    (heir, fraction) = share.cut('=')
    received = held.times(amount(fraction else panic("it has a fraction")))
    @receipts.push("{id} {heir} {received.written()}")
    @holdings[heir] = received.plus(@holdings.get(heir) else amount("0"))
  }
}

fn is_born_since(id: Str, family: Family) -> Bool { family.since.any(event => event.born == id) }

fn ledger_of(table: Table, family: Family) -> Ledger {
  living = family.people.filter(person => person.survived and not is_born_since(person.id, family))
  var ledger = Ledger {
    alive: living.map(person => person.id),
    holdings: Map.of_pairs([(family.deceased, amount("1"))]),
  }

  first_facts = Map.of(family.people, person => (person.id, person.facts))
  ledger.record_death(family.deceased, first_facts, table, family.people)
  for event in family.since {
    if event.born is some(id) { ledger.alive.push(id) }
    if event.died is some(id) { ledger.record_death(id, event.facts, table, family.people) }
  }

  ledger
}

fn Ledger.standing_of(self, id: Str, family: Family) -> Standing {
  if @holdings.has(id) { return :inherits }
  if family.since.any(event => event.died == id) { return :died_since }
  if not @alive.has(id) { return :did_not_survive }
  if @exclusions.any(line => line.starts_with("{family.deceased} {id} ")) {
    :excluded
  } else {
    :no_share
  }
}

fn Ledger.expect_division(self, division: Division, family: Family) {
  estates = division.estates else panic("the family has later births or deaths")
  expect estates.map(estate => "{estate.id} {estate.held}") == @estates
  receipts =
    estates.flat_map(estate => estate.heirs.map(heir => "{estate.id} {heir.id} {heir.fraction}"))
  expect receipts.sorted() == @receipts.sorted()

  var told_receipts = List<Text>(), told_exclusions = List<Text>()
  for share in division.shares {
    expect "{share.fraction}" == (@holdings.get(share.id)?.written() else "0")
    expect share.standing == @standing_of(share.id, family)
    expect_wording(share, family)

    var by_estate = Map<Text, Amount>()
    for reason in share.reasons {
      estate = reason.estate else continue
      if reason.kind is :excluded {
        told_exclusions.push("{estate} {share.id} {reason.rule else ""}")
      }

      given = reason.gives else continue
      by_estate[estate] = amount("{given}").plus(by_estate.get(estate) else amount("0"))
    }

    told_receipts += by_estate.map((estate, sum) => "{estate} {share.id} {sum.written()}")
  }

  expect told_receipts.sorted() == @receipts.sorted()
  expect told_exclusions.sorted() == @exclusions.sorted()
}

fn expect_wording(share: Share, family: Family) {
  for reason in share.reasons {
    if reason.estate is some(id) {
      expect reason.text.contains(id.replace("p", "Name "))
    } else {
      expect reason.text.contains("holding nothing")
    }

    if reason.kind is :did_not_survive { expect share.standing == :did_not_survive }
    if reason.kind is :passed_down { expect is_born_by(reason.estate, share.id, family) }
    if reason.kind is :not_yet_born { expect not is_born_by(reason.estate, share.id, family) }
  }

  expect share.reasons.count(reason => reason.kind is :no_rule) <= 1
  expect share.reasons.any(reason => reason.kind is :died_since) == (share.standing is :died_since)
}

fn is_born_by(estate: Text?, id: Str, family: Family) -> Bool {
  birth = family.since.find_where(event => event.born == id) else return true
  family.since[birth..].any(event => event.died is not none and event.died == estate)
}

// Returns what kind of case it was.
fn compare(seed: Int) -> Text {
  var rng = random.new(seed)
  (table, family) = random_later_case(edit rng)
  if family.since.is_empty() { return "nothing since" }

  ledger = ledger_of(table, family) catch SentBack(expected) {
    _ = divide(table, family) catch referral {
      expect referral.kind.name == expected.kind and referral.estate == expected.estate
      expect referral.message.starts_with("{expected.estate.replace("p", "Name ")}'s estate ")
      return "{if expected.estate == family.deceased { "first" } else { "later" }} {expected.kind}"
    }

    panic("the model sends this case back")
  }

  ledger.expect_division(divide(table, family), family)
  "{ledger.estates.size} estates"
}

test "the library agrees with the model on later deaths" (seed: Int) { _ = compare(seed) }

test "it agrees on fixed cases, which reach long chains and every kind of referral" {
  set_time_limit(120s)
  var seen = Set<Text>()
  for seed in 0..2_000 { seen.add(compare(seed)) }

  expect seen.has_all(Set<Text>.of([
    "1 estates",
    "5 estates",
    "first no_heir",
    "later no_heir",
    "first rules_conflict",
    "later rules_conflict",
  ]))
}
