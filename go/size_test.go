package landshare

import (
	"fmt"
	"math/big"
	"strings"
	"testing"
)

// These cases are far larger than real ones. The library sets no limit, so it has to cope.

func expectShare(t *testing.T, division *Division, id string, want *big.Rat) {
	t.Helper()
	for _, share := range division.Shares {
		if share.ID == id && share.Fraction.Cmp(want) == 0 {
			return
		}
	}
	t.Errorf("%s doesn't have %v", id, want)
}

func TestWideFamily(t *testing.T) {
	// The nth branch has n heirs, so the whole is a multiple of every number up to 400.
	family := widowAnd()
	for n := 1; n <= 400; n++ {
		head := fmt.Sprint("head", n)
		family.People = append(family.People, child(head, "ed", false))
		for k := range n {
			family.People = append(family.People, child(fmt.Sprint(head, ".", k), head, true))
		}
	}
	expectShare(t, divided(t, valley(t), family), "head397.0", big.NewRat(7, 8*400*397))
	divided(t, valley(t), withArea(family, 1_000_000_000))
}

func TestManyBranches(t *testing.T) {
	// Each branch is due exactly 7 m², between two heirs. All the first heirs' names sort first.
	const branches = 20000
	family := widowAnd()
	for n := range branches {
		head := fmt.Sprint("head", n)
		family.People = append(family.People, child(head, "ed", false), child("a"+head, head, true), child("b"+head, head, true))
	}
	want := map[byte]int64{'a': 4, 'b': 3, 'f': branches, 'h': 0}
	for _, share := range divided(t, valley(t), withArea(family, 8*branches)).Shares {
		if *share.Area != want[share.ID[0]] {
			t.Fatalf("%s has %d m²", share.ID, *share.Area)
		}
	}
}

func TestDeepFamily(t *testing.T) {
	// Each generation halves what's passed down.
	const generations = 2000
	family, parent := widowAnd(), "ed"
	for n := 1; n <= generations; n++ {
		next := fmt.Sprint("line", n)
		family.People = append(family.People, child(fmt.Sprint("side", n), parent, true), child(next, parent, n == generations))
		parent = next
	}
	want := new(big.Rat).SetFrac(big.NewInt(7), new(big.Int).Lsh(big.NewInt(8), generations))
	expectShare(t, divided(t, valley(t), family), parent, want)
	divided(t, valley(t), withArea(family, 1_000_000_000))
}

func TestIntermarriedFamily(t *testing.T) {
	// The number of lines of descent doubles with each generation, so they can't be walked singly.
	const generations = 1000
	family, parents := widowAnd(), []string{"ed"}
	for n := 1; n <= generations; n++ {
		couple := []string{fmt.Sprint("a", n), fmt.Sprint("b", n)}
		for _, id := range couple {
			family.People = append(family.People, Person{ID: id, Survived: SurvivalOf(n == generations), Parents: parents})
		}
		parents = couple
	}
	expectShare(t, divided(t, valley(t), family), parents[0], big.NewRat(7, 16))
	divided(t, valley(t), withArea(family, 1_000_000_000))
}

func TestLongChainOfExclusions(t *testing.T) {
	// Each child excludes the next, unless they're excluded themself, so every other one inherits.
	const children = 500
	family := widowAnd()
	var facts, groups, exclusions []string
	for n := range children {
		id := fmt.Sprint("c", n)
		family.People = append(family.People, child(id, "ed", true, id))
		facts = append(facts, fmt.Sprintf("%q", id))
		groups = append(groups, fmt.Sprintf(`%q: {"path": ["child"], "having": [%[1]q]}`, id))
		if n > 0 {
			const rule = `{"id": "E%d", "text": "Out.", "group": %q, "when": [{"group": "c%d", "at_least": 1}]}`
			exclusions = append(exclusions, fmt.Sprintf(rule, n, id, n-1))
		}
	}
	table := fmt.Sprintf(`{"facts": [%s], "groups": {"children": {"path": ["child"]}, %s}, "exclusions": [%s],
		"remainders": [{"id": "R", "text": "Rest.", "group": "children", "rank": 1, "passes_down": true}]}`,
		strings.Join(facts, ","), strings.Join(groups, ","), strings.Join(exclusions, ","))

	division := divided(t, []byte(table), family)
	expectShare(t, division, "c498", big.NewRat(1, children/2))
	expectShare(t, division, "c499", new(big.Rat))
}

func TestLongChainOfDeaths(t *testing.T) {
	// Each heir leaves a widow an eighth, and the rest to a child who is born after the last death.
	const deaths = 200
	family, parent := widowAnd(child("heir0", "ed", true)), "heir0"
	want := big.NewRat(7, 8)
	for n := 1; n <= deaths; n++ {
		next := fmt.Sprint("heir", n)
		widow := Person{ID: fmt.Sprint("widow", n), Survived: Yes, Spouses: []string{parent}}
		family.People = append(family.People, widow, child(next, parent, true))
		family.Since = append(family.Since, Event{Born: next}, Event{Died: parent})
		parent = next
		want.Mul(want, big.NewRat(7, 8))
	}
	expectShare(t, divided(t, valley(t), family), parent, want)
}

func TestManyDeathsWithoutLand(t *testing.T) {
	// Such a death has no estate, so its cost mustn't grow with the family.
	family := widowAnd(child("al", "ed", true))
	for n := range 40000 {
		id := fmt.Sprint("kid", n)
		family.People = append(family.People, child(id, "al", true))
		family.Since = append(family.Since, Event{Died: id})
	}
	expectShare(t, divided(t, valley(t), family), "al", big.NewRat(7, 8))
}
