package landshare

import (
	"encoding/json"
	"errors"
	"fmt"
	"math/big"
	"os"
	"strings"
	"sync"
	"testing"
)

func read(t *testing.T, path string) string {
	t.Helper()
	contents, err := os.ReadFile(path)
	if err != nil {
		t.Fatal(err)
	}
	return string(contents)
}

func valley(t *testing.T) []byte {
	t.Helper()
	return []byte(read(t, "../samples/valley.json"))
}

func child(id, parent string, survived bool, facts ...string) Person {
	return Person{ID: id, Name: id, Survived: SurvivalOf(survived), Parents: []string{parent}, Facts: facts}
}

// widowAnd returns the family of "ed", who leaves a widow and these relatives.
func widowAnd(relatives ...Person) Family {
	couple := []Person{{ID: "ed", Name: "Ed", Survived: No}, {ID: "flo", Name: "Flóra", Survived: Yes, Spouses: []string{"ed"}}}
	return Family{Deceased: "ed", People: append(couple, relatives...)}
}

// divided also checks, with Go's own arithmetic, what must be true of every division.
func divided(t *testing.T, table []byte, family Family) *Division {
	t.Helper()
	division, err := Divide(table, family)
	if err != nil {
		t.Fatal(err)
	}
	sum := new(big.Int)
	for _, share := range division.Shares {
		sum.Add(sum, share.Parts.Int)
		if new(big.Rat).SetFrac(share.Parts.Int, division.Whole.Int).Cmp(share.Fraction) != 0 {
			t.Errorf("%s: the parts differ from the fraction", share.ID)
		}
		if len(share.Reasons) == 0 {
			t.Errorf("%s has no explanation", share.ID)
		}
	}
	if sum.Cmp(division.Whole.Int) != 0 || len(division.Shares) != len(family.People)-1 {
		t.Errorf("%d shares add up to %v of %v", len(division.Shares), sum, division.Whole)
	}
	checkSquareMetres(t, division, family.Area)
	return division
}

func TestSharesAndReasonsReachGo(t *testing.T) {
	division := divided(t, valley(t), widowAnd(
		child("al", "ed", true), child("kid", "al", true), child("gus", "ed", true, "renounced"),
		child("bo", "ed", false), child("cy", "bo", true),
	))
	var got []string
	for _, share := range division.Shares {
		got = append(got, fmt.Sprint(share.Name, " ", share.Fraction.RatString(), " ", share.Reasons[0].Rule))
	}
	if want := "al 7/16 R1, bo 0 , cy 7/16 R1, Flóra 1/8 F1, gus 0 E1, kid 0 R1"; strings.Join(got, ", ") != want {
		t.Errorf("got %q, want %q", got, want)
	}
	for at, want := range []Standing{Inherits, DidNotSurvive, Inherits, Inherits, Excluded, NoShare} {
		if got := division.Shares[at].Standing; got != want {
			t.Errorf("share %d: got %s, want %s", at, got, want)
		}
	}
}

func TestReferralsReachGo(t *testing.T) {
	overlapping := []byte(strings.Replace(string(valley(t)), `"at_most": 0`, `"at_most": 1`, 1))
	for name, c := range map[string]struct {
		table         []byte
		family        Family
		kind          ReferralKind
		rules, people string
	}{
		"no heir":    {valley(t), widowAnd(), NoHeir, "R1 R2", ""},
		"conflict":   {overlapping, widowAnd(child("al", "ed", true)), RulesConflict, "F1 F2", "flo"},
		"no table":   {nil, widowAnd(), InvalidTable, "", ""},
		"bad table":  {[]byte("\xff\x00"), widowAnd(), InvalidTable, "", ""},
		"no family":  {valley(t), Family{}, InvalidFamily, "", ""},
		"wrong link": {valley(t), widowAnd(child("al", "eddy", true)), InvalidFamily, "", "al"},
		"bad bytes":  {valley(t), widowAnd(child("a\xff", "ed", false), child("b", "a\xfe", true)), InvalidFamily, "", ""},
	} {
		division, err := Divide(c.table, c.family)
		var got *Referral
		if division != nil || !errors.As(err, &got) {
			t.Fatalf("%s: got %v, %v", name, division, err)
		}
		if got.Kind != c.kind || strings.Join(got.Rules, " ") != c.rules || strings.Join(got.People, " ") != c.people {
			t.Errorf("%s: got %#v", name, got)
		}
	}
}

func TestSurvivalIsNeverGuessed(t *testing.T) {
	decoded := func(source string) (person Person) {
		if err := json.Unmarshal([]byte(source), &person); err != nil {
			t.Fatal(err)
		}
		return person
	}
	for name, al := range map[string]Person{
		"unset":        {ID: "al", Parents: []string{"ed"}},
		"out of range": {ID: "al", Parents: []string{"ed"}, Survived: 3},
		"left out":     decoded(`{"id": "al", "parents": ["ed"]}`),
		"null":         decoded(`{"id": "al", "parents": ["ed"], "survived": null}`),
	} {
		division, err := Divide(valley(t), widowAnd(al, child("kid", "al", true)))
		var got *Referral
		if !errors.As(err, &got) || got.Kind != InvalidFamily || !strings.Contains(got.Message, "people[2].survived") {
			t.Errorf("%s: got %v, %v", name, division, err)
		}
	}
}

func TestManyClerksAtOnce(t *testing.T) {
	table := valley(t)
	var clerks sync.WaitGroup
	for children := 1; children <= 16; children++ {
		clerks.Add(1)
		go func() {
			defer clerks.Done()
			family := widowAnd()
			for n := range children {
				family.People = append(family.People, child(fmt.Sprint("child", n), "ed", true))
			}
			for range 100 {
				division, err := Divide(table, family)
				if err != nil || division.Shares[0].Fraction.Cmp(big.NewRat(7, int64(8*children))) != 0 {
					t.Errorf("%d children: got %v, %v", children, division, err)
					return
				}
			}
		}()
	}
	clerks.Wait()
}
