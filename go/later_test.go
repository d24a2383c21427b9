package landshare

import (
	"errors"
	"fmt"
	"reflect"
	"strings"
	"testing"
)

// after returns a family in which al, bo and al's child kid outlive ed, and then these things happen.
func after(since ...Event) Family {
	family := widowAnd(child("al", "ed", true), child("bo", "ed", true), child("kid", "al", true))
	family.Since = since
	return family
}

func TestLaterDeathsReachGo(t *testing.T) {
	division := divided(t, valley(t), after(
		Event{Born: "kid"},
		Event{Died: "al", Facts: map[string][]string{"kid": {"renounced"}, "bo": nil}},
	))
	var got []string
	for _, estate := range division.Estates {
		got = append(got, fmt.Sprint(estate.ID, " ", estate.Name, " ", estate.Held, " ", estate.Heirs))
	}
	for _, share := range division.Shares {
		last := share.Reasons[len(share.Reasons)-1]
		got = append(got, fmt.Sprint(share.ID, " ", share.Standing, " ", share.Fraction, " ", last.Kind, " ", last.Estate))
	}
	want := []string{
		"ed Ed 1/1 [{al al 7/16} {bo bo 7/16} {flo Flóra 1/8}]",
		"al al 7/16 [{bo bo 7/16}]",
		"al " + string(DiedSince) + " 0/1 died_since al",
		"bo inherits 7/8 remainder al",
		"flo inherits 1/8 fixed_share ed",
		"kid no_share 0/1 excluded al",
	}
	if !reflect.DeepEqual(got, want) {
		t.Errorf("got %q", got)
	}
}

func TestLaterReferralsReachGo(t *testing.T) {
	// encoding/json would turn each bad byte into this id.
	withOddID := func(event Event) Family {
		family := after(event)
		family.People = append(family.People, child("\ufffd", "al", true))
		return family
	}
	for name, c := range map[string]struct {
		family        Family
		kind          ReferralKind
		estate, words string
	}{
		"no heir":       {after(Event{Died: "flo"}), NoHeir, "flo", "Flóra's estate"},
		"empty entry":   {after(Event{}), InvalidFamily, "", "neither"},
		"both":          {after(Event{Born: "kid", Died: "al"}), InvalidFamily, "", "both"},
		"unknown id":    {after(Event{Died: "al", Facts: map[string][]string{"zed": nil}}), InvalidFamily, "", "zed"},
		"bad birth":     {withOddID(Event{Born: "\xff"}), InvalidFamily, "", "UTF-8"},
		"bad death":     {withOddID(Event{Died: "\xff"}), InvalidFamily, "", "UTF-8"},
		"bad fact's id": {withOddID(Event{Died: "al", Facts: map[string][]string{"\xff": nil}}), InvalidFamily, "", "UTF-8"},
		"bad fact":      {after(Event{Died: "al", Facts: map[string][]string{"bo": {"\xff"}}}), InvalidFamily, "", "UTF-8"},
	} {
		division, err := Divide(valley(t), c.family)
		var got *Referral
		if !errors.As(err, &got) || got.Kind != c.kind || got.Estate != c.estate || !strings.Contains(got.Message, c.words) {
			t.Errorf("%s: got %v, %#v", name, division, err)
		}
	}
}
