package landshare

import (
	"errors"
	"fmt"
	"math/big"
	"reflect"
	"strings"
	"testing"
)

func withArea(family Family, area int64) Family {
	family.Area = &area
	return family
}

// checkSquareMetres checks that the shares add up to the area, and that each is less than a square
// metre from its exact size. If there's no area, nothing may have one.
func checkSquareMetres(t *testing.T, division *Division, area *int64) {
	t.Helper()
	if !reflect.DeepEqual(division.Area, area) {
		t.Fatal("the division doesn't repeat the family's area")
	}
	var sum int64
	for _, share := range division.Shares {
		if (share.Area == nil) != (area == nil) {
			t.Fatalf("%s should have an area just if the family does", share.ID)
		}
		if area == nil {
			continue
		}
		sum += *share.Area
		gap := new(big.Rat).Mul(share.Fraction, big.NewRat(*area, 1))
		if gap.Sub(gap, big.NewRat(*share.Area, 1)).Abs(gap).Cmp(big.NewRat(1, 1)) >= 0 {
			t.Errorf("%s has %d m² for %v of %d", share.ID, *share.Area, share.Fraction, *area)
		}
	}
	if area != nil && sum != *area {
		t.Errorf("the shares add up to %d of %d m²", sum, *area)
	}
}

func TestSquareMetresReachGo(t *testing.T) {
	for want, family := range map[string]Family{
		"al 44, bo 44, flo 12, kid 0": after(),
		"al 0, bo 44, flo 12, kid 44": after(Event{Died: "al"}),
	} {
		var got []string
		for _, share := range divided(t, valley(t), withArea(family, 100)).Shares {
			got = append(got, fmt.Sprint(share.ID, " ", *share.Area))
		}
		if strings.Join(got, ", ") != want {
			t.Errorf("got %q, want %q", got, want)
		}
	}
}

func TestAreaOutOfRangeIsRefused(t *testing.T) {
	// A zero mustn't be taken for an area that was left out.
	for _, area := range []int64{0, -5, 1_000_000_001} {
		division, err := Divide(valley(t), withArea(after(), area))
		var got *Referral
		if !errors.As(err, &got) || got.Kind != InvalidFamily || !strings.HasPrefix(got.Message, "The area must be") {
			t.Errorf("%d: got %v, %v", area, division, err)
		}
	}
}
