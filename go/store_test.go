package landshare

import (
	"encoding/json"
	"reflect"
	"strings"
	"testing"
)

// A record is what a service might keep of a case.
type record struct {
	Family   Family
	Division *Division
}

func recordOf(t *testing.T, family Family) record {
	t.Helper()
	return record{family, divided(t, valley(t), family)}
}

// roundTrip checks that a value reads back from JSON as it was written, and returns that JSON.
func roundTrip[T any](t *testing.T, written T) string {
	t.Helper()
	stored, err := json.Marshal(written)
	if err != nil {
		t.Fatal(err)
	}
	var read T
	if err := json.Unmarshal(stored, &read); err != nil || !reflect.DeepEqual(read, written) {
		t.Errorf("%s read back as %v, %v", stored, read, err)
	}
	return string(stored)
}

func TestServiceCanStoreAFamilyAsJSON(t *testing.T) {
	roundTrip(t, widowAnd(Person{ID: "al", Parents: []string{"ed"}})) // with No, Yes and neither
}

func TestServiceCanStoreADivisionAsJSON(t *testing.T) {
	roundTrip(t, divided(t, valley(t), widowAnd(child("al", "ed", true))))
}

func TestServiceCanStoreLaterDeathsAsJSON(t *testing.T) {
	roundTrip(t, recordOf(t, after(Event{Born: "kid"}, Event{Died: "al", Facts: map[string][]string{"bo": {"renounced"}}})))

	if stored := roundTrip(t, recordOf(t, after())); strings.Contains(stored, "estate") || strings.Contains(stored, "since\"") {
		t.Errorf("a case with nothing since is stored as %s", stored)
	}
}

func TestServiceCanStoreSquareMetresAsJSON(t *testing.T) {
	roundTrip(t, recordOf(t, withArea(after(), 100))) // kid has 0

	if stored := roundTrip(t, recordOf(t, after())); strings.Contains(stored, "area") {
		t.Errorf("a case with no area is stored as %s", stored)
	}
}
