package main

import (
	"strings"
	"testing"
)

func TestSamples(t *testing.T) {
	const samples = "../../../samples/"
	for _, c := range []struct {
		table, family string
		code          int
		want          string
	}{
		{"valley.json", "family.json", 0, "Goran: 7/32 (7 of 32 parts)\n  Goran receives 7/32 of the plot"},
		{"valley.json", "family.json", 0, "Ivo: nothing\n  Ivo is excluded, as a descendant of Emil, by rule E2"},
		{"hill.json", "family.json", 0, "Ivo: 2/9 (2 of 9 parts)\n"},
		{"valley.json", "widow.json", 1, "Back to the clerk (no_heir): No heir is found for 1/2 of the plot."},
		{"family.json", "family.json", 1, "Back to the clerk (invalid_table): "},
		{"valley.json", "valley.json", 2, "unknown field"},
		{"valley.json", "missing.json", 2, "no such file"},
	} {
		var output strings.Builder
		code := run([]string{samples + c.table, samples + c.family}, &output, &output)
		if code != c.code || !strings.Contains(output.String(), c.want) {
			t.Errorf("%s and %s: exited with %d, and printed\n%s", c.table, c.family, code, &output)
		}
	}
}
