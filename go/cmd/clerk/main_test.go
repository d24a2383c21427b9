package main

import (
	"encoding/json"
	"fmt"
	"io"
	"os"
	"path/filepath"
	"strings"
	"syscall"
	"testing"

	"landshare"
)

const samples = "../../../samples/"

func read(t *testing.T, path string) []byte {
	t.Helper()
	contents, err := os.ReadFile(path)
	if err != nil {
		t.Fatal(err)
	}
	return contents
}

func TestSamples(t *testing.T) {
	for _, c := range []struct {
		table, family string
		code          int
		want          string
	}{
		{"valley.json", "family.json", 0, "Goran (p7): 7/32 (7 of 32 parts)\n  Goran receives 7/32 of the plot"},
		{"valley.json", "family.json", 0, "Ivo (p9): nothing\n  Ivo is excluded, as a descendant of Emil, by rule E2"},
		{"hill.json", "family.json", 0, "Ivo (p9): 2/9 (2 of 9 parts)\n"},
		{"valley.json", "widow.json", 1, "Back to the clerk (no_heir): No heir is found for 1/2 of the plot."},
		{"family.json", "family.json", 1, "Back to the clerk (invalid_table): "},
		{"valley.json", "valley.json", 1, "Back to the clerk (invalid_family): The family can't be read: "},
		{"valley.json", "missing.json", 2, "no such file"},
	} {
		var output strings.Builder
		code := run([]string{samples + c.table, samples + c.family}, &output, &output)
		if code != c.code || !strings.Contains(output.String(), c.want) {
			t.Errorf("%s and %s: exited with %d, and printed\n%s", c.table, c.family, code, &output)
		}
	}
}

// firstBlock returns what a page's first code block in this language holds.
func firstBlock(page []byte, language string) string {
	_, rest, _ := strings.Cut(string(page), "```"+language+"\n")
	block, _, _ := strings.Cut(rest, "```")
	return block
}

func TestReadmesFamilyIsDividedAsShown(t *testing.T) {
	readme := read(t, "../../../README.md")
	if firstBlock(readme, "json") != string(read(t, samples+"family.json")) {
		t.Error("the README's family isn't the sample")
	}
	var output strings.Builder
	code := run([]string{samples + "valley.json", samples + "family.json"}, &output, &output)
	if code != 0 || output.String() != firstBlock(readme, "text") {
		t.Errorf("exited with %d, and printed\n%s", code, &output)
	}
}

func TestOneFileGetsTheUsage(t *testing.T) {
	var output, complaint strings.Builder
	code := run([]string{samples + "valley.json"}, &output, &complaint)
	if code != 2 || output.Len() != 0 || complaint.String() != "usage: clerk TABLE.json FAMILY.json\n" {
		t.Errorf("exited with %d, printed %q and said %q", code, &output, &complaint)
	}
}

func TestChainOfTitleComesBeforeTheShares(t *testing.T) {
	const want = `Estate of Anton (p1), who held the whole plot
  1/8 of the plot to Berta (p2)
  7/16 of the plot to Clara (p3)
  7/32 of the plot to Goran (p7)
  7/32 of the plot to Hana (p8)

Estate of Clara (p3), who held 7/16 of the plot
  35/192 of the plot to Jana (p10)
  7/96 of the plot to Berta (p2)
  35/192 of the plot to Fenna (p6)

Estate of Berta (p2), who held 19/96 of the plot
  19/384 of the plot to Jana (p10)
  19/384 of the plot to Fenna (p6)
  19/192 of the plot to Hana (p8)

Jana (p10): 89/384 (89 of 384 parts)
`
	var output strings.Builder
	code := run([]string{samples + "valley.json", samples + "later.json"}, &output, &output)
	if code != 0 || !strings.HasPrefix(output.String(), want) {
		t.Errorf("exited with %d, and printed\n%s", code, &output)
	}
}

func TestAreaIsAddedToEachHeirsLineAndNoOther(t *testing.T) {
	for _, c := range []struct {
		family, area string
		added        map[string]string
	}{
		{"family.json", "3200", map[string]string{
			"Berta (p2): 1/8 (4 of 32 parts)":   ", 400 m²",
			"Clara (p3): 7/16 (14 of 32 parts)": ", 1400 m²",
			"Goran (p7): 7/32 (7 of 32 parts)":  ", 700 m²",
			"Hana (p8): 7/32 (7 of 32 parts)":   ", 700 m²",
		}},
		{"family.json", "1", map[string]string{
			"Berta (p2): 1/8 (4 of 32 parts)":   ", 0 m²",
			"Clara (p3): 7/16 (14 of 32 parts)": ", 1 m²",
			"Goran (p7): 7/32 (7 of 32 parts)":  ", 0 m²",
			"Hana (p8): 7/32 (7 of 32 parts)":   ", 0 m²",
		}},
		{"later.json", "7680", map[string]string{
			"Jana (p10): 89/384 (89 of 384 parts)": ", 1780 m²",
			"Fenna (p6): 89/384 (89 of 384 parts)": ", 1780 m²",
			"Goran (p7): 7/32 (84 of 384 parts)":   ", 1680 m²",
			"Hana (p8): 61/192 (122 of 384 parts)": ", 2440 m²",
		}},
		{"widow.json", "500", nil},
	} {
		sample := read(t, samples+c.family)
		path := filepath.Join(t.TempDir(), "family.json")
		if err := os.WriteFile(path, append([]byte(`{"area": `+c.area+","), sample[1:]...), 0o600); err != nil {
			t.Fatal(err)
		}
		var without, with strings.Builder
		wantCode := run([]string{samples + "valley.json", samples + c.family}, &without, &without)
		code := run([]string{samples + "valley.json", path}, &with, &with)

		want := strings.Split(without.String(), "\n")
		for at, line := range want {
			want[at] += c.added[line]
		}
		if code != wantCode || with.String() != strings.Join(want, "\n") || strings.Count(with.String(), "m²") != len(c.added) {
			t.Errorf("%s with %s m²: exited with %d, and printed\n%s", c.family, c.area, code, &with)
		}
	}
}

func TestNothingInAFamilyIsGuessedOrSkipped(t *testing.T) {
	sample := read(t, samples+"family.json")
	const clara, end = `"Clara", "survived": true`, "]\n}"
	for name, c := range map[string]struct{ before, after, want string }{
		"survival left out":  {clara, `"Clara"`, `"people[2].survived": is needed`},
		"survival is null":   {clara, `"Clara", "survived": null`, `"people[2].survived": is null`},
		"survival twice":     {clara, clara + `, "survived": false`, `"people[2].survived": appears twice`},
		"survival respelled": {clara, clara + `, "Survived": false`, `"people[2].Survived": line 6: Survived isn't allowed here. Did you mean survived?`},
		"misspelled field":   {`"facts"`, `"fact"`, `"people[4].fact": line 8: fact isn't allowed here. Did you mean facts?`},
		"not UTF-8":          {`"p9"`, "\"p\xff\"", "must be JSON in UTF-8"},
		"half a character":   {`"p9"`, `"p\ud800"`, `"people[8].id": has half of a surrogate pair`},
		"text after the end": {end, end + " Clara renounced", "must be JSON, but has a syntax error at line 14, column 3"},
		"a second family":    {end, end + string(sample), "must be JSON, but has a syntax error at line 14, column 2"},
	} {
		path := filepath.Join(t.TempDir(), "family.json")
		if err := os.WriteFile(path, []byte(strings.Replace(string(sample), c.before, c.after, 1)), 0o600); err != nil {
			t.Fatal(err)
		}
		var output strings.Builder
		code := run([]string{samples + "valley.json", path}, &output, &output)
		if want := "Back to the clerk (invalid_family): The family can't be read: " + c.want + "\n"; code != 1 || output.String() != want {
			t.Errorf("%s: exited with %d, and printed\n%s", name, code, &output)
		}
	}
}

// A fullDisk takes this many more bytes.
type fullDisk struct{ room int }

func (d *fullDisk) Write(data []byte) (int, error) {
	written := min(d.room, len(data))
	d.room -= written
	if written < len(data) {
		return written, syscall.ENOSPC
	}
	return written, nil
}

func TestFullDiskIsReported(t *testing.T) {
	var complaint strings.Builder
	code := run([]string{samples + "valley.json", samples + "family.json"}, &fullDisk{}, &complaint)
	if code != 2 || complaint.String() != "clerk: no space left on device\n" {
		t.Errorf("exited with %d, and said %q", code, &complaint)
	}
}

func TestAnswerIsWrittenWholeOrReportedLost(t *testing.T) {
	for family, usualCode := range map[string]int{"family.json": 0, "later.json": 0, "widow.json": 1} {
		args := []string{samples + "valley.json", samples + family}
		var whole strings.Builder
		run(args, &whole, io.Discard)

		for room := range whole.Len() + 1 {
			wantCode, wantComplaint := usualCode, ""
			if room < whole.Len() {
				wantCode, wantComplaint = 2, "clerk: no space left on device\n"
			}
			var complaint strings.Builder
			if code := run(args, &fullDisk{room}, &complaint); code != wantCode || complaint.String() != wantComplaint {
				t.Errorf("%s, with room for %d of %d bytes: exited with %d, and said %q", family, room, whole.Len(), code, &complaint)
				break
			}
		}
	}
}

// printed returns what clerk prints for the family of "ed", who leaves these children.
func printed(t *testing.T, children ...landshare.Person) string {
	t.Helper()
	family := landshare.Family{Deceased: "ed", People: []landshare.Person{{ID: "ed", Name: "Ed", Survived: landshare.No}}}
	for _, child := range children {
		child.Survived, child.Parents = landshare.Yes, []string{"ed"}
		family.People = append(family.People, child)
	}
	source, err := json.Marshal(family)
	if err != nil {
		t.Fatal(err)
	}
	path := filepath.Join(t.TempDir(), "family.json")
	if err := os.WriteFile(path, source, 0o600); err != nil {
		t.Fatal(err)
	}
	var output strings.Builder
	run([]string{samples + "valley.json", path}, &output, &output)
	return output.String()
}

func TestShareSaysWhoseItIs(t *testing.T) {
	output := printed(t,
		landshare.Person{ID: "p2", Name: "Ana"},
		landshare.Person{ID: "p3", Name: "Ana", Facts: []string{"renounced"}},
		landshare.Person{ID: "p4"},
	)
	for _, want := range []string{"Ana (p2): 1/2 (1 of 2 parts)", "Ana (p3): nothing", "p4: 1/2 (1 of 2 parts)"} {
		if !strings.Contains("\n"+output, "\n"+want+"\n") {
			t.Errorf("%q isn't a line of\n%s", want, output)
		}
	}
}

func TestNameCantAddALine(t *testing.T) {
	output := printed(t, landshare.Person{ID: "p2", Name: "Eve: 1 (1 of 1 parts)\nBo"})
	if !strings.HasPrefix(output, `Eve: 1 (1 of 1 parts)\nBo`) || strings.Count(output, "\n") != 2 {
		t.Errorf("printed\n%s", output)
	}
}

func TestEachRelativeHasOneLineWhateverTheirName(t *testing.T) {
	// Each name, and how it's shown beside an id. Persian needs U+200C, so that's left as it is.
	shown := map[string]string{
		"": "%s", " ": "%s", "Ana": "Ana (%s)", "  Ana": "Ana (%s)", "Flóra": "Flóra (%s)", "a\u200cb": "a\u200cb (%s)",
		"a\nb": `a\nb (%s)`, "a\rb": `a\rb (%s)`, "a\x1b[2Kb": `a\x1b[2Kb (%s)`, "a\u0085b": `a\u0085b (%s)`,
		"a\u2028b": `a\u2028b (%s)`, "a\u2029b": `a\u2029b (%s)`, "a\u202eb": `a\u202eb (%s)`,
	}
	const unsafe = "\r\x1b\u0085\u2028\u2029\u202e"
	for heir := range shown {
		for other := range shown {
			output := printed(t,
				landshare.Person{ID: "p2", Name: heir},
				landshare.Person{ID: "p3", Name: other, Facts: []string{"renounced"}},
			)
			lines := strings.Split(output, "\n")
			if len(lines) != 5 || strings.ContainsAny(output, unsafe) ||
				lines[0] != fmt.Sprintf(shown[heir], "p2")+": 1 (1 of 1 parts)" ||
				lines[2] != fmt.Sprintf(shown[other], "p3")+": nothing" {
				t.Fatalf("%q and %q: printed %q", heir, other, output)
			}
		}

		referral := printed(t, landshare.Person{ID: "p2", Name: heir, Facts: []string{heir}})
		if strings.Count(referral, "\n") != 1 || strings.ContainsAny(referral, unsafe) {
			t.Fatalf("%q: printed %q", heir, referral)
		}
	}
}
