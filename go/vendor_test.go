package landshare

import (
	"fmt"
	"os"
	"os/exec"
	"path/filepath"
	"strings"
	"testing"
)

// runGo runs the go command in a folder, and returns what it printed.
func runGo(t *testing.T, folder string, args ...string) string {
	t.Helper()
	var problems strings.Builder
	command := exec.Command("go", args...)
	command.Dir, command.Stderr = folder, &problems
	output, err := command.Output()
	if err != nil {
		t.Fatalf("go %s: %v\n%s", strings.Join(args, " "), err, &problems)
	}
	return string(output)
}

// vendoredService sets up a service as README.md says, vendors its dependencies and returns its folder.
func vendoredService(t *testing.T, source string) string {
	t.Helper()
	library, err := os.Getwd()
	if err != nil {
		t.Fatal(err)
	}
	service := t.TempDir()
	module := fmt.Sprintf("module service\ngo 1.22\nrequire landshare v0.0.0\nreplace landshare => %q\n", library)
	for name, contents := range map[string]string{"go.mod": module, "main.go": source} {
		if err := os.WriteFile(filepath.Join(service, name), []byte(contents), 0o644); err != nil {
			t.Fatal(err)
		}
	}
	runGo(t, service, "mod", "vendor")
	return service
}

func TestVendoredServiceRunsTheReadmesExample(t *testing.T) {
	_, example, _ := strings.Cut(read(t, "../README.md"), "```go\n")
	example, _, _ = strings.Cut(example, "```")
	service := vendoredService(t, fmt.Sprintf(`package main
		import ("errors"; "fmt"; "landshare")
		func example(table []byte) error { %s; return nil }
		func main() { if err := example([]byte(%q)); err != nil { panic(err) } }`, example, valley(t)))

	if got := runGo(t, service, "run", "-mod=vendor", "."); got != "Berta 1/8\nClara 7/8\n" {
		t.Errorf("got %q", got)
	}
}

// With the very same files, a vendored build gives the same answers.
func TestVendoringKeepsAllThatStetBuilt(t *testing.T) {
	service := vendoredService(t, `package main; import _ "landshare"; func main() {}`)
	err := filepath.WalkDir("lib", func(path string, entry os.DirEntry, err error) error {
		if err != nil || entry.IsDir() {
			return err
		}
		vendored, err := os.ReadFile(filepath.Join(service, "vendor", "landshare", path))
		if err != nil || string(vendored) != read(t, path) {
			t.Errorf("%s isn't vendored as it was built", path)
		}
		return nil
	})
	if err != nil {
		t.Fatal(err)
	}
}
