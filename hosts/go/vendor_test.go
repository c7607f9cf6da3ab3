package borderpost

import (
	"io/fs"
	"os"
	"os/exec"
	"path/filepath"
	"strings"
	"testing"
)

func must(t *testing.T, err error) {
	t.Helper()
	if err != nil {
		t.Fatal(err)
	}
}

// goIn runs a go command in a folder, and returns what it prints.
func goIn(t *testing.T, folder string, args ...string) string {
	t.Helper()
	var stderr strings.Builder
	command := exec.Command("go", args...)
	command.Dir, command.Stderr = folder, &stderr
	command.Env = append(command.Environ(), "GOWORK=off", "GOPROXY=off")
	out, err := command.Output()
	if err != nil {
		t.Fatalf("go %s: %v\n%s", strings.Join(args, " "), err, &stderr)
	}
	return string(out)
}

// vendorInto makes a program a module as README.md says, and leaves it only its vendored copy.
func vendorInto(t *testing.T, program string) {
	t.Helper()
	original := t.TempDir()
	must(t, os.CopyFS(original, os.DirFS(".")))
	goIn(t, program, "mod", "init", "caller")
	goIn(t, program, "mod", "edit", "-require", "borderpost@v0.0.0", "-replace", "borderpost="+original)
	goIn(t, program, "mod", "vendor")
	must(t, os.RemoveAll(original))
}

func TestTheReadmesProgramBuildsFromAVendoredCopy(t *testing.T) {
	t.Parallel()
	readme, err := os.ReadFile("../../README.md")
	must(t, err)
	_, source, _ := strings.Cut(string(readme), "```go\n")
	source, _, _ = strings.Cut(source, "```")

	program := t.TempDir()
	must(t, os.WriteFile(filepath.Join(program, "main.go"), []byte(source), 0o600))
	vendorInto(t, program)
	if got := goIn(t, program, "run", "-mod=vendor", "."); got != "office closed 60\ninspection 45\n" {
		t.Errorf("got %q", got)
	}
}

// Go leaves a subfolder's files out unless it's told of them, and Stet decides what's in lib.
func TestAVendoredCopyHasEveryFileAndGivesTheSameReport(t *testing.T) {
	t.Parallel()
	program := t.TempDir()
	must(t, os.CopyFS(program, os.DirFS("cmd/planner")))
	vendorInto(t, program)

	must(t, filepath.WalkDir(".", func(path string, entry fs.DirEntry, err error) error {
		if path == "cmd" {
			return fs.SkipDir
		}
		if err != nil || entry.IsDir() || path == "go.mod" || strings.HasSuffix(path, "_test.go") {
			return err
		}
		if _, err := os.Stat(filepath.Join(program, "vendor", "borderpost", path)); err != nil {
			t.Errorf("%s wasn't vendored", path)
		}
		return nil
	}))

	want, err := os.ReadFile("cmd/planner/sample.txt")
	must(t, err)
	if got := goIn(t, program, "run", "-mod=vendor", ".", "sample.json"); got != string(want) {
		t.Errorf("got:\n%s", got)
	}
}
