package main

import (
	"os"
	"os/exec"
	"path/filepath"
	"strings"
	"testing"
)

// These run the planner, and say what to expect of it.

// The tests run their own program as the planner, to see its exit code and both of its outputs.
func TestMain(m *testing.M) {
	if os.Getenv("RUN_AS_PLANNER") != "" {
		main()
		return
	}
	os.Exit(m.Run())
}

func readFile(t *testing.T, path string) string {
	t.Helper()
	data, err := os.ReadFile(path)
	if err != nil {
		t.Fatal(err)
	}
	return string(data)
}

type outcome struct {
	code           int
	stdout, stderr string
}

// runIn runs the planner in a folder, with these arguments.
func runIn(t *testing.T, folder string, args ...string) outcome {
	t.Helper()
	program, err := os.Executable()
	if err != nil {
		t.Fatal(err)
	}
	var stdout, stderr strings.Builder
	planner := exec.Command(program, args...)
	planner.Dir, planner.Env = folder, append(os.Environ(), "RUN_AS_PLANNER=1")
	planner.Stdout, planner.Stderr = &stdout, &stderr
	if err := planner.Run(); planner.ProcessState == nil {
		t.Fatal(err)
	}
	return outcome{planner.ProcessState.ExitCode(), stdout.String(), stderr.String()}
}

// runPlanner gives the planner a file called post.json.
func runPlanner(t *testing.T, file post) outcome {
	t.Helper()
	folder := t.TempDir()
	if err := os.WriteFile(filepath.Join(folder, "post.json"), []byte(file), 0o600); err != nil {
		t.Fatal(err)
	}
	return runIn(t, folder, "post.json")
}

func expectOutcome(t *testing.T, file post, want outcome) {
	t.Helper()
	if got := runPlanner(t, file); got != want {
		t.Errorf("got  %#v\nwant %#v", got, want)
	}
}

func expectRefusal(t *testing.T, file post, why string) {
	t.Helper()
	expectOutcome(t, file, outcome{code: 1, stderr: "planner: post.json: " + why + "\n"})
}

func expectReport(t *testing.T, file post, report string) {
	t.Helper()
	expectOutcome(t, file, outcome{stdout: report})
}

// expectFirstLines expects the report to begin with these whole lines.
func expectFirstLines(t *testing.T, file post, lines ...string) {
	t.Helper()
	want := strings.Join(lines, "\n") + "\n"
	if got := runPlanner(t, file); got.code != 0 || got.stderr != "" || !strings.HasPrefix(got.stdout, want) {
		t.Errorf("got  %#v\nwant %q", got, want)
	}
}

// expectLines expects the report to have these whole lines, one after another.
func expectLines(t *testing.T, file post, lines ...string) {
	t.Helper()
	want := "\n" + strings.Join(lines, "\n") + "\n"
	if got := runPlanner(t, file); got.code != 0 || got.stderr != "" || !strings.Contains("\n"+got.stdout, want) {
		t.Errorf("got  %#v\nwant %q", got, want)
	}
}

// expectReleaseToStand expects the report that twoPapers gets if its documents are told apart.
func expectReleaseToStand(t *testing.T, file post, truck string) {
	t.Helper()
	expectReport(t, file, truck+`: arrived Mon 00:00, left Mon 05:00 after 5h00
  Mon 00:00    5h00  review: release

Where the time went:
     5h00  review: customs
`)
}
