package main

import (
	"os"
	"os/exec"
	"path/filepath"
	"strings"
	"testing"
)

// These run the planner, and say what to expect of it.

// The tests run their own program as the planner, to see its exit code and both of its outputs.
func TestMain(m *testing.M) {
	if os.Getenv("RUN_AS_PLANNER") != "" {
		main()
		return
	}
	os.Exit(m.Run())
}

type outcome struct {
	code           int
	stdout, stderr string
}

// runPlanner gives the planner a file called post.json.
func runPlanner(t *testing.T, text string) outcome {
	t.Helper()
	program, err := os.Executable()
	if err != nil {
		t.Fatal(err)
	}
	var stdout, stderr strings.Builder
	planner := exec.Command(program, "post.json")
	planner.Dir, planner.Env = t.TempDir(), append(os.Environ(), "RUN_AS_PLANNER=1")
	planner.Stdout, planner.Stderr = &stdout, &stderr
	if err := os.WriteFile(filepath.Join(planner.Dir, "post.json"), []byte(text), 0o600); err != nil {
		t.Fatal(err)
	}
	if err := planner.Run(); planner.ProcessState == nil {
		t.Fatal(err)
	}
	return outcome{planner.ProcessState.ExitCode(), stdout.String(), stderr.String()}
}

func expectRefusal(t *testing.T, text, why string) {
	t.Helper()
	want := outcome{code: 1, stderr: "planner: post.json: " + why + "\n"}
	if got := runPlanner(t, text); got != want {
		t.Errorf("got  %#v\nwant %#v", got, want)
	}
}

func expectFirstLine(t *testing.T, text, line string) {
	t.Helper()
	got := runPlanner(t, text)
	if got.code != 0 || got.stderr != "" || !strings.HasPrefix(got.stdout, line+"\n") {
		t.Errorf("got  %#v\nwant %q", got, line)
	}
}

// expectLines expects the report to have these whole lines, one after another.
func expectLines(t *testing.T, text string, lines ...string) {
	t.Helper()
	want := "\n" + strings.Join(lines, "\n") + "\n"
	if got := runPlanner(t, text); got.code != 0 || got.stderr != "" || !strings.Contains("\n"+got.stdout, want) {
		t.Errorf("got  %#v\nwant %q", got, want)
	}
}

func expectReleaseToStand(t *testing.T, text, truck string) {
	t.Helper()
	want := outcome{stdout: truck + `: arrived Mon 00:00, left Mon 05:00 after 5h00
  Mon 00:00    5h00  review: release

Where the time went:
     5h00  review: customs
`}
	if got := runPlanner(t, text); got != want {
		t.Errorf("got  %#v\nwant %#v", got, want)
	}
}
