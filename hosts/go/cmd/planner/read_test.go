package main

import (
	"encoding/json"
	"errors"
	"os"
	"os/exec"
	"path/filepath"
	"strings"
	"testing"
	"time"

	"borderpost"
)

// The tests run their own program as the planner, to see its exit code and both of its outputs.
func TestMain(m *testing.M) {
	if os.Getenv("RUN_AS_PLANNER") != "" {
		main()
		return
	}
	os.Exit(m.Run())
}

type outcome struct {
	code           int
	stdout, stderr string
}

// runPlanner gives the planner a file called post.json.
func runPlanner(t *testing.T, text string) outcome {
	t.Helper()
	program, err := os.Executable()
	if err != nil {
		t.Fatal(err)
	}
	var stdout, stderr strings.Builder
	planner := exec.Command(program, "post.json")
	planner.Dir, planner.Env = t.TempDir(), append(os.Environ(), "RUN_AS_PLANNER=1")
	planner.Stdout, planner.Stderr = &stdout, &stderr
	if err := os.WriteFile(filepath.Join(planner.Dir, "post.json"), []byte(text), 0o600); err != nil {
		t.Fatal(err)
	}
	if err := planner.Run(); planner.ProcessState == nil {
		t.Fatal(err)
	}
	return outcome{planner.ProcessState.ExitCode(), stdout.String(), stderr.String()}
}

func expectRefusal(t *testing.T, text, why string) {
	t.Helper()
	want := outcome{code: 1, stderr: "planner: post.json: " + why + "\n"}
	if got := runPlanner(t, text); got != want {
		t.Errorf("got  %#v\nwant %#v", got, want)
	}
}

func expectFirstLine(t *testing.T, text, line string) {
	t.Helper()
	got := runPlanner(t, text)
	if got.code != 0 || got.stderr != "" || !strings.HasPrefix(got.stdout, line+"\n") {
		t.Errorf("got  %#v\nwant %q", got, line)
	}
}

const teaPost = `{"yardSpaces": 1, "until": 1440,
 "offices": [{"name": "customs", "officers": 1, "hours": [{"opens": 0, "closes": 10080}]}],
 "approvals": [{"name": "entry", "office": "customs", "minutes": 30, "documents": ["invoice"]}],
 "cargoes": [{"name": "tea", "approvals": ["entry"]}],
 "trucks": [{"name": "A", "cargo": "tea", "arrives": 600}]}`

// teaPostWith takes pairs of a text and what to put in its place.
func teaPostWith(changes ...string) string { return strings.NewReplacer(changes...).Replace(teaPost) }

func TestTheTeaPost(t *testing.T) {
	expectFirstLine(t, teaPost, "A: arrived Mon 10:00, left Mon 10:30 after 0h30")
}

func TestASecondListOfTrucksIsRefused(t *testing.T) {
	text := teaPostWith(`600}]`, `600, "lodged": [{"document": "invoice", "at": 900}]}],
		"trucks": [{"name": "B", "cargo": "tea", "arrives": 610}]`)
	expectRefusal(t, text, `the scenario has "trucks" twice`)
}

func TestASecondArrivalIsRefused(t *testing.T) {
	expectRefusal(t, teaPostWith(`600`, `600, "Arrives": 700`), `truck 1 has "arrives" twice`)
}

func TestARefusalSaysWhereAFileIsMalformed(t *testing.T) {
	for _, slip := range []struct{ old, new, why string }{
		{`600`, `"600"`, `"arrives" in truck 1 has to be a whole number`},
		{`600`, `600.0`, `"arrives" in truck 1 has to be a whole number`},
		{`600`, `9223372036854775808`, `"arrives" in truck 1 is out of range`},
		{`"A"`, `1`, `"name" in truck 1 has to be a string`},
		{`30`, `30, "isInspection": 1`, `"isInspection" in approval 1 has to be true or false`},
		{`["entry"]`, `"entry"`, `"approvals" in cargo 1 has to be a list`},
		{`["entry"]`, `["entry", 2]`, `approval 2 of cargo 1, in "approvals", has to be a string`},
		{`600`, `600, "lodged": [[]]`, `lodged document 1 of truck 1, in "lodged", has to be an object`},
		{teaPost, `null`, `the scenario has to be an object`},
		{`600}]}`, `600}`, `unexpected EOF`},
		{`600}]}`, `600}]} {}`, `there's more after the scenario`},
	} {
		expectRefusal(t, teaPostWith(slip.old, slip.new), slip.why)
	}
}

func TestATruckNeedsAnArrival(t *testing.T) {
	for _, truck := range []string{`{"name": "B", "cargo": "tea"}`, `{"name": "B", "cargo": "tea", "arrives": null}`} {
		expectRefusal(t, teaPostWith(`600}`, `600}, `+truck), `truck 2 has no "arrives"`)
	}
}

func TestAFilingNeedsATime(t *testing.T) {
	expectRefusal(t, teaPostWith(`600`, `600, "lodged": [{"document": "invoice"}]`),
		`lodged document 1 of truck 1 has no "at"`)
	expectRefusal(t, teaPostWith(`600`, `600, "corrections": [{"document": "invoice"}]`),
		`correction 1 of truck 1 has no "at"`)
}

func TestACargoNeedsAListOfApprovalsEvenIfItIsEmpty(t *testing.T) {
	expectRefusal(t, teaPostWith(`, "approvals": ["entry"]`, ``), `cargo 1 has no "approvals"`)
	for _, empty := range []string{`[]`, `null`} {
		expectFirstLine(t, teaPostWith(`["entry"]`, empty), "A: arrived Mon 10:00, left Mon 10:00 after 0h00")
	}
}

func TestAShiftNeedsAnOpening(t *testing.T) {
	expectRefusal(t, teaPostWith(`"opens": 0, "closes": 10080`, `"closes": 1020`), `shift 1 of office 1 has no "opens"`)
}

func TestANullItemIsRefused(t *testing.T) {
	expectRefusal(t, teaPostWith(`["invoice"]`, `["invoice", null]`),
		`document 2 of approval 1, in "documents", has to be a string`)
}

func TestAZeroThatIsWrittenOutIsKept(t *testing.T) {
	text := teaPostWith(`30`, `30, "validFor": 0`, `"arrives": 600`, `"lodged": null, "Arrives": 0`)
	expectFirstLine(t, text, "A: arrived Mon 00:00, left Mon 00:30 after 0h30")
}

func TestTheSampleReadsAsItStandsAndAsGoWritesIt(t *testing.T) {
	sample, sampleErr := os.ReadFile("sample.json")
	report, reportErr := os.ReadFile("sample.txt")
	var scenario borderpost.Scenario
	readErr := json.Unmarshal(sample, &scenario)
	rewritten, writeErr := json.Marshal(scenario)
	if err := errors.Join(sampleErr, reportErr, readErr, writeErr); err != nil {
		t.Fatal(err)
	}
	for _, text := range [][]byte{sample, rewritten} {
		if got := runPlanner(t, string(text)); got != (outcome{stdout: string(report)}) {
			t.Errorf("got %#v from %s", got, text)
		}
	}
}

func TestARefusalIsOneLineWhateverItQuotes(t *testing.T) {
	expectRefusal(t, teaPostWith(`"arrives"`, `"arr\nives"`), `truck 1 has an unknown key, "arr\nives"`)
	expectRefusal(t, teaPostWith(`"cargo": "tea"`, `"cargo": "te\r\na"`),
		`unknown name: truck 'A' names an unknown cargo, 'te\r\na'`)
}

// One large file takes about as long as sixteen small ones, or over ten times as long if the time
// grows with the square.
func TestReadingTakesTimeInProportionToSize(t *testing.T) {
	for name, growth := range map[string]struct{ before, repeated string }{
		"trucks":      {`"trucks": [`, `{"name": "B", "cargo": "tea", "arrives": 0}, `},
		"corrections": {`"corrections": [`, `{"document": "invoice", "at": 0}, `},
		"documents":   {`"documents": [`, strings.Repeat(`"bond", `, 5)},
		"a name":      {`"name": "A`, strings.Repeat(`\"a`, 20)},
		"blanks":      {`"until":`, strings.Repeat(" ", 100)},
	} {
		t.Run(name, func(t *testing.T) {
			timeOf := func(reads, repeats int) time.Duration {
				text := teaPostWith(`600`, `600, "corrections": [{"document": "invoice", "at": 0}]`)
				text = strings.Replace(text, growth.before, growth.before+strings.Repeat(growth.repeated, repeats), 1)
				start := time.Now()
				for range reads {
					if _, err := readScenario(strings.NewReader(text)); err != nil {
						t.Fatal(err)
					}
				}
				return time.Since(start)
			}

			var small, large time.Duration
			for range 3 { // A busy machine can slow any one try.
				if small, large = timeOf(16, 3000), timeOf(1, 48_000); large < 5*small {
					return
				}
			}
			t.Errorf("the large file took %v, and the small ones %v", large, small)
		})
	}
}
