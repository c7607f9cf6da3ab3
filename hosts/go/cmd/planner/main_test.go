package main

import (
	"encoding/json"
	"errors"
	"os"
	"strings"
	"testing"

	"borderpost"
)

// These test the command as a whole, and how it passes on the library's refusals.

func TestSample(t *testing.T) {
	want, err := os.ReadFile("sample.txt")
	if err != nil {
		t.Fatal(err)
	}
	var got strings.Builder
	if err := plan("sample.json", &got); err != nil || got.String() != string(want) {
		t.Errorf("got %v and:\n%s", err, got.String())
	}
}

func TestTheSampleReadsAsItStandsAndAsGoWritesIt(t *testing.T) {
	sample, sampleErr := os.ReadFile("sample.json")
	report, reportErr := os.ReadFile("sample.txt")
	var scenario borderpost.Scenario
	readErr := json.Unmarshal(sample, &scenario)
	rewritten, writeErr := json.Marshal(scenario)
	if err := errors.Join(sampleErr, reportErr, readErr, writeErr); err != nil {
		t.Fatal(err)
	}
	expectReport(t, post(sample), string(report))
	expectReport(t, post(rewritten), string(report))
}

func TestTheTeaPost(t *testing.T) {
	expectFirstLines(t, teaPost, "A: arrived Mon 10:00, left Mon 10:30 after 0h30")
}

func TestThePlannerNeedsOneFileThatExists(t *testing.T) {
	usage := outcome{code: 2, stderr: "usage: planner SCENARIO.json\n"}
	for args, want := range map[string]outcome{
		"":                        usage,
		"sample.json sample.json": usage,
		"none.json":               {code: 1, stderr: "planner: open none.json: no such file or directory\n"},
	} {
		if got := runIn(t, ".", strings.Fields(args)...); got != want {
			t.Errorf("with %q, got  %#v\nwant %#v", args, got, want)
		}
	}
}

func TestARefusalIsOneLineWhateverItQuotes(t *testing.T) {
	expectRefusal(t, teaPost.with(`"arrives"`, `"arr\nives"`), `truck 1 has an unknown key, "arr\nives"`)
	expectRefusal(t, teaPost.with(`"cargo": "tea"`, `"cargo": "te\r\na"`),
		`unknown name: truck 'A' names an unknown cargo, 'te\r\na'`)
}

func TestBadLanesAreRefused(t *testing.T) {
	expectRefusal(t, lanePost.with(`"spaces": 1`, `"spaces": 3`),
		"out of range: with lane 'green', more spaces are reserved than the yard's 2")
	expectRefusal(t, lanePost.with(greenLane, greenLane+`, {"name": "blue", "cargoes": ["fuel"], "spaces": 0}`),
		"duplicate name: cargo 'fuel' is in two lanes, 'green' and 'blue'")
	expectRefusal(t, lanePost.with(`"spaces": 1`, `"spaces": 2`),
		"out of range: truck 'M1' could use no space, since all are reserved for other cargoes")
	expectRefusal(t, lanePost.with(`, "spaces": 1`, ``), `lane 1 has no "spaces"`)
}

func TestBadGateShiftsAreRefused(t *testing.T) {
	expectRefusal(t, eveningPost.withKey("gateHours", `[{"opens": 600, "closes": 600}]`),
		"out of range: a closing time of the gate is 600, and has to be at least 601")
	expectRefusal(t, eveningPost.withKey("gateHours", `[{"opens": 360, "closes": 1080}, {"opens": 1800}]`),
		`gate shift 2 has no "closes"`)
}
