package main

import (
	"strings"
	"testing"
)

const (
	greenLane = `{"name": "green", "cargoes": ["fuel"], "spaces": 1}`
	lanePost  = `{"yardSpaces": 2, "until": 1440, "lanes": [` + greenLane + `],
 "offices": [{"name": "customs", "officers": 1, "hours": [{"opens": 0, "closes": 10080}]},
  {"name": "lab", "officers": 2, "hours": [{"opens": 0, "closes": 10080}]}],
 "approvals": [{"name": "entry", "office": "customs", "minutes": 30, "documents": ["invoice"]},
  {"name": "test", "office": "lab", "minutes": 300, "documents": ["sample form"]}],
 "cargoes": [{"name": "fuel", "approvals": ["entry"]}, {"name": "tea", "approvals": ["entry"]},
  {"name": "maize", "approvals": ["test"]}],
 "trucks": [{"name": "M1", "cargo": "maize", "arrives": 0}, {"name": "M2", "cargo": "maize", "arrives": 10},
  {"name": "F1", "cargo": "fuel", "arrives": 20}]}`
)

// lanePostWith takes pairs of a text and what to put in its place.
func lanePostWith(changes ...string) string { return strings.NewReplacer(changes...).Replace(lanePost) }

// expectLines expects the report to have these whole lines, one after another.
func expectLines(t *testing.T, text string, lines ...string) {
	t.Helper()
	want := "\n" + strings.Join(lines, "\n") + "\n"
	if got := runPlanner(t, text); got.code != 0 || got.stderr != "" || !strings.Contains("\n"+got.stdout, want) {
		t.Errorf("got  %#v\nwant %q", got, want)
	}
}

func TestAGreenLane(t *testing.T) {
	expectLines(t, lanePost,
		"M2: arrived Mon 00:10, left Mon 10:00 after 9h50",
		"  Mon 00:10    4h50  yard full until M1 left",
		"  Mon 05:00    5h00  review: test",
		"",
		"F1: arrived Mon 00:20, left Mon 00:50 after 0h30, in green's space",
		"  Mon 00:20    0h30  review: entry",
		"",
		"Yard blocked from Mon 00:10 to Mon 05:00, with up to 1 on the road",
		"Lane green: trucks 1, mean stay 0h30, longest 0h30, idle 4h20",
		"No lane: trucks 2, mean stay 7h25, longest 9h50",
		"Where the time went:")
}

func TestUnfinishedStaysAndALaneWithNoTrucks(t *testing.T) {
	blue := `{"name": "blue", "cargoes": ["tea"], "spaces": 0}`
	text := lanePostWith(`1440`, `200`, greenLane, greenLane+", "+blue)
	expectLines(t, text, "M2: arrived Mon 00:10, still here after 3h10")
	expectLines(t, text,
		"Lane green: trucks 1, mean stay 0h30, longest 0h30, idle 2h40",
		"Lane blue: trucks 0, mean stay 0h00, longest 0h00, idle 0h00",
		"No lane: trucks 2, mean stay 3h15, longest 3h20")
	expectLines(t, lanePostWith(`1440`, `40`), "F1: arrived Mon 00:20, still here after 0h20, in green's space")
}

// M2 and F1 carry fuel here, and their stays are 30 and 49 minutes.
func TestALaneCountsItsTrucksInSharedSpacesAndRoundsDown(t *testing.T) {
	text := lanePostWith(`"yardSpaces": 2`, `"yardSpaces": 3`,
		`"maize", "arrives": 10`, `"fuel", "arrives": 10`, `"arrives": 20`, `"arrives": 21`)
	expectLines(t, text, "F1: arrived Mon 00:21, left Mon 01:10 after 0h49")
	expectLines(t, text, "Lane green: trucks 2, mean stay 0h39, longest 0h49, idle 0h00")
}

func TestALaneHasPriorityOnlyIfItSaysSo(t *testing.T) {
	changes := []string{`"yardSpaces": 2`, `"yardSpaces": 4`, `"cargo": "maize"`, `"cargo": "tea"`}
	expectLines(t, lanePostWith(changes...), "F1: arrived Mon 00:20, left Mon 01:30 after 1h10, in green's space")
	expectLines(t, lanePostWith(append(changes, `"spaces": 1`, `"spaces": 1, "isPriority": true`)...),
		"F1: arrived Mon 00:20, left Mon 01:00 after 0h40, in green's space")
}

func TestBadLanesAreRefused(t *testing.T) {
	expectRefusal(t, lanePostWith(`"spaces": 1`, `"spaces": 3`),
		"out of range: with lane 'green', more spaces are reserved than the yard's 2")
	expectRefusal(t, lanePostWith(greenLane, greenLane+`, {"name": "blue", "cargoes": ["fuel"], "spaces": 0}`),
		"duplicate name: cargo 'fuel' is in two lanes, 'green' and 'blue'")
	expectRefusal(t, lanePostWith(`"spaces": 1`, `"spaces": 2`),
		"out of range: truck 'M1' could use no space, since all are reserved for other cargoes")
	expectRefusal(t, lanePostWith(`, "spaces": 1`, ``), `lane 1 has no "spaces"`)
}

func TestEveryTruckMayBeInALane(t *testing.T) {
	expectLines(t, lanePostWith(`"spaces": 1`, `"spaces": 2`, `"cargo": "maize"`, `"cargo": "fuel"`),
		"No lane: trucks 0, mean stay 0h00, longest 0h00")
}

func TestAnEmptyListOfLanesIsTheSameAsNone(t *testing.T) {
	want := runPlanner(t, lanePostWith(`"lanes": [`+greenLane+`],`, ``))
	if want.code != 0 || strings.Contains(strings.ToLower(want.stdout), "lane") {
		t.Fatalf("got %#v", want)
	}
	for _, empty := range []string{`null`, `[]`} {
		if got := runPlanner(t, lanePostWith(`[`+greenLane+`]`, empty)); got != want {
			t.Errorf("got  %#v\nwant %#v", got, want)
		}
	}
}
