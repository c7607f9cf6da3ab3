package main

import "testing"

const dayShifts = `[{"opens": 360, "closes": 1080}, {"opens": 1800, "closes": 2520}]`

// gatePost takes what to add after the scenario's other keys.
func gatePost(more string) string {
	return teaPostWith(`"yardSpaces": 1, "until": 1440`, `"yardSpaces": 2, "until": 2880`,
		`"A"`, `"T1"`, `600}]`, `1060}]`+more)
}

func TestAWaitForTheGate(t *testing.T) {
	want := outcome{stdout: `T1: arrived Mon 17:40, left Tue 06:00 after 12h20
  Mon 17:40    0h30  review: entry
  Mon 18:10   11h50  gate closed

Where the time went:
    11h50  gate closed
     0h30  review: customs
`}
	if got := runPlanner(t, gatePost(`, "gateHours": `+dayShifts)); got != want {
		t.Errorf("got  %#v\nwant %#v", got, want)
	}
}

func TestAGateWithNoShiftsIsAlwaysOpen(t *testing.T) {
	for _, hours := range []string{`, "gateHours": []`, `, "gateHours": null`, ``} {
		expectFirstLine(t, gatePost(hours), "T1: arrived Mon 17:40, left Mon 18:10 after 0h30")
	}
}

func TestBadGateShiftsAreRefused(t *testing.T) {
	expectRefusal(t, gatePost(`, "gateHours": [{"opens": 600, "closes": 600}]`),
		"out of range: a closing time of the gate is 600, and has to be at least 601")
	expectRefusal(t, gatePost(`, "gateHours": [{"opens": 360, "closes": 1080}, {"opens": 1800}]`),
		`gate shift 2 has no "closes"`)
}
