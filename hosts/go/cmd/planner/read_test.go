package main

import (
	"strings"
	"testing"
	"time"
)

// These test a file's syntax, keys and values.

func TestMalformedScenariosAreRefused(t *testing.T) {
	for _, text := range []string{``, `{} {}`, `{"until": 1.5}`, `{"approvals": [{"validFr": 5}]}`} {
		if _, err := readScenario(strings.NewReader(text)); err == nil {
			t.Errorf("accepted %q", text)
		}
	}
}

func TestARefusalSaysWhereAFileIsMalformed(t *testing.T) {
	for _, slip := range []struct{ old, new, why string }{
		{`600`, `"600"`, `"arrives" in truck 1 has to be a whole number`},
		{`600`, `600.0`, `"arrives" in truck 1 has to be a whole number`},
		{`600`, `9223372036854775808`, `"arrives" in truck 1 is out of range`},
		{`"A"`, `1`, `"name" in truck 1 has to be a string`},
		{`30`, `30, "isInspection": 1`, `"isInspection" in approval 1 has to be true or false`},
		{`["entry"]`, `"entry"`, `"approvals" in cargo 1 has to be a list`},
		{`["entry"]`, `["entry", 2]`, `approval 2 of cargo 1, in "approvals", has to be a string`},
		{`600`, `600, "lodged": [[]]`, `lodged document 1 of truck 1, in "lodged", has to be an object`},
		{teaPost, `null`, `the scenario has to be an object`},
		{`600}]}`, `600}`, `unexpected EOF`},
		{`600}]}`, `600}]} {}`, `there's more after the scenario`},
	} {
		expectRefusal(t, teaPostWith(slip.old, slip.new), slip.why)
	}
}

func TestASecondListOfTrucksIsRefused(t *testing.T) {
	text := teaPostWith(`600}]`, `600, "lodged": [{"document": "invoice", "at": 900}]}],
		"trucks": [{"name": "B", "cargo": "tea", "arrives": 610}]`)
	expectRefusal(t, text, `the scenario has "trucks" twice`)
}

func TestASecondArrivalIsRefused(t *testing.T) {
	expectRefusal(t, teaPostWith(`600`, `600, "Arrives": 700`), `truck 1 has "arrives" twice`)
}

func TestATruckNeedsAnArrival(t *testing.T) {
	for _, truck := range []string{`{"name": "B", "cargo": "tea"}`, `{"name": "B", "cargo": "tea", "arrives": null}`} {
		expectRefusal(t, teaPostWith(`600}`, `600}, `+truck), `truck 2 has no "arrives"`)
	}
}

func TestAFilingNeedsATime(t *testing.T) {
	expectRefusal(t, teaPostWith(`600`, `600, "lodged": [{"document": "invoice"}]`),
		`lodged document 1 of truck 1 has no "at"`)
	expectRefusal(t, teaPostWith(`600`, `600, "corrections": [{"document": "invoice"}]`),
		`correction 1 of truck 1 has no "at"`)
}

func TestACargoNeedsAListOfApprovalsEvenIfItIsEmpty(t *testing.T) {
	expectRefusal(t, teaPostWith(`, "approvals": ["entry"]`, ``), `cargo 1 has no "approvals"`)
	for _, empty := range []string{`[]`, `null`} {
		expectFirstLine(t, teaPostWith(`["entry"]`, empty), "A: arrived Mon 10:00, left Mon 10:00 after 0h00")
	}
}

func TestAShiftNeedsAnOpening(t *testing.T) {
	expectRefusal(t, teaPostWith(`"opens": 0, "closes": 10080`, `"closes": 1020`), `shift 1 of office 1 has no "opens"`)
}

func TestANullItemIsRefused(t *testing.T) {
	expectRefusal(t, teaPostWith(`["invoice"]`, `["invoice", null]`),
		`document 2 of approval 1, in "documents", has to be a string`)
}

func TestAZeroThatIsWrittenOutIsKept(t *testing.T) {
	text := teaPostWith(`30`, `30, "validFor": 0`, `"arrives": 600`, `"lodged": null, "Arrives": 0`)
	expectFirstLine(t, text, "A: arrived Mon 00:00, left Mon 00:30 after 0h30")
}

func TestALaneHasPriorityOnlyIfItSaysSo(t *testing.T) {
	changes := []string{`"yardSpaces": 2`, `"yardSpaces": 4`, `"cargo": "maize"`, `"cargo": "tea"`}
	expectLines(t, lanePostWith(changes...), "F1: arrived Mon 00:20, left Mon 01:30 after 1h10, in green's space")
	expectLines(t, lanePostWith(append(changes, `"spaces": 1`, `"spaces": 1, "isPriority": true`)...),
		"F1: arrived Mon 00:20, left Mon 01:00 after 0h40, in green's space")
}

func TestAnEmptyListOfLanesIsTheSameAsNone(t *testing.T) {
	want := runPlanner(t, lanePostWith(`"lanes": [`+greenLane+`],`, ``))
	if want.code != 0 || strings.Contains(strings.ToLower(want.stdout), "lane") {
		t.Fatalf("got %#v", want)
	}
	for _, empty := range []string{`null`, `[]`} {
		if got := runPlanner(t, lanePostWith(`[`+greenLane+`]`, empty)); got != want {
			t.Errorf("got  %#v\nwant %#v", got, want)
		}
	}
}

func TestAGateWithNoShiftsIsAlwaysOpen(t *testing.T) {
	for _, hours := range []string{`, "gateHours": []`, `, "gateHours": null`, ``} {
		expectFirstLine(t, gatePost(hours), "T1: arrived Mon 17:40, left Mon 18:10 after 0h30")
	}
}

// One large file takes about as long as sixteen small ones, or over ten times as long if the time
// grows with the square.
func TestReadingTakesTimeInProportionToSize(t *testing.T) {
	for name, growth := range map[string]struct{ before, repeated string }{
		"trucks":      {`"trucks": [`, `{"name": "B", "cargo": "tea", "arrives": 0}, `},
		"corrections": {`"corrections": [`, `{"document": "invoice", "at": 0}, `},
		"documents":   {`"documents": [`, strings.Repeat(`"bond", `, 5)},
		"a name":      {`"name": "A`, strings.Repeat(`\"a`, 20)},
		"blanks":      {`"until":`, strings.Repeat(" ", 100)},
	} {
		t.Run(name, func(t *testing.T) {
			timeOf := func(reads, repeats int) time.Duration {
				text := teaPostWith(`600`, `600, "corrections": [{"document": "invoice", "at": 0}]`)
				text = strings.Replace(text, growth.before, growth.before+strings.Repeat(growth.repeated, repeats), 1)
				start := time.Now()
				for range reads {
					if _, err := readScenario(strings.NewReader(text)); err != nil {
						t.Fatal(err)
					}
				}
				return time.Since(start)
			}

			var small, large time.Duration
			for range 3 { // A busy machine can slow any one try.
				if small, large = timeOf(16, 3000), timeOf(1, 48_000); large < 5*small {
					return
				}
			}
			t.Errorf("the large file took %v, and the small ones %v", large, small)
		})
	}
}
