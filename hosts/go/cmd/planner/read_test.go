package main

import (
	"strings"
	"testing"
	"time"
)

// These test a file's syntax, keys and values.

func TestMalformedScenariosAreRefused(t *testing.T) {
	for _, text := range []string{``, `{} {}`, `{"until": 1.5}`, `{"approvals": [{"validFr": 5}]}`} {
		if _, err := readScenario(strings.NewReader(text)); err == nil {
			t.Errorf("accepted %q", text)
		}
	}
}

func TestARefusalSaysWhereAFileIsMalformed(t *testing.T) {
	const arrives, minutes, approvals = `"arrives": 600`, `"minutes": 30`, `"approvals": ["entry"]`
	for _, slip := range []struct{ old, new, why string }{
		{arrives, `"arrives": "600"`, `"arrives" in truck 1 has to be a whole number`},
		{arrives, `"arrives": 600.0`, `"arrives" in truck 1 has to be a whole number`},
		{arrives, `"arrives": 9223372036854775808`, `"arrives" in truck 1 is out of range`},
		{`"name": "A"`, `"name": 1`, `"name" in truck 1 has to be a string`},
		{minutes, minutes + `, "isInspection": 1`, `"isInspection" in approval 1 has to be true or false`},
		{approvals, `"approvals": "entry"`, `"approvals" in cargo 1 has to be a list`},
		{approvals, `"approvals": ["entry", 2]`, `approval 2 of cargo 1, in "approvals", has to be a string`},
		{arrives, arrives + `, "lodged": [[]]`, `lodged document 1 of truck 1, in "lodged", has to be an object`},
	} {
		expectRefusal(t, teaPost.with(slip.old, slip.new), slip.why)
	}
	expectRefusal(t, `null`, `the scenario has to be an object`)
	expectRefusal(t, teaPost.with(arrives+`}]}`, arrives+`}`), `unexpected EOF`)
	expectRefusal(t, teaPost+` {}`, `there's more after the scenario`)
}

func TestASecondListOfTrucksIsRefused(t *testing.T) {
	file := teaPost.
		with(`"arrives": 600`, `"arrives": 600, "lodged": [{"document": "invoice", "at": 900}]`).
		withKey("trucks", `[{"name": "B", "cargo": "tea", "arrives": 610}]`)
	expectRefusal(t, file, `the scenario has "trucks" twice`)
}

func TestASecondArrivalIsRefused(t *testing.T) {
	expectRefusal(t, teaPost.with(`"arrives": 600`, `"arrives": 600, "Arrives": 700`), `truck 1 has "arrives" twice`)
}

func TestATruckNeedsAnArrival(t *testing.T) {
	for _, truck := range []string{`{"name": "B", "cargo": "tea"}`, `{"name": "B", "cargo": "tea", "arrives": null}`} {
		expectRefusal(t, teaPost.with(`"arrives": 600}`, `"arrives": 600}, `+truck), `truck 2 has no "arrives"`)
	}
}

func TestAFilingNeedsATime(t *testing.T) {
	expectRefusal(t, teaPost.with(`"arrives": 600`, `"arrives": 600, "lodged": [{"document": "invoice"}]`),
		`lodged document 1 of truck 1 has no "at"`)
	expectRefusal(t, teaPost.with(`"arrives": 600`, `"arrives": 600, "corrections": [{"document": "invoice"}]`),
		`correction 1 of truck 1 has no "at"`)
}

func TestACargoNeedsAListOfApprovalsEvenIfItIsEmpty(t *testing.T) {
	expectRefusal(t, teaPost.with(`, "approvals": ["entry"]`, ``), `cargo 1 has no "approvals"`)
	for _, empty := range []string{`[]`, `null`} {
		expectFirstLines(t, teaPost.with(`"approvals": ["entry"]`, `"approvals": `+empty),
			"A: arrived Mon 10:00, left Mon 10:00 after 0h00")
	}
}

func TestAShiftNeedsAnOpening(t *testing.T) {
	expectRefusal(t, teaPost.with(`"opens": 0, "closes": 10080`, `"closes": 1020`), `shift 1 of office 1 has no "opens"`)
}

func TestANullItemIsRefused(t *testing.T) {
	expectRefusal(t, teaPost.with(`"documents": ["invoice"]`, `"documents": ["invoice", null]`),
		`document 2 of approval 1, in "documents", has to be a string`)
}

func TestAZeroThatIsWrittenOutIsKept(t *testing.T) {
	file := teaPost.
		with(`"minutes": 30`, `"minutes": 30, "validFor": 0`).
		with(`"arrives": 600`, `"lodged": null, "Arrives": 0`)
	expectFirstLines(t, file, "A: arrived Mon 00:00, left Mon 00:30 after 0h30")
}

func TestALaneHasPriorityOnlyIfItSaysSo(t *testing.T) {
	file := lanePost.with(`"yardSpaces": 2`, `"yardSpaces": 4`).withEvery(`"cargo": "maize"`, `"cargo": "tea"`)
	expectLines(t, file, "F1: arrived Mon 00:20, left Mon 01:30 after 1h10, in green's space")
	expectLines(t, file.with(`"spaces": 1`, `"spaces": 1, "isPriority": true`),
		"F1: arrived Mon 00:20, left Mon 01:00 after 0h40, in green's space")
}

func TestAnEmptyListOfLanesIsTheSameAsNone(t *testing.T) {
	want := runPlanner(t, lanePost.with(`"lanes": [`+greenLane+`],`, ``))
	if want.code != 0 || strings.Contains(strings.ToLower(want.stdout), "lane") {
		t.Fatalf("got %#v", want)
	}
	for _, empty := range []string{`null`, `[]`} {
		expectOutcome(t, lanePost.with(`"lanes": [`+greenLane+`]`, `"lanes": `+empty), want)
	}
}

func TestAGateWithNoShiftsIsAlwaysOpen(t *testing.T) {
	for _, file := range []post{
		eveningPost.withKey("gateHours", `[]`), eveningPost.withKey("gateHours", `null`), eveningPost,
	} {
		expectFirstLines(t, file, "T1: arrived Mon 17:40, left Mon 18:10 after 0h30")
	}
}

// One large file takes about as long as sixteen small ones, or over ten times as long if the time
// grows with the square.
func TestReadingTakesTimeInProportionToSize(t *testing.T) {
	for name, growth := range map[string]struct{ before, repeated string }{
		"trucks":      {`"trucks": [`, `{"name": "B", "cargo": "tea", "arrives": 0}, `},
		"corrections": {`"corrections": [`, `{"document": "invoice", "at": 0}, `},
		"documents":   {`"documents": [`, strings.Repeat(`"bond", `, 5)},
		"a name":      {`"name": "A`, strings.Repeat(`\"a`, 20)},
		"blanks":      {`"until":`, strings.Repeat(" ", 100)},
	} {
		t.Run(name, func(t *testing.T) {
			timeOf := func(reads, repeats int) time.Duration {
				file := teaPost.
					with(`"arrives": 600`, `"arrives": 600, "corrections": [{"document": "invoice", "at": 0}]`).
					with(growth.before, growth.before+strings.Repeat(growth.repeated, repeats))
				start := time.Now()
				for range reads {
					if _, err := readScenario(strings.NewReader(string(file))); err != nil {
						t.Fatal(err)
					}
				}
				return time.Since(start)
			}

			var small, large time.Duration
			for range 3 { // A busy machine can slow any one try.
				if small, large = timeOf(16, 3000), timeOf(1, 48_000); large < 5*small {
					return
				}
			}
			t.Errorf("the large file took %v, and the small ones %v", large, small)
		})
	}
}
