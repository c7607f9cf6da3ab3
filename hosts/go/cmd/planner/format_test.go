package main

import (
	"fmt"
	"math/rand/v2"
	"os"
	"regexp"
	"strings"
	"testing"

	"borderpost"
)

// These test the lines of a report.

func TestAReportOfNoTrucks(t *testing.T) {
	expectReport(t, teaPost.with(`{"name": "A", "cargo": "tea", "arrives": 600}`, ``), "Where the time went:\n")
}

func TestATruckThatNeverLeft(t *testing.T) {
	var got strings.Builder
	from := borderpost.Week + borderpost.Day
	chain := []borderpost.Link{{Kind: borderpost.YardFull, From: from, To: from + 90}}
	writeCrossing(&got, borderpost.Crossing{Truck: "A", Arrived: from, Stay: 90, Chain: chain})
	want := "A: arrived week 2 Tue 00:00, still here after 1h30\n  week 2 Tue 00:00    1h30  yard full\n\n"
	if got.String() != want {
		t.Errorf("got %q", got.String())
	}
}

func TestAWaitForTheGate(t *testing.T) {
	dayShifts := `[{"opens": 360, "closes": 1080}, {"opens": 1800, "closes": 2520}]`
	expectReport(t, eveningPost.withKey("gateHours", dayShifts), `T1: arrived Mon 17:40, left Tue 06:00 after 12h20
  Mon 17:40    0h30  review: entry
  Mon 18:10   11h50  gate closed

Where the time went:
    11h50  gate closed
     0h30  review: customs
`)
}

// B's licence expires while it's on the road, and from then on that's what it waits for.
func TestAWaitForTheYardThatEndsBeforeTheSpaceIsFree(t *testing.T) {
	report, err := borderpost.Run(borderpost.Scenario{
		YardSpaces: 1,
		Offices: []borderpost.Office{
			{Name: "customs", Officers: 1, Hours: borderpost.Daily(7, 0, borderpost.Day)},
			{Name: "health", Officers: 1, Hours: borderpost.Daily(7, 0, 10)},
		},
		Approvals: []borderpost.Approval{
			{Name: "search", Office: "customs", Minutes: 5 * borderpost.Hour},
			{Name: "licence", Office: "health", Minutes: 10, ValidFor: 50},
		},
		Cargoes: []borderpost.Cargo{
			{Name: "tea", Approvals: []string{"search"}},
			{Name: "maize", Approvals: []string{"licence"}},
		},
		Trucks: []borderpost.Truck{{Name: "A", Cargo: "tea"}, {Name: "B", Cargo: "maize"}},
		Until:  borderpost.Week,
	})
	if err != nil {
		t.Fatal(err)
	}
	want := `A: arrived Mon 00:00, left Mon 05:00 after 5h00
  Mon 00:00    5h00  review: search

B: arrived Mon 00:00, left Tue 00:10 after 24h10
  Mon 00:00    1h00  yard full: waiting for A's space
  Mon 01:00   23h00  office closed: licence (renewal)
`
	if got := format(report); !strings.HasPrefix(got, want) {
		t.Errorf("got:\n%s", got)
	}
}

// The sample post, with a crowded yard, permits that soon expire, and late or corrected papers.
func crowdedSample(t *testing.T, random *rand.Rand) borderpost.Scenario {
	text, err := os.ReadFile("sample.json")
	if err != nil {
		t.Fatal(err)
	}
	scenario, err := readScenario(strings.NewReader(string(text)))
	if err != nil {
		t.Fatal(err)
	}

	below := func(limit int64) borderpost.Minutes { return borderpost.Minutes(random.Int64N(limit)) }
	for i := range scenario.Approvals {
		scenario.Approvals[i].ValidFor = below(2) * below(600)
	}
	for i := range 6 {
		scenario.Trucks = append(scenario.Trucks, borderpost.Truck{
			Name: fmt.Sprint("Extra ", i), Cargo: scenario.Cargoes[i%3].Name, Arrives: below(1000),
			Lodged:      []borderpost.Filing{{Document: "invoice", At: below(1000)}, {Document: "manifest"}},
			Corrections: []borderpost.Filing{{Document: "invoice", At: below(2000)}},
		})
	}
	return scenario
}

func TestALineEndsWithADepartureJustIfItSaysSo(t *testing.T) {
	untilLeft := regexp.MustCompile(`until (.*) left$`)
	random, counts := rand.New(rand.NewPCG(1, 2)), map[bool]int{}
	for range 300 {
		report, err := borderpost.Run(crowdedSample(t, random))
		if err != nil {
			t.Fatal(err)
		}
		departures := map[string]*borderpost.Minutes{}
		for _, crossing := range report.Crossings {
			departures[crossing.Truck] = crossing.Departed
		}

		for _, crossing := range report.Crossings {
			var out strings.Builder
			writeCrossing(&out, crossing)
			lines := strings.Split(out.String(), "\n")[1:]
			for i, link := range crossing.Chain {
				left := departures[link.Subject]
				if left == nil {
					continue
				}
				match := untilLeft.FindStringSubmatch(lines[i])
				saysSo := match != nil && match[1] == link.Subject
				if saysSo != (*left == link.To) {
					t.Fatalf("%s left %s, but the line is %q", link.Subject, clock(*left), lines[i])
				}
				counts[saysSo]++
			}
		}
	}
	if counts[true] < 10 || counts[false] < 10 {
		t.Errorf("too few lines of one kind: %v", counts)
	}
}

func TestAnExpiryNamesAllThatWasBeingDecided(t *testing.T) {
	file := teaPost.
		with(`"officers": 1`, `"officers": 3`).
		with(`"documents": ["invoice"]}`, `"documents": ["invoice"], "validFor": 60},
			{"name": "bond", "office": "customs", "minutes": 100},
			{"name": "assay", "office": "customs", "minutes": 110}`).
		with(`"approvals": ["entry"]`, `"approvals": ["entry", "bond", "assay"]`)
	expectFirstLines(t, file,
		"A: arrived Mon 10:00, left Mon 12:00 after 2h00",
		"  Mon 10:00    1h30  review: assay",
		"  Mon 11:30    0h30  review: entry (renewal)",
		"  ! entry expired Mon 11:30, while waiting for bond and assay")
}

func TestMissedCorrectionsKeepTheirOrderEvenPastTheEndOfTheRun(t *testing.T) {
	file := teaPost.with(`"arrives": 600`, `"arrives": 600,
		"corrections": [{"document": "invoice", "at": 20000}, {"document": "invoice", "at": 631}]`)
	expectFirstLines(t, file,
		"A: arrived Mon 10:00, left Mon 10:30 after 0h30",
		"  Mon 10:00    0h30  review: entry",
		"  ! invoice corrected week 2 Sun 21:20, too late",
		"  ! invoice corrected Mon 10:31, too late")
}

func TestTotalsThatTieGoInTheOrderOfTheirWords(t *testing.T) {
	file := teaPost.
		with(`"arrives": 600`, `"arrives": 570, "lodged": [{"document": "invoice", "at": 600}]`).
		withKey("gateHours", `[{"opens": 660, "closes": 720}]`)
	expectFirstLines(t, file, "A: arrived Mon 09:30, left Mon 11:00 after 1h30")
	expectLines(t, file,
		"Where the time went:",
		"     0h30  document late",
		"     0h30  gate closed",
		"     0h30  review: customs")
}

func TestAGreenLane(t *testing.T) {
	expectLines(t, lanePost,
		"M2: arrived Mon 00:10, left Mon 10:00 after 9h50",
		"  Mon 00:10    4h50  yard full until M1 left",
		"  Mon 05:00    5h00  review: test",
		"",
		"F1: arrived Mon 00:20, left Mon 00:50 after 0h30, in green's space",
		"  Mon 00:20    0h30  review: entry",
		"",
		"Yard blocked from Mon 00:10 to Mon 05:00, with up to 1 on the road",
		"Lane green: trucks 1, mean stay 0h30, longest 0h30, idle 4h20",
		"No lane: trucks 2, mean stay 7h25, longest 9h50",
		"Where the time went:")
}

func TestUnfinishedStaysAndALaneWithNoTrucks(t *testing.T) {
	blue := `{"name": "blue", "cargoes": ["tea"], "spaces": 0}`
	file := lanePost.with(`"until": 1440`, `"until": 200`).with(greenLane, greenLane+", "+blue)
	expectLines(t, file, "M2: arrived Mon 00:10, still here after 3h10")
	expectLines(t, file,
		"Lane green: trucks 1, mean stay 0h30, longest 0h30, idle 2h40",
		"Lane blue: trucks 0, mean stay 0h00, longest 0h00, idle 0h00",
		"No lane: trucks 2, mean stay 3h15, longest 3h20")
	expectLines(t, lanePost.with(`"until": 1440`, `"until": 40`),
		"F1: arrived Mon 00:20, still here after 0h20, in green's space")
}

// M2 and F1 carry fuel here, and their stays are 30 and 49 minutes.
func TestALaneCountsItsTrucksInSharedSpacesAndRoundsDown(t *testing.T) {
	file := lanePost.
		with(`"yardSpaces": 2`, `"yardSpaces": 3`).
		with(`"cargo": "maize", "arrives": 10`, `"cargo": "fuel", "arrives": 10`).
		with(`"arrives": 20`, `"arrives": 21`)
	expectLines(t, file, "F1: arrived Mon 00:21, left Mon 01:10 after 0h49")
	expectLines(t, file, "Lane green: trucks 2, mean stay 0h39, longest 0h49, idle 0h00")
}

func TestEveryTruckMayBeInALane(t *testing.T) {
	expectLines(t, lanePost.with(`"spaces": 1`, `"spaces": 2`).withEvery(`"cargo": "maize"`, `"cargo": "fuel"`),
		"No lane: trucks 0, mean stay 0h00, longest 0h00")
}

func TestALaneStandsIdleWhileTheGateBlocksTheYard(t *testing.T) {
	file := teaPost.
		with(`"yardSpaces": 1`, `"yardSpaces": 3`).
		with(`"arrives": 600}`, `"arrives": 600}, {"name": "B", "cargo": "tea", "arrives": 610}`).
		withKey("lanes", `[{"name": "green", "cargoes": [], "spaces": 2}]`).
		withKey("gateHours", `[{"opens": 720, "closes": 721}]`)
	expectFirstLines(t, file, "A: arrived Mon 10:00, left Mon 12:00 after 2h00")
	expectLines(t, file,
		"B: arrived Mon 10:10, still here after 13h50",
		"  Mon 10:10    1h50  yard full until A left")
	expectLines(t, file,
		"Yard blocked from Mon 10:10 to Mon 12:00, with up to 1 on the road",
		"Lane green: trucks 0, mean stay 0h00, longest 0h00, idle 3h40",
		"No lane: trucks 2, mean stay 7h55, longest 13h50")
}
