package main

import (
	"fmt"
	"math/rand/v2"
	"os"
	"regexp"
	"strings"
	"testing"

	"borderpost"
)

func TestSample(t *testing.T) {
	want, err := os.ReadFile("sample.txt")
	if err != nil {
		t.Fatal(err)
	}
	var got strings.Builder
	if err := plan("sample.json", &got); err != nil || got.String() != string(want) {
		t.Errorf("got %v and:\n%s", err, got.String())
	}
}

func TestMalformedScenariosAreRefused(t *testing.T) {
	for _, text := range []string{``, `{} {}`, `{"until": 1.5}`, `{"approvals": [{"validFr": 5}]}`} {
		if _, err := readScenario(strings.NewReader(text)); err == nil {
			t.Errorf("accepted %q", text)
		}
	}
}

func TestATruckThatNeverLeft(t *testing.T) {
	var got strings.Builder
	from := borderpost.Week + borderpost.Day
	chain := []borderpost.Link{{Kind: borderpost.YardFull, From: from, To: from + 90}}
	writeCrossing(&got, borderpost.Crossing{Truck: "A", Arrived: from, Stay: 90, Chain: chain})
	want := "A: arrived week 2 Tue 00:00, still here after 1h30\n  week 2 Tue 00:00    1h30  yard full\n\n"
	if got.String() != want {
		t.Errorf("got %q", got.String())
	}
}

// B's licence expires while it's on the road, and from then on that's what it waits for.
func TestAWaitForTheYardThatEndsBeforeTheSpaceIsFree(t *testing.T) {
	report, err := borderpost.Run(borderpost.Scenario{
		YardSpaces: 1,
		Offices: []borderpost.Office{
			{Name: "customs", Officers: 1, Hours: borderpost.Daily(7, 0, borderpost.Day)},
			{Name: "health", Officers: 1, Hours: borderpost.Daily(7, 0, 10)},
		},
		Approvals: []borderpost.Approval{
			{Name: "search", Office: "customs", Minutes: 5 * borderpost.Hour},
			{Name: "licence", Office: "health", Minutes: 10, ValidFor: 50},
		},
		Cargoes: []borderpost.Cargo{
			{Name: "tea", Approvals: []string{"search"}},
			{Name: "maize", Approvals: []string{"licence"}},
		},
		Trucks: []borderpost.Truck{{Name: "A", Cargo: "tea"}, {Name: "B", Cargo: "maize"}},
		Until:  borderpost.Week,
	})
	if err != nil {
		t.Fatal(err)
	}
	want := `A: arrived Mon 00:00, left Mon 05:00 after 5h00
  Mon 00:00    5h00  review: search

B: arrived Mon 00:00, left Tue 00:10 after 24h10
  Mon 00:00    1h00  yard full: waiting for A's space
  Mon 01:00   23h00  office closed: licence (renewal)
`
	if got := format(report); !strings.HasPrefix(got, want) {
		t.Errorf("got:\n%s", got)
	}
}

// The sample post, with a crowded yard, permits that soon expire, and late or corrected papers.
func crowdedSample(t *testing.T, random *rand.Rand) borderpost.Scenario {
	text, err := os.ReadFile("sample.json")
	if err != nil {
		t.Fatal(err)
	}
	scenario, err := readScenario(strings.NewReader(string(text)))
	if err != nil {
		t.Fatal(err)
	}

	below := func(limit int64) borderpost.Minutes { return borderpost.Minutes(random.Int64N(limit)) }
	for i := range scenario.Approvals {
		scenario.Approvals[i].ValidFor = below(2) * below(600)
	}
	for i := range 6 {
		scenario.Trucks = append(scenario.Trucks, borderpost.Truck{
			Name: fmt.Sprint("Extra ", i), Cargo: scenario.Cargoes[i%3].Name, Arrives: below(1000),
			Lodged:      []borderpost.Filing{{Document: "invoice", At: below(1000)}, {Document: "manifest"}},
			Corrections: []borderpost.Filing{{Document: "invoice", At: below(2000)}},
		})
	}
	return scenario
}

func TestALineEndsWithADepartureJustIfItSaysSo(t *testing.T) {
	untilLeft := regexp.MustCompile(`until (.*) left$`)
	random, counts := rand.New(rand.NewPCG(1, 2)), map[bool]int{}
	for range 300 {
		report, err := borderpost.Run(crowdedSample(t, random))
		if err != nil {
			t.Fatal(err)
		}
		departures := map[string]*borderpost.Minutes{}
		for _, crossing := range report.Crossings {
			departures[crossing.Truck] = crossing.Departed
		}

		for _, crossing := range report.Crossings {
			var out strings.Builder
			writeCrossing(&out, crossing)
			lines := strings.Split(out.String(), "\n")[1:]
			for i, link := range crossing.Chain {
				left := departures[link.Subject]
				if left == nil {
					continue
				}
				match := untilLeft.FindStringSubmatch(lines[i])
				saysSo := match != nil && match[1] == link.Subject
				if saysSo != (*left == link.To) {
					t.Fatalf("%s left %s, but the line is %q", link.Subject, clock(*left), lines[i])
				}
				counts[saysSo]++
			}
		}
	}
	if counts[true] < 10 || counts[false] < 10 {
		t.Errorf("too few lines of one kind: %v", counts)
	}
}
