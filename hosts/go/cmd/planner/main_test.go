package main

import (
	"os"
	"strings"
	"testing"

	"borderpost"
)

func TestSample(t *testing.T) {
	want, err := os.ReadFile("sample.txt")
	if err != nil {
		t.Fatal(err)
	}
	var got strings.Builder
	if err := plan("sample.json", &got); err != nil || got.String() != string(want) {
		t.Errorf("got %v and:\n%s", err, got.String())
	}
}

func TestMalformedScenariosAreRefused(t *testing.T) {
	for _, text := range []string{``, `{} {}`, `{"until": 1.5}`, `{"approvals": [{"validFr": 5}]}`} {
		if _, err := readScenario(strings.NewReader(text)); err == nil {
			t.Errorf("accepted %q", text)
		}
	}
}

func TestATruckThatNeverLeft(t *testing.T) {
	var got strings.Builder
	from := borderpost.Week + borderpost.Day
	chain := []borderpost.Link{{Kind: borderpost.YardFull, From: from, To: from + 90}}
	writeCrossing(&got, borderpost.Crossing{Truck: "A", Arrived: from, Stay: 90, Chain: chain})
	want := "A: arrived week 2 Tue 00:00, still here after 1h30\n  week 2 Tue 00:00    1h30  yard full\n\n"
	if got.String() != want {
		t.Errorf("got %q", got.String())
	}
}

// B's licence expires while it's on the road, and from then on that's what it waits for.
func TestAWaitForTheYardThatEndsBeforeTheSpaceIsFree(t *testing.T) {
	report, err := borderpost.Run(borderpost.Scenario{
		YardSpaces: 1,
		Offices: []borderpost.Office{
			{Name: "customs", Officers: 1, Hours: borderpost.Daily(7, 0, borderpost.Day)},
			{Name: "health", Officers: 1, Hours: borderpost.Daily(7, 0, 10)},
		},
		Approvals: []borderpost.Approval{
			{Name: "search", Office: "customs", Minutes: 5 * borderpost.Hour},
			{Name: "licence", Office: "health", Minutes: 10, ValidFor: 50},
		},
		Cargoes: []borderpost.Cargo{
			{Name: "tea", Approvals: []string{"search"}},
			{Name: "maize", Approvals: []string{"licence"}},
		},
		Trucks: []borderpost.Truck{{Name: "A", Cargo: "tea"}, {Name: "B", Cargo: "maize"}},
		Until:  borderpost.Week,
	})
	if err != nil {
		t.Fatal(err)
	}
	want := `A: arrived Mon 00:00, left Mon 05:00 after 5h00
  Mon 00:00    5h00  review: search

B: arrived Mon 00:00, left Tue 00:10 after 24h10
  Mon 00:00    1h00  yard full: waiting for A's space
  Mon 01:00   23h00  office closed: licence (renewal)
`
	if got := format(report); !strings.HasPrefix(got, want) {
		t.Errorf("got:\n%s", got)
	}
}
