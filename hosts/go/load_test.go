package borderpost

import (
	"fmt"
	"math/rand/v2"
	"testing"
)

// A post that gets a thousand trucks a day, and has another two weeks to clear them.
func busyPost(days, officers int) Scenario {
	always, daytime := Daily(7, 0, Day), Daily(7, 6*Hour, 20*Hour)
	papers := []string{"invoice", "manifest"}
	scenario := Scenario{
		YardSpaces: 400,
		Offices: []Office{
			{"exit", officers, always}, {"entry", 2 * officers, always},
			{"plants", officers, daytime}, {"standards", 2 * officers, daytime},
		},
		Approvals: []Approval{
			{Name: "declaration", Office: "exit", Minutes: 15, Documents: papers, ValidFor: 2 * Day},
			{Name: "search", Office: "entry", Minutes: 30, IsInspection: true},
			{Name: "release", Office: "entry", Minutes: 10, ReliesOn: []string{"declaration", "search"}},
			{Name: "permit", Office: "plants", Minutes: 20, IsInspection: true, ValidFor: 8 * Hour, RenewalMinutes: 5},
			{Name: "assay", Office: "standards", Minutes: 50, Documents: papers[1:]},
		},
		Cargoes: []Cargo{
			{"cement", []string{"declaration", "search", "release"}},
			{"maize", []string{"declaration", "search", "release", "permit", "assay"}},
		},
		Until: Minutes(days)*Day + 2*Week,
	}

	random := rand.New(rand.NewPCG(1, 2))
	below := func(limit Minutes) Minutes { return Minutes(random.Int64N(int64(limit))) }
	for i := range 1000 * days {
		truck := Truck{Name: fmt.Sprint(i), Cargo: scenario.Cargoes[i%2].Name, Arrives: below(Minutes(days) * Day)}
		truck.Lodged = []Filing{{"invoice", max(0, truck.Arrives+2*Hour-below(Day))}}
		if i%7 == 0 {
			truck.Corrections = []Filing{{"manifest", truck.Arrives + below(2*Hour)}}
		}
		scenario.Trucks = append(scenario.Trucks, truck)
	}
	return scenario
}

func TestAMonthOfTraffic(t *testing.T) {
	if stuck := countStuck(t, busyPost(30, 20)); stuck != 0 {
		t.Errorf("%d trucks never left a well-staffed post", stuck)
	}
	if stuck := countStuck(t, busyPost(30, 2)); stuck < 15_000 {
		t.Errorf("only %d trucks were stuck at an overloaded post", stuck)
	}
}

// countStuck also checks each truck's chain, and its permits if it left.
func countStuck(t *testing.T, scenario Scenario) (stuck int) {
	for i, crossing := range mustRun(t, scenario).Crossings {
		var total Minutes
		for _, link := range crossing.Chain {
			total += link.To - link.From
		}
		if total != crossing.Stay {
			t.Fatalf("the chain doesn't add up: %+v", crossing)
		}
		if crossing.Departed == nil {
			stuck++
			continue
		}
		for j, name := range scenario.Cargoes[i%2].Approvals {
			permit, left := crossing.Permits[j], *crossing.Departed
			if permit.Approval != name || permit.Granted > left || (permit.Expires != nil && *permit.Expires <= left) {
				t.Fatalf("left without a valid %s: %+v", name, crossing)
			}
		}
	}
	return stuck
}

func TestTheLongestTimes(t *testing.T) {
	const longest = 1_000_000_000
	crossings := mustRun(t, Scenario{
		YardSpaces: 2,
		Offices:    []Office{{"customs", 2, Daily(1, 0, 1)}},
		Approvals:  []Approval{{Name: "entry", Office: "customs", Minutes: longest, ValidFor: longest}},
		Cargoes:    []Cargo{{"tea", []string{"entry"}}},
		Trucks:     []Truck{{Name: "first", Cargo: "tea"}, {Name: "last", Cargo: "tea", Arrives: longest}},
		Until:      longest,
	}).Crossings
	if crossings[0].Stay != longest || crossings[1].Stay != 0 {
		t.Errorf("the stays were %d and %d", crossings[0].Stay, crossings[1].Stay)
	}
}

func BenchmarkAYearOfTraffic(b *testing.B) {
	for _, officers := range []int{20, 2} {
		b.Run(fmt.Sprint("officers=", officers), func(b *testing.B) {
			scenario := busyPost(365, officers)
			for b.Loop() {
				mustRun(b, scenario)
			}
		})
	}
}
