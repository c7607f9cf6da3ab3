package borderpost

import (
	"fmt"
	"math/rand/v2"
	"testing"
	"time"
)

// A post that gets a thousand trucks a day, and has another two weeks to clear them.
func busyPost(days, officers int) Scenario {
	always, daytime := Daily(7, 0, Day), Daily(7, 6*Hour, 20*Hour)
	papers := []string{"invoice", "manifest"}
	scenario := Scenario{
		YardSpaces: 400,
		Offices: []Office{
			{"exit", officers, always}, {"entry", 2 * officers, always},
			{"plants", officers, daytime}, {"standards", 2 * officers, daytime},
		},
		Approvals: []Approval{
			{Name: "declaration", Office: "exit", Minutes: 15, Documents: papers, ValidFor: 2 * Day},
			{Name: "search", Office: "entry", Minutes: 30, IsInspection: true},
			{Name: "release", Office: "entry", Minutes: 10, ReliesOn: []string{"declaration", "search"}},
			{Name: "permit", Office: "plants", Minutes: 20, IsInspection: true, ValidFor: 8 * Hour, RenewalMinutes: 5},
			{Name: "assay", Office: "standards", Minutes: 50, Documents: papers[1:]},
		},
		Cargoes: []Cargo{
			{"cement", []string{"declaration", "search", "release"}},
			{"maize", []string{"declaration", "search", "release", "permit", "assay"}},
		},
		Until: Minutes(days)*Day + 2*Week,
	}

	random := rand.New(rand.NewPCG(1, 2))
	below := func(limit Minutes) Minutes { return Minutes(random.Int64N(int64(limit))) }
	for i := range 1000 * days {
		truck := Truck{Name: fmt.Sprint(i), Cargo: scenario.Cargoes[i%2].Name, Arrives: below(Minutes(days) * Day)}
		truck.Lodged = []Filing{{"invoice", max(0, truck.Arrives+2*Hour-below(Day))}}
		if i%7 == 0 {
			truck.Corrections = []Filing{{"manifest", truck.Arrives + below(2*Hour)}}
		}
		scenario.Trucks = append(scenario.Trucks, truck)
	}
	return scenario
}

func TestAMonthOfTraffic(t *testing.T) {
	if stuck := countStuck(t, busyPost(30, 20)); stuck != 0 {
		t.Errorf("%d trucks never left a well-staffed post", stuck)
	}
	if stuck := countStuck(t, busyPost(30, 2)); stuck < 15_000 {
		t.Errorf("only %d trucks were stuck at an overloaded post", stuck)
	}
}

// countStuck also checks each truck's chain, and its permits if it left.
func countStuck(t *testing.T, scenario Scenario) (stuck int) {
	for i, crossing := range mustRun(t, scenario).Crossings {
		var total Minutes
		for _, link := range crossing.Chain {
			total += link.To - link.From
		}
		if total != crossing.Stay {
			t.Fatalf("the chain doesn't add up: %+v", crossing)
		}
		if crossing.Departed == nil {
			stuck++
			continue
		}
		for j, name := range scenario.Cargoes[i%2].Approvals {
			permit, left := crossing.Permits[j], *crossing.Departed
			if permit.Approval != name || permit.Granted > left || (permit.Expires != nil && *permit.Expires <= left) {
				t.Fatalf("left without a valid %s: %+v", name, crossing)
			}
		}
	}
	return stuck
}

// A review starts for each truck, while they all wait for a search until the run ends.
func crowd(trucks int) Scenario {
	scenario := Scenario{
		YardSpaces: trucks,
		Offices:    []Office{{"entry", trucks, Daily(7, 0, Day)}, {"customs", 1, Daily(7, 0, Day)}},
		Approvals: []Approval{
			{Name: "search", Office: "customs", Minutes: 4 * Hour, IsInspection: true, Documents: []string{"bond"}},
			{Name: "visa", Office: "entry", Minutes: 10},
		},
		Cargoes: []Cargo{{"tea", []string{"search", "visa"}}},
		Until:   8 * Hour,
	}
	for i := range trucks {
		arrives := 5*Hour + Minutes(i)%(2*Hour)
		scenario.Trucks = append(scenario.Trucks, Truck{Name: fmt.Sprint(i), Cargo: "tea", Arrives: arrives})
	}
	return scenario
}

// expectLinearTime compares one large run with sixteen small ones, which have as many trucks in all.
// The large one takes about as long, or over ten times as long if the time grows with the square.
func expectLinearTime(t *testing.T, scenarioOf func(trucks int) Scenario) {
	timeOf := func(runs, trucks int) time.Duration {
		scenario, start := scenarioOf(trucks), time.Now()
		for range runs {
			mustRun(t, scenario)
		}
		return time.Since(start)
	}

	var small, large time.Duration
	for range 3 { // A busy machine can slow any one try.
		if small, large = timeOf(16, 1000), timeOf(1, 16_000); large < 5*small {
			return
		}
	}
	t.Errorf("the large run took %v, and the small ones %v", large, small)
}

// OtherInspection isn't here, since no more trucks can wait for that than there are officers.
func TestNoKindOfWaitSlowsARunDown(t *testing.T) {
	for kind, change := range map[LinkKind]func(*Scenario){
		OfficersBusy: func(*Scenario) {},
		YardFull:     func(s *Scenario) { s.YardSpaces = 1 },
		OfficeClosed: func(s *Scenario) { s.Offices[1].Hours = Daily(7, 0, 4*Hour) },
		ClosingSoon:  func(s *Scenario) { s.Offices[1].Hours = Daily(7, 0, 8*Hour) },
		GateClosed:   func(s *Scenario) { s.Cargoes[0].Approvals, s.GateHours = nil, Daily(7, 8*Hour, Day) },
		DocumentLate: func(s *Scenario) {
			for i := range s.Trucks {
				s.Trucks[i].Lodged = []Filing{{"bond", Day}}
			}
		},
	} {
		t.Run(string(kind), func(t *testing.T) {
			scenarioOf := func(trucks int) Scenario {
				scenario := crowd(trucks)
				change(&scenario)
				return scenario
			}
			if chain := mustRun(t, scenarioOf(10)).Crossings[9].Chain; len(chain) != 1 || chain[0].Kind != kind {
				t.Fatalf("the trucks wait for something else: %+v", chain)
			}
			expectLinearTime(t, scenarioOf)
		})
	}
}

// Maize fills the one shared space for good, and the rest of it waits on the road. The other trucks
// pass all of those, into their lanes' spaces, and each lane has a space that stays empty.
func longQueue(trucks, lanes int) Scenario {
	scenario := Scenario{
		YardSpaces: 1 + 2*lanes,
		Offices:    []Office{{"customs", 2, Daily(7, 0, Day)}},
		Approvals: []Approval{
			{Name: "assay", Office: "customs", Minutes: 1000 * Week, Documents: []string{"sample form"}},
			{Name: "entry", Office: "customs", Minutes: 1},
		},
		Cargoes: []Cargo{{"maize", []string{"assay"}}},
		Until:   Minutes(2 * trucks),
	}
	for i := range lanes {
		name := fmt.Sprint(i)
		scenario.Cargoes = append(scenario.Cargoes, Cargo{name, []string{"entry"}})
		scenario.Lanes = append(scenario.Lanes, Lane{name, []string{name}, 2, i%2 == 0})
	}
	for i := range trucks {
		truck := Truck{Name: fmt.Sprint(i), Cargo: "maize", Arrives: Minutes(i)}
		if i >= trucks/2 {
			truck.Cargo = fmt.Sprint(i % lanes)
		}
		scenario.Trucks = append(scenario.Trucks, truck)
	}
	return scenario
}

func TestPassingALongQueueDoesNotSlowARunDown(t *testing.T) {
	if last := mustRun(t, longQueue(10, 1)).Crossings[9]; last.Stay != 1 || last.SpaceLane == "" {
		t.Fatalf("the last truck didn't pass the queue: %+v", last)
	}
	t.Run("one lane", func(t *testing.T) {
		expectLinearTime(t, func(trucks int) Scenario { return longQueue(trucks, 1) })
	})
	t.Run("a lane for each truck", func(t *testing.T) {
		expectLinearTime(t, func(trucks int) Scenario { return longQueue(trucks, trucks/2) })
	})
}

func TestAMonthOfTrafficWithAGreenLane(t *testing.T) {
	scenario := busyPost(30, 2)
	scenario.Lanes = []Lane{{"green", []string{"cement"}, 100, true}}
	if stuck := countStuck(t, scenario); stuck < 15_000 {
		t.Errorf("only %d trucks were stuck at an overloaded post", stuck)
	}
}

func TestAMonthOfTrafficWithAGateThatShutsAtNight(t *testing.T) {
	scenario := busyPost(30, 20)
	scenario.GateHours = Daily(7, 6*Hour, 18*Hour)
	if stuck := countStuck(t, scenario); stuck != 0 {
		t.Errorf("%d trucks never left a well-staffed post", stuck)
	}
	for _, crossing := range mustRun(t, scenario).Crossings {
		if left := crossing.Departed; left != nil && (*left%Day < 6*Hour || *left%Day >= 18*Hour) {
			t.Fatalf("left at night: %+v", crossing)
		}
	}
}

func TestTheLongestTimes(t *testing.T) {
	const longest = 1_000_000_000
	crossings := mustRun(t, Scenario{
		YardSpaces: 2,
		Offices:    []Office{{"customs", 2, Daily(1, 0, 1)}},
		Approvals:  []Approval{{Name: "entry", Office: "customs", Minutes: longest, ValidFor: longest}},
		Cargoes:    []Cargo{{"tea", []string{"entry"}}},
		Trucks:     []Truck{{Name: "first", Cargo: "tea"}, {Name: "last", Cargo: "tea", Arrives: longest}},
		Until:      longest,
	}).Crossings
	if crossings[0].Stay != longest || crossings[1].Stay != 0 {
		t.Errorf("the stays were %d and %d", crossings[0].Stay, crossings[1].Stay)
	}
}

func BenchmarkAYearOfTraffic(b *testing.B) {
	for _, officers := range []int{20, 2} {
		b.Run(fmt.Sprint("officers=", officers), func(b *testing.B) {
			scenario := busyPost(365, officers)
			for b.Loop() {
				mustRun(b, scenario)
			}
		})
	}
}
