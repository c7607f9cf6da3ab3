package borderpost

import (
	"errors"
	"fmt"
	"reflect"
	"slices"
	"strings"
	"sync"
	"testing"
)

// Apart from lanes and gate hours, this uses every field of a scenario, and its report every field
// of a report.
func sample() Scenario {
	return Scenario{
		YardSpaces: 1,
		Offices: []Office{
			{Name: "customs", Officers: 1, Hours: Daily(7, 0, Day)},
			{Name: "santé", Officers: 2, Hours: Daily(5, 10, 8*Hour)},
		},
		Approvals: []Approval{
			{Name: "search", Office: "customs", Minutes: 30, IsInspection: true},
			{Name: "sample", Office: "santé", Minutes: 20, IsInspection: true, ValidFor: 45, RenewalMinutes: 15},
			{Name: "release", Office: "customs", Minutes: 20, Documents: []string{"invoice"}, ReliesOn: []string{"search"}},
		},
		Cargoes: []Cargo{{"tea", []string{"search", "sample", "release"}}, {Name: "nothing"}},
		Trucks: []Truck{
			{
				Name: "A", Cargo: "tea", Arrives: 10,
				Lodged:      []Filing{{"invoice", 50}},
				Corrections: []Filing{{"invoice", 60}, {"invoice", 95}},
			},
			{Name: "", Cargo: "nothing", Arrives: 20},
		},
		Until: Week,
	}
}

func at(minute Minutes) *Minutes { return &minute }

func mustRun(t testing.TB, scenario Scenario) Report {
	t.Helper()
	report, err := Run(scenario)
	if err != nil {
		t.Fatal(err)
	}
	return report
}

func TestEveryFieldCrosses(t *testing.T) {
	want := Report{
		Crossings: []Crossing{{
			Truck: "A", Arrived: 10, Entered: at(10), Departed: at(90), Stay: 80,
			Chain: []Link{
				{DocumentLate, 10, 50, "invoice", "", First},
				{AbandonedWork, 50, 60, "release", "customs", First},
				{Review, 60, 75, "release", "customs", Rework},
				{Inspection, 75, 90, "sample", "santé", Renewal},
			},
			Permits:  []Permit{{"search", 40, nil}, {"sample", 90, at(135)}, {"release", 80, nil}},
			Expiries: []Expiry{{"sample", 75, []string{"release"}}},
			Events: []Event{
				{10, "search", StartedJointly}, {10, "sample", StartedJointly},
				{30, "sample", Granted}, {40, "search", Granted},
				{50, "release", Started}, {60, "release", Reopened}, {60, "release", Started},
				{75, "sample", Expired}, {75, "sample", Started},
				{80, "release", Granted}, {90, "sample", Granted},
			},
			MissedCorrections: []Filing{{"invoice", 95}},
		}, {
			Truck: "", Arrived: 20, Entered: at(90), Departed: at(90), Stay: 70,
			Chain: []Link{{YardFull, 20, 90, "A", "", First}},
		}},
		Blockages: []Blockage{{20, 90, 1}},
	}
	if got := mustRun(t, sample()); !reflect.DeepEqual(got, want) {
		t.Errorf("got  %+v\nwant %+v", got, want)
	}
}

func TestEveryFieldOfALaneCrosses(t *testing.T) {
	report := mustRun(t, Scenario{
		YardSpaces: 4,
		Offices:    []Office{{"customs", 1, Daily(7, 0, Day)}},
		Approvals:  []Approval{{Name: "entry", Office: "customs", Minutes: 30}},
		Cargoes:    []Cargo{{"tea", []string{"entry"}}, {"fuel", []string{"entry"}}, {Name: "milk"}, {Name: "fish"}},
		Lanes:      []Lane{{"café", []string{"fish"}, 2, false}, {"green", []string{"milk", "fuel"}, 1, true}},
		Trucks:     []Truck{{Name: "T", Cargo: "tea"}, {Name: "F1", Cargo: "fuel"}, {Name: "F2", Cargo: "fuel"}, {Name: "F3", Cargo: "fuel"}},
		Until:      Day,
	})
	var got []string
	for _, each := range report.Crossings {
		got = append(got, fmt.Sprintf("%q %q %d", each.Lane, each.SpaceLane, each.Stay))
	}
	want := []string{`"" "" 120`, `"green" "green" 30`, `"green" "green" 60`, `"green" "green" 90`}
	if !slices.Equal(got, want) || !slices.Equal(report.Lanes, []LaneUse{{"café", 120}, {"green", 0}}) {
		t.Errorf("got %v and %v", got, report.Lanes)
	}
}

func TestATruckInALaneMayTakeASharedSpace(t *testing.T) {
	scenario := sample()
	scenario.Lanes = []Lane{{Name: "green", Cargoes: []string{"tea"}}}
	if got := mustRun(t, scenario).Crossings[0]; got.Lane != "green" || got.SpaceLane != "" {
		t.Errorf("got %+v", got)
	}
}

func TestGateHoursCross(t *testing.T) {
	scenario := sample()
	scenario.GateHours = []Shift{{0, 90}, {100, 110}}
	got := mustRun(t, scenario).Crossings[0]
	want := Link{GateClosed, 90, 95, "", "", First} // The correction at 95 is no longer too late.
	if !slices.Contains(got.Chain, want) || got.MissedCorrections != nil {
		t.Errorf("got %+v", got)
	}
}

func TestATruckMayStillBeOnTheRoad(t *testing.T) {
	scenario := sample()
	scenario.Until = 89
	if got := mustRun(t, scenario).Crossings[1]; got.Entered != nil || got.Departed != nil || got.Stay != 69 {
		t.Errorf("got %+v", got)
	}
}

func TestRefusals(t *testing.T) {
	for _, test := range []struct {
		change  func(*Scenario)
		want    error
		mention string
	}{
		{func(s *Scenario) { *s = Scenario{} }, ErrOutOfRange, "yard spaces is 0"},
		{func(s *Scenario) { s.Approvals[1].ValidFor = -1 }, ErrOutOfRange, "'sample' is -1"},
		{func(s *Scenario) { s.Trucks[1].Name = "A" }, ErrDuplicateName, "'A'"},
		{func(s *Scenario) { s.Trucks[0].Cargo = "tee" }, ErrUnknownName, "'tee'"},
		{func(s *Scenario) { s.Approvals[0].ReliesOn = []string{"release"} }, ErrNeverGrantable, "search, release"},
		{func(s *Scenario) { s.Trucks[0].Name = "\xff" }, ErrNotUTF8, `"\xff"`},
		{func(s *Scenario) { s.Lanes = []Lane{{Name: "\xfe"}} }, ErrNotUTF8, `"\xfe"`},
		{func(s *Scenario) { s.Lanes = []Lane{{Name: "green", Spaces: -1}} }, ErrOutOfRange, "'green' is -1"},
		{func(s *Scenario) { s.GateHours = []Shift{{-1, 60}} }, ErrOutOfRange, "the gate is -1"},
	} {
		scenario := sample()
		test.change(&scenario)
		if _, err := Run(scenario); !errors.Is(err, test.want) || !strings.Contains(err.Error(), test.mention) {
			t.Errorf("got %v, want %v with %q", err, test.want, test.mention)
		}
	}
}

func TestConcurrentRunsSurviveOnesThatRunOutOfMemory(t *testing.T) {
	// Both permits last a minute, and one officer can't grant them together.
	endless := sample()
	endless.Approvals[0].ValidFor = 1
	endless.Approvals[2].ValidFor = 1
	endless.Until = 1_000_000_000

	want := mustRun(t, sample())
	var group sync.WaitGroup
	for range 8 {
		group.Add(1)
		go func() {
			defer group.Done()
			for range 10 {
				if _, err := RunWithin(endless, 1<<20); !errors.Is(err, ErrOutOfMemory) {
					t.Errorf("the endless run gave %v", err)
				}
				if got, err := RunWithin(sample(), 1<<20); err != nil || !reflect.DeepEqual(got, want) {
					t.Errorf("got %+v, %v", got, err)
				}
			}
		}()
	}
	group.Wait()
}
