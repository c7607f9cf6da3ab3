package borderpost

import (
	"errors"
	"fmt"
	"reflect"
	"sync"
	"testing"
)

// This is the post in README.md's "Call it", with a truck every ten minutes.
func teaPost(trucks int) Scenario {
	scenario := Scenario{
		YardSpaces: 20,
		Offices:    []Office{{Name: "customs", Officers: 2, Hours: Daily(5, 8*Hour, 17*Hour)}},
		Approvals:  []Approval{{Name: "search", Office: "customs", Minutes: 45, IsInspection: true}},
		Cargoes:    []Cargo{{Name: "tea", Approvals: []string{"search"}}},
		Until:      Week,
	}
	for i := range trucks {
		scenario.Trucks = append(scenario.Trucks, Truck{Name: fmt.Sprint("Tea ", i+1), Cargo: "tea", Arrives: Minutes(10 * i)})
	}
	return scenario
}

// atOnce makes each call from a goroutine of its own, and starts them together.
func atOnce(calls int, call func(index int)) {
	var group sync.WaitGroup
	start := make(chan struct{})
	for index := range calls {
		group.Add(1)
		go func() {
			defer group.Done()
			<-start
			call(index)
		}()
	}
	close(start)
	group.Wait()
}

func TestALargeSweepReturnsEveryReport(t *testing.T) {
	scenario := teaPost(100)
	want := mustRun(t, scenario)
	atOnce(20_000, func(index int) {
		if got, err := Run(scenario); err != nil || !reflect.DeepEqual(got, want) {
			t.Errorf("run %d gave %v, or another report", index, err)
		}
	})
}

func TestRunsThatFailDoNotHoldUpLaterOnes(t *testing.T) {
	scenario, noYard := teaPost(100), teaPost(100)
	noYard.YardSpaces = 0
	want := mustRun(t, scenario)
	atOnce(3000, func(index int) {
		switch index % 3 {
		case 0:
			if _, err := Run(noYard); !errors.Is(err, ErrOutOfRange) {
				t.Errorf("a run with no yard gave %v", err)
			}
		case 1:
			if _, err := RunWithin(scenario, 1); !errors.Is(err, ErrOutOfMemory) {
				t.Errorf("a run with one byte gave %v", err)
			}
		default:
			if got, err := Run(scenario); err != nil || !reflect.DeepEqual(got, want) {
				t.Errorf("run %d gave %v, or another report", index, err)
			}
		}
	})
	if got := mustRun(t, scenario); !reflect.DeepEqual(got, want) {
		t.Errorf("the last run gave %+v", got)
	}
}
