package borderpost

import (
	"errors"
	"fmt"
	"math/rand/v2"
	"reflect"
	"runtime"
	"runtime/pprof"
	"sort"
	"strings"
	"sync"
	"sync/atomic"
	"testing"
	"time"
)

// This is the post in README.md's "Call it", with a truck every ten minutes.
func teaPost(trucks int) Scenario {
	scenario := Scenario{
		YardSpaces: 20,
		Offices:    []Office{{Name: "customs", Officers: 2, Hours: Daily(5, 8*Hour, 17*Hour)}},
		Approvals:  []Approval{{Name: "search", Office: "customs", Minutes: 45, IsInspection: true}},
		Cargoes:    []Cargo{{Name: "tea", Approvals: []string{"search"}}},
		Until:      Week,
	}
	for i := range trucks {
		scenario.Trucks = append(scenario.Trucks, Truck{Name: fmt.Sprint("Tea ", i+1), Cargo: "tea", Arrives: Minutes(10 * i)})
	}
	return scenario
}

// atOnce makes each call from a goroutine of its own, and starts them together.
func atOnce(calls int, call func(index int)) {
	var group sync.WaitGroup
	start := make(chan struct{})
	for index := range calls {
		group.Add(1)
		go func() {
			defer group.Done()
			<-start
			call(index)
		}()
	}
	close(start)
	group.Wait()
}

func TestALargeSweepReturnsEveryReport(t *testing.T) {
	scenario := teaPost(100)
	want := mustRun(t, scenario)
	atOnce(20_000, func(index int) {
		if got, err := Run(scenario); err != nil || !reflect.DeepEqual(got, want) {
			t.Errorf("run %d gave %v, or another report", index, err)
		}
	})
}

func TestRunsThatFailDoNotHoldUpLaterOnes(t *testing.T) {
	scenario, noYard := teaPost(100), teaPost(100)
	noYard.YardSpaces = 0
	want := mustRun(t, scenario)
	atOnce(3000, func(index int) {
		switch index % 3 {
		case 0:
			if _, err := Run(noYard); !errors.Is(err, ErrOutOfRange) {
				t.Errorf("a run with no yard gave %v", err)
			}
		case 1:
			if _, err := RunWithin(scenario, 1); !errors.Is(err, ErrOutOfMemory) {
				t.Errorf("a run with one byte gave %v", err)
			}
		default:
			if got, err := Run(scenario); err != nil || !reflect.DeepEqual(got, want) {
				t.Errorf("run %d gave %v, or another report", index, err)
			}
		}
	})
	if got := mustRun(t, scenario); !reflect.DeepEqual(got, want) {
		t.Errorf("the last run gave %+v", got)
	}
}

// drawnRuns returns runs that end in every way that a caller can bring about. Some have just enough
// memory, and some a byte less, so it would show if one run's memory counted against another's cap.
func drawnRuns(random *rand.Rand) (runs []func() (Report, error)) {
	add := func(scenario Scenario, maxBytes int) {
		runs = append(runs, func() (Report, error) { return RunWithin(scenario, uint(maxBytes)) })
	}
	for _, spoil := range []func(*Scenario){
		func(s *Scenario) { s.YardSpaces = 0 },
		func(s *Scenario) { s.Trucks[1].Name = s.Trucks[0].Name },
		func(s *Scenario) { s.Trucks[1].Cargo = "tee" },
		func(s *Scenario) { s.Trucks[1].Name = "\xff" },
		func(s *Scenario) { s.Offices[0].Hours = nil },
	} {
		draw := func() Scenario {
			scenario := teaPost(2 + random.IntN(300))
			scenario.YardSpaces, scenario.Offices[0].Officers = 1+random.IntN(30), 1+random.IntN(4)
			return scenario
		}
		good, bad := draw(), draw()
		spoil(&bad)
		enough := 1 + sort.Search(1<<26, func(less int) bool {
			_, err := RunWithin(good, uint(1+less))
			return err == nil
		})
		for _, maxBytes := range []int{0, enough, enough - 1, 1 + random.IntN(enough)} {
			add(good, maxBytes)
			add(bad, maxBytes)
		}
		runs = append(runs, func() (Report, error) { return Run(good) })
	}
	return runs
}

// A program only dies at 10,000 threads, and whether it gets there is down to timing. So this asks
// for more: the threads have to go by the machine's size, and not by the sweep's.
func TestAnySweepGivesEachRunItsOwnAnswerOnAFewThreads(t *testing.T) {
	mostThreads := 20 + 3*(runtime.NumCPU()+runtime.GOMAXPROCS(0))
	for seed, size := range []int{10, 300, 5000} {
		random := rand.New(rand.NewPCG(uint64(seed), 3))
		runs := drawnRuns(random)
		reports, errs := make([]Report, len(runs)), make([]error, len(runs))
		for i, run := range runs {
			reports[i], errs[i] = run()
		}

		order := random.Perm(size + len(runs))
		atOnce(len(order), func(index int) {
			i := order[index] % len(runs)
			if got, err := runs[i](); !reflect.DeepEqual(got, reports[i]) || !reflect.DeepEqual(err, errs[i]) {
				t.Errorf("run %d gave %v or another report, and alone it gave %v", i, err, errs[i])
			}
		})
		if threads := pprof.Lookup("threadcreate").Count(); threads > mostThreads {
			t.Fatalf("%d runs took %d threads, and %d should do", len(order), threads, mostThreads)
		}
	}
}

// This counts the goroutines that are inside the library, since a busy machine would upset a timing.
func TestASweepHasARunOnEveryCore(t *testing.T) {
	scenario, cores := busyPost(5, 20), min(runtime.NumCPU(), runtime.GOMAXPROCS(0))
	var isDone atomic.Bool
	atOnce(1+2*cores, func(index int) {
		if index > 0 {
			for !isDone.Load() {
				if _, err := Run(scenario); err != nil {
					t.Error(err)
					return
				}
			}
			return
		}

		defer isDone.Store(true)
		stacks, most := make([]byte, cores<<16), 0
		for start := time.Now(); most < cores; time.Sleep(time.Millisecond) {
			if time.Since(start) > 30*time.Second {
				t.Errorf("only %d runs went on at once, on %d cores", most, cores)
				return
			}
			most = max(most, strings.Count(string(stacks[:runtime.Stack(stacks, true)]), "_Cfunc_borderpost_try_run("))
		}
	})
}
