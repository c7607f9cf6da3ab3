// Package borderpost simulates trucks and their papers at a border post that two countries share.
// The rules are all in the Stet library, and this package only carries data to it and back.
package borderpost

// #cgo LDFLAGS: ${SRCDIR}/lib/libborderpost.a
// #include <stdlib.h>
// #include "library.h"
import "C"

import (
	"embed"
	"errors"
	"fmt"
	"runtime"
	"unsafe"
)

// Go only knows of a subfolder's files if they're embedded. So this is what makes its cache notice a
// new build, and `go mod vendor` copy it. The linker leaves the unused bytes out of a program.
//
//go:embed lib
var _ embed.FS

// Every error from Run wraps one of these, and its message says what's at fault.
var (
	ErrOutOfRange     = errors.New("out of range")
	ErrDuplicateName  = errors.New("duplicate name")
	ErrUnknownName    = errors.New("unknown name")
	ErrNeverGrantable = errors.New("never grantable")
	ErrNotUTF8        = errors.New("a name isn't UTF-8")
	ErrOutOfMemory    = errors.New("out of memory")

	// ErrStopped means that the library has a bug. Other runs aren't affected.
	ErrStopped = errors.New("the run was stopped")
)

var problems = []error{
	C.borderpost_ProblemKind_out_of_range:    ErrOutOfRange,
	C.borderpost_ProblemKind_duplicate_name:  ErrDuplicateName,
	C.borderpost_ProblemKind_unknown_name:    ErrUnknownName,
	C.borderpost_ProblemKind_never_grantable: ErrNeverGrantable,
}

// A run holds a thread, and Go kills a program that has over 10,000. So runs take turns, one on each
// core, and a goroutine that's waiting here holds none.
var turns = make(chan struct{}, runtime.NumCPU())

// Run runs a scenario to its end. The same scenario always gives the same report, and any number of
// goroutines may call Run at once. When there's a run on every core, the rest wait for their turn.
func Run(scenario Scenario) (Report, error) { return RunWithin(scenario, 0) }

// RunWithin is like Run, but stops if the library needs more than maxBytes of memory, unless that's
// zero. A stuck truck or a growing backlog goes on adding to the report until the run ends. The cap
// is for this run alone, and leaves out Go's copies of the scenario and the report.
func RunWithin(scenario Scenario, maxBytes uint) (Report, error) {
	turns <- struct{}{}
	defer func() { <-turns }()

	// The reason that a call stopped is kept for each thread.
	runtime.LockOSThread()
	defer runtime.UnlockOSThread()

	// The library keeps pointers to its heap, so that can't be in Go's memory.
	heap := (*C.borderpost_Heap)(C.calloc(1, C.sizeof_borderpost_Heap))
	defer C.free(unsafe.Pointer(heap))
	defer C.borderpost_free_heap(heap)
	heap.limit = C.size_t(maxBytes)

	var memory lender
	defer memory.Unpin()
	input := memory.scenario(scenario)
	if memory.err != nil {
		return Report{}, memory.err
	}

	var result C.borderpost_ReportOrProblem
	status := C.borderpost_try_run(heap, &input, &result)
	if status == C.borderpost_OUT_OF_MEMORY {
		return Report{}, ErrOutOfMemory
	}
	if status != C.borderpost_RETURNED {
		return Report{}, fmt.Errorf("%w: %s", ErrStopped, C.GoString(C.borderpost_stopped()))
	}
	if result.kind == C.borderpost_ReportOrProblem_failed {
		problem := (*C.borderpost_Problem)(unsafe.Pointer(&result.anon0))
		return Report{}, fmt.Errorf("%w: %s", problems[problem.kind], readText(problem.message))
	}
	return readReport(*(*C.borderpost_Report)(unsafe.Pointer(&result.anon0))), nil
}

func convertAll[From, To any](items []From, convert func(From) To) []To {
	if len(items) == 0 {
		return nil
	}
	converted := make([]To, len(items))
	for i, item := range items {
		converted[i] = convert(item)
	}
	return converted
}
