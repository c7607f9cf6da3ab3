package borderpost

// #include "library.h"
import "C"

import (
	"fmt"
	"runtime"
	"unicode/utf8"
)

// Minutes is a length of time, or a time counted from the start of the first week.
type Minutes int64

const (
	Hour Minutes = 60
	Day          = 24 * Hour
	Week         = 7 * Day
)

// A Scenario is a border post and its traffic. Its parts refer to each other by name.
type Scenario struct {
	YardSpaces int
	Offices    []Office
	Approvals  []Approval
	Cargoes    []Cargo
	Lanes      []Lane
	Trucks     []Truck
	Until      Minutes // The last minute to simulate.
	GateHours  []Shift // When trucks can leave. With no shifts, they always can.
}

// An Office is one agency of one country. Each officer works on one approval at a time.
type Office struct {
	Name     string
	Officers int
	Hours    []Shift
}

// A Shift is a time when an office or the gate is open, and repeats every week. It opens within the
// first week, and may run on into the next.
type Shift struct{ Opens, Closes Minutes }

// Daily returns the same shift for each of the week's first few days.
func Daily(days int, opens, closes Minutes) []Shift {
	var shifts []Shift
	for day := range Minutes(days) {
		shifts = append(shifts, Shift{day*Day + opens, day*Day + closes})
	}
	return shifts
}

// An Approval is something that an office grants to a truck.
type Approval struct {
	Name           string
	Office         string
	Minutes        Minutes  // How long an officer takes over it.
	IsInspection   bool     // An inspection needs the truck in the yard, and a review doesn't.
	Documents      []string // These have to be handed in before work starts.
	ReliesOn       []string // These approvals have to be valid when work starts.
	ValidFor       Minutes  // It never expires if this is zero.
	RenewalMinutes Minutes  // A renewal takes the full time if this is zero.
}

// A Cargo lists every approval that a truck needs to carry it across.
type Cargo struct {
	Name      string
	Approvals []string
}

// A Lane has the trucks that carry its cargoes. They use its spaces first, and then the shared ones.
type Lane struct {
	Name       string
	Cargoes    []string
	Spaces     int  // These come out of the yard's total, and only its trucks use them.
	IsPriority bool // All work on its trucks goes ahead of ordinary work.
}

// A Truck is one vehicle's visit to the post.
type Truck struct {
	Name    string
	Cargo   string
	Arrives Minutes
	// Documents that travel separately, ahead of the truck or behind it. The driver hands in the
	// rest on entering the yard.
	Lodged      []Filing
	Corrections []Filing
}

// A Filing says when a document is lodged or corrected.
type Filing struct {
	Document string
	At       Minutes
}

// A lender lays a scenario out for the library, in Go's memory, and pins it until Unpin is called.
type lender struct {
	runtime.Pinner
	err error // The library would reject a bad name too, but without saying which.
}

func (l *lender) scenario(s Scenario) C.borderpost_Scenario {
	c := C.borderpost_Scenario{yard_spaces: C.int64_t(s.YardSpaces), until: C.int64_t(s.Until)}
	c.offices.data, c.offices.size = lend(l, s.Offices, l.office)
	c.approvals.data, c.approvals.size = lend(l, s.Approvals, l.approval)
	c.cargoes.data, c.cargoes.size = lend(l, s.Cargoes, l.cargo)
	c.lanes.data, c.lanes.size = lend(l, s.Lanes, l.lane)
	c.trucks.data, c.trucks.size = lend(l, s.Trucks, l.truck)
	c.gate_hours = l.shifts(s.GateHours)
	return c
}

func (l *lender) office(o Office) C.borderpost_Office {
	return C.borderpost_Office{name: l.text(o.Name), officers: C.int64_t(o.Officers), hours: l.shifts(o.Hours)}
}

func (l *lender) shifts(shifts []Shift) C.borderpost_ShiftList {
	data, size := lend(l, shifts, func(s Shift) C.borderpost_Shift {
		return C.borderpost_Shift{opens: C.int64_t(s.Opens), closes: C.int64_t(s.Closes)}
	})
	return C.borderpost_ShiftList{data: data, size: size}
}

func (l *lender) approval(a Approval) C.borderpost_Approval {
	return C.borderpost_Approval{
		name:            l.text(a.Name),
		office:          l.text(a.Office),
		minutes:         C.int64_t(a.Minutes),
		is_inspection:   C.bool(a.IsInspection),
		documents:       l.texts(a.Documents),
		relies_on:       l.texts(a.ReliesOn),
		valid_for:       noneIfZero(a.ValidFor),
		renewal_minutes: noneIfZero(a.RenewalMinutes),
	}
}

func (l *lender) cargo(c Cargo) C.borderpost_Cargo {
	return C.borderpost_Cargo{name: l.text(c.Name), approvals: l.texts(c.Approvals)}
}

func (l *lender) lane(lane Lane) C.borderpost_Lane {
	return C.borderpost_Lane{
		name:        l.text(lane.Name),
		cargoes:     l.texts(lane.Cargoes),
		spaces:      C.int64_t(lane.Spaces),
		is_priority: C.bool(lane.IsPriority),
	}
}

func (l *lender) truck(t Truck) C.borderpost_Truck {
	return C.borderpost_Truck{
		name:        l.text(t.Name),
		cargo:       l.text(t.Cargo),
		arrives:     C.int64_t(t.Arrives),
		lodged:      l.filings(t.Lodged),
		corrections: l.filings(t.Corrections),
	}
}

func (l *lender) filings(filings []Filing) C.borderpost_FilingList {
	data, size := lend(l, filings, func(f Filing) C.borderpost_Filing {
		return C.borderpost_Filing{document: l.text(f.Document), at: C.int64_t(f.At)}
	})
	return C.borderpost_FilingList{data: data, size: size}
}

func (l *lender) texts(texts []string) C.borderpost_TextList {
	data, size := lend(l, texts, l.text)
	return C.borderpost_TextList{data: data, size: size}
}

func (l *lender) text(s string) C.borderpost_Text {
	if !utf8.ValidString(s) {
		l.err = fmt.Errorf("%w: %q", ErrNotUTF8, s)
	}
	data, size := lend(l, []byte(s), func(b byte) C.char { return C.char(b) })
	return C.borderpost_Text{data: data, size: size}
}

func lend[From, To any](l *lender, items []From, convert func(From) To) (*To, C.size_t) {
	if len(items) == 0 {
		return nil, 0
	}
	converted := convertAll(items, convert)
	l.Pin(&converted[0])
	return &converted[0], C.size_t(len(items))
}

func noneIfZero(m Minutes) C.borderpost_IntOrNone {
	return C.borderpost_IntOrNone{is_some: m != 0, value: C.int64_t(m)}
}
