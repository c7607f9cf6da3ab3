package borderpost

// #include "library.h"
import "C"

import "unsafe"

// A Report says how a scenario went. Each period in it includes the minute From, and not To.
type Report struct {
	Crossings []Crossing // In the order of the scenario's trucks.
	Blockages []Blockage
	Lanes     []LaneUse // In the order of the scenario's lanes.
}

// A Crossing is what happened to one truck.
type Crossing struct {
	Truck             string
	Lane              string // Empty if the truck is in none.
	SpaceLane         string // The lane whose space it took. It's empty for a shared space, or no space.
	Arrived           Minutes
	Entered           *Minutes // Nil if the run ended with the truck on the road.
	Departed          *Minutes // Nil if the run ended with the truck at the post.
	Stay              Minutes  // From its arrival to its departure, or else to the end of the run.
	Chain             []Link   // What determined its departure, in order. These add up to Stay.
	Permits           []Permit // The approvals that were valid when its stay ended.
	Expiries          []Expiry
	Events            []Event  // All that happened to its approvals, even before it arrived.
	MissedCorrections []Filing // These came after it had left, and changed nothing.
}

// A Link is a stretch of a truck's stay, and the wait or the work that it was spent on.
type Link struct {
	Kind     LinkKind
	From, To Minutes
	Subject  string // The approval, unless the kind says otherwise.
	Office   string // The approval's office, if the subject is an approval.
	Round    Round
}

// A LinkKind is a wait or some work. If several of an office's reasons for a wait apply, the first
// of them here is given.
type LinkKind string

const (
	// Every space that the truck may use was taken. The subject is the truck whose space it got, if any.
	YardFull        LinkKind = "yard full"
	DocumentLate    LinkKind = "document late" // The subject is the document.
	OfficeClosed    LinkKind = "office closed"
	ClosingSoon     LinkKind = "closing soon" // The inspection couldn't have ended by closing time.
	OfficersBusy    LinkKind = "officers busy"
	OtherInspection LinkKind = "other inspection" // An officer was free, but the truck wasn't.
	Review          LinkKind = "review"
	Inspection      LinkKind = "inspection"
	JointInspection LinkKind = "joint inspection"
	AbandonedWork   LinkKind = "abandoned work" // A correction cut this work short.
	GateClosed      LinkKind = "gate closed"    // Nothing else kept the truck. There's no subject.
)

var linkKinds = []LinkKind{
	C.borderpost_LinkKind_yard_full:        YardFull,
	C.borderpost_LinkKind_document_late:    DocumentLate,
	C.borderpost_LinkKind_office_closed:    OfficeClosed,
	C.borderpost_LinkKind_closing_soon:     ClosingSoon,
	C.borderpost_LinkKind_officers_busy:    OfficersBusy,
	C.borderpost_LinkKind_other_inspection: OtherInspection,
	C.borderpost_LinkKind_review:           Review,
	C.borderpost_LinkKind_inspection:       Inspection,
	C.borderpost_LinkKind_joint_inspection: JointInspection,
	C.borderpost_LinkKind_abandoned_work:   AbandonedWork,
	C.borderpost_LinkKind_gate_closed:      GateClosed,
}

// A Round says why an approval is being sought.
type Round string

const (
	First   Round = "first"
	Renewal Round = "renewal" // It expired.
	Rework  Round = "rework"  // A correction reopened it.
)

var rounds = []Round{
	C.borderpost_Round_first:   First,
	C.borderpost_Round_renewal: Renewal,
	C.borderpost_Round_rework:  Rework,
}

// A Permit is an approval that's valid from Granted up to Expires, or for good if that's nil.
type Permit struct {
	Approval string
	Granted  Minutes
	Expires  *Minutes
}

// An Expiry is a permit that ran out before its truck left.
type Expiry struct {
	Approval string
	At       Minutes
	// The approvals that were in an office's queue or with an officer, in the permit's last minute.
	StillDeciding []string
}

// An Event is something that happened to one of a truck's approvals.
type Event struct {
	At       Minutes
	Approval string
	Kind     EventKind
}

// An EventKind says what happened to an approval.
type EventKind string

const (
	Started        EventKind = "started"
	StartedJointly EventKind = "started jointly"
	Granted        EventKind = "granted"
	Expired        EventKind = "expired"
	Reopened       EventKind = "reopened"
)

var eventKinds = []EventKind{
	C.borderpost_EventKind_started:         Started,
	C.borderpost_EventKind_started_jointly: StartedJointly,
	C.borderpost_EventKind_granted:         Granted,
	C.borderpost_EventKind_expired:         Expired,
	C.borderpost_EventKind_reopened:        Reopened,
}

// A Blockage is a period when trucks were waiting on the road, even if other lanes' spaces stood empty.
type Blockage struct {
	From, To     Minutes
	LongestQueue int
}

// A LaneUse says what a lane's reserved spaces cost.
type LaneUse struct {
	Lane string
	Idle Minutes // The minutes that each of its spaces stood empty during a blockage, added up.
}

// The functions below copy a result out of the library's heap, so that the heap can be freed.

func readReport(c C.borderpost_Report) Report {
	return Report{
		Crossings: readAll(c.crossings.data, c.crossings.size, readCrossing),
		Blockages: readAll(c.blockages.data, c.blockages.size, readBlockage),
		Lanes:     readAll(c.lanes.data, c.lanes.size, readLaneUse),
	}
}

func readCrossing(c C.borderpost_Crossing) Crossing {
	return Crossing{
		Truck:             readText(c.truck),
		Lane:              readLaneName(c.lane),
		SpaceLane:         readLaneName(c.space_lane),
		Arrived:           Minutes(c.arrived),
		Entered:           readOptional(c.entered),
		Departed:          readOptional(c.departed),
		Stay:              Minutes(c.stay),
		Chain:             readAll(c.chain.data, c.chain.size, readLink),
		Permits:           readAll(c.permits.data, c.permits.size, readPermit),
		Expiries:          readAll(c.expiries.data, c.expiries.size, readExpiry),
		Events:            readAll(c.events.data, c.events.size, readEvent),
		MissedCorrections: readAll(c.missed_corrections.data, c.missed_corrections.size, readFiling),
	}
}

func readLink(c C.borderpost_Link) Link {
	return Link{
		Kind:    linkKinds[c.kind],
		From:    Minutes(c.from),
		To:      Minutes(c.to),
		Subject: readText(c.subject),
		Office:  readText(c.office),
		Round:   rounds[c.round],
	}
}

func readPermit(c C.borderpost_Permit) Permit {
	return Permit{readText(c.approval), Minutes(c.granted), readOptional(c.expires)}
}

func readExpiry(c C.borderpost_Expiry) Expiry {
	deciding := readAll(c.still_deciding.data, c.still_deciding.size, readText)
	return Expiry{readText(c.approval), Minutes(c.at), deciding}
}

func readEvent(c C.borderpost_Event) Event {
	return Event{Minutes(c.at), readText(c.approval), eventKinds[c.kind]}
}

func readFiling(c C.borderpost_Filing) Filing {
	return Filing{readText(c.document), Minutes(c.at)}
}

func readBlockage(c C.borderpost_Blockage) Blockage {
	return Blockage{Minutes(c.from), Minutes(c.to), int(c.longest_queue)}
}

func readLaneUse(c C.borderpost_LaneUse) LaneUse {
	return LaneUse{readText(c.lane), Minutes(c.idle)}
}

// No lane's name is empty, so that can stand for none.
func readLaneName(c C.borderpost_TextOrNone) string {
	if !c.is_some {
		return ""
	}
	return readText(c.value)
}

func readOptional(c C.borderpost_IntOrNone) *Minutes {
	if !c.is_some {
		return nil
	}
	minutes := Minutes(c.value)
	return &minutes
}

func readText(c C.borderpost_Text) string {
	return string(unsafe.Slice((*byte)(unsafe.Pointer(c.data)), c.size))
}

func readAll[From, To any](data *From, size C.size_t, read func(From) To) []To {
	return convertAll(unsafe.Slice(data, size), read)
}
