package main

import (
	"fmt"

	"borderpost"
)

// A key has all that the planner knows about one key of an object.
type key struct {
	name       string // As README.md spells it.
	field      any    // A pointer to where its value goes.
	itemNoun   string // For a list, what a refusal calls one of its items.
	isOptional bool
}

// keysOf takes a pointer to a scenario, or to a part of one. If a file leaves out several required
// keys, the refusal names the one that comes first here.
func keysOf(object any) []key {
	switch o := object.(type) {
	case *borderpost.Scenario:
		return []key{
			{name: "yardSpaces", field: &o.YardSpaces},
			{name: "offices", field: &o.Offices, itemNoun: "office"},
			{name: "approvals", field: &o.Approvals, itemNoun: "approval"},
			{name: "cargoes", field: &o.Cargoes, itemNoun: "cargo"},
			{name: "lanes", field: &o.Lanes, itemNoun: "lane", isOptional: true},
			{name: "trucks", field: &o.Trucks, itemNoun: "truck"},
			{name: "until", field: &o.Until},
			{name: "gateHours", field: &o.GateHours, itemNoun: "gate shift", isOptional: true},
		}
	case *borderpost.Office:
		return []key{
			{name: "name", field: &o.Name},
			{name: "officers", field: &o.Officers},
			{name: "hours", field: &o.Hours, itemNoun: "shift"},
		}
	case *borderpost.Shift:
		return []key{
			{name: "opens", field: &o.Opens},
			{name: "closes", field: &o.Closes},
		}
	case *borderpost.Approval:
		return []key{
			{name: "name", field: &o.Name},
			{name: "office", field: &o.Office},
			{name: "minutes", field: &o.Minutes},
			{name: "isInspection", field: &o.IsInspection, isOptional: true},
			{name: "documents", field: &o.Documents, itemNoun: "document", isOptional: true},
			{name: "reliesOn", field: &o.ReliesOn, itemNoun: "prerequisite", isOptional: true},
			{name: "validFor", field: &o.ValidFor, isOptional: true},
			{name: "renewalMinutes", field: &o.RenewalMinutes, isOptional: true},
		}
	case *borderpost.Cargo:
		return []key{
			{name: "name", field: &o.Name},
			{name: "approvals", field: &o.Approvals, itemNoun: "approval"},
		}
	case *borderpost.Lane:
		return []key{
			{name: "name", field: &o.Name},
			{name: "cargoes", field: &o.Cargoes, itemNoun: "cargo"},
			{name: "spaces", field: &o.Spaces},
			{name: "isPriority", field: &o.IsPriority, isOptional: true},
		}
	case *borderpost.Truck:
		return []key{
			{name: "name", field: &o.Name},
			{name: "cargo", field: &o.Cargo},
			{name: "arrives", field: &o.Arrives},
			{name: "lodged", field: &o.Lodged, itemNoun: "lodged document", isOptional: true},
			{name: "corrections", field: &o.Corrections, itemNoun: "correction", isOptional: true},
		}
	case *borderpost.Filing:
		return []key{
			{name: "document", field: &o.Document},
			{name: "at", field: &o.At},
		}
	}
	panic(fmt.Sprintf("%T has no keys", object))
}
