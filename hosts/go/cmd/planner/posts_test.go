package main

import "strings"

// These are the files that the tests begin from.

const teaPost = `{"yardSpaces": 1, "until": 1440,
 "offices": [{"name": "customs", "officers": 1, "hours": [{"opens": 0, "closes": 10080}]}],
 "approvals": [{"name": "entry", "office": "customs", "minutes": 30, "documents": ["invoice"]}],
 "cargoes": [{"name": "tea", "approvals": ["entry"]}],
 "trucks": [{"name": "A", "cargo": "tea", "arrives": 600}]}`

// teaPostWith takes pairs of a text and what to put in its place.
func teaPostWith(changes ...string) string { return strings.NewReplacer(changes...).Replace(teaPost) }

const dayShifts = `[{"opens": 360, "closes": 1080}, {"opens": 1800, "closes": 2520}]`

// gatePost takes what to add after the scenario's other keys.
func gatePost(more string) string {
	return teaPostWith(`"yardSpaces": 1, "until": 1440`, `"yardSpaces": 2, "until": 2880`,
		`"A"`, `"T1"`, `600}]`, `1060}]`+more)
}

const (
	greenLane = `{"name": "green", "cargoes": ["fuel"], "spaces": 1}`
	lanePost  = `{"yardSpaces": 2, "until": 1440, "lanes": [` + greenLane + `],
 "offices": [{"name": "customs", "officers": 1, "hours": [{"opens": 0, "closes": 10080}]},
  {"name": "lab", "officers": 2, "hours": [{"opens": 0, "closes": 10080}]}],
 "approvals": [{"name": "entry", "office": "customs", "minutes": 30, "documents": ["invoice"]},
  {"name": "test", "office": "lab", "minutes": 300, "documents": ["sample form"]}],
 "cargoes": [{"name": "fuel", "approvals": ["entry"]}, {"name": "tea", "approvals": ["entry"]},
  {"name": "maize", "approvals": ["test"]}],
 "trucks": [{"name": "M1", "cargo": "maize", "arrives": 0}, {"name": "M2", "cargo": "maize", "arrives": 10},
  {"name": "F1", "cargo": "fuel", "arrives": 20}]}`
)

// lanePostWith takes pairs of a text and what to put in its place.
func lanePostWith(changes ...string) string { return strings.NewReplacer(changes...).Replace(lanePost) }

// These are "invoice" and "bill of lading" in Arabic.
const invoice, bill = "فاتورة", "بوليصة"

// Only the invoice is corrected, and "release" doesn't read that.
const twoPapers = `{"yardSpaces": 1, "until": 1440,
 "offices": [{"name": "customs", "officers": 2, "hours": [{"opens": 0, "closes": 10080}]}],
 "approvals": [
  {"name": "entry", "office": "customs", "minutes": 30, "documents": ["` + invoice + `"]},
  {"name": "release", "office": "customs", "minutes": 300, "documents": ["` + bill + `"]}],
 "cargoes": [{"name": "tea", "approvals": ["entry", "release"]}],
 "trucks": [{"name": "T1", "cargo": "tea", "arrives": 0,
  "corrections": [{"at": 200, "document": "` + invoice + `"}]}]}`

// twoPapersWith takes pairs of a text and what to put in its place.
func twoPapersWith(changes ...string) string {
	return strings.NewReplacer(changes...).Replace(twoPapers)
}
