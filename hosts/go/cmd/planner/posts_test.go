package main

import (
	"fmt"
	"strings"
)

// These are the files that the tests begin from, and the ways to change one.

// A post is the text of a planner's file.
type post string

// with replaces a text that's in the file just once. It panics otherwise, since the test would go on
// to try some other file than it says.
func (p post) with(old, new string) post {
	if count := strings.Count(string(p), old); count != 1 {
		panic(fmt.Sprintf("%q is found %d times in:\n%s", old, count, p))
	}
	return p.withEvery(old, new)
}

// withEvery replaces a text wherever it is, and panics if that's nowhere.
func (p post) withEvery(old, new string) post {
	if !strings.Contains(string(p), old) {
		panic(fmt.Sprintf("%q isn't found in:\n%s", old, p))
	}
	return post(strings.ReplaceAll(string(p), old, new))
}

// withKey adds a key to the scenario, after all its others.
func (p post) withKey(key, value string) post {
	return post(fmt.Sprintf("%s, %q: %s}", p[:len(p)-1], key, value))
}

const teaPost post = `{"yardSpaces": 1, "until": 1440,
 "offices": [{"name": "customs", "officers": 1, "hours": [{"opens": 0, "closes": 10080}]}],
 "approvals": [{"name": "entry", "office": "customs", "minutes": 30, "documents": ["invoice"]}],
 "cargoes": [{"name": "tea", "approvals": ["entry"]}],
 "trucks": [{"name": "A", "cargo": "tea", "arrives": 600}]}`

// Its truck is cleared at 18:10. It has no gate hours until a test adds some.
var eveningPost = teaPost.
	with(`"yardSpaces": 1, "until": 1440`, `"yardSpaces": 2, "until": 2880`).
	with(`"name": "A"`, `"name": "T1"`).
	with(`"arrives": 600`, `"arrives": 1060`)

const greenLane = `{"name": "green", "cargoes": ["fuel"], "spaces": 1}`

const lanePost post = `{"yardSpaces": 2, "until": 1440, "lanes": [` + greenLane + `],
 "offices": [{"name": "customs", "officers": 1, "hours": [{"opens": 0, "closes": 10080}]},
  {"name": "lab", "officers": 2, "hours": [{"opens": 0, "closes": 10080}]}],
 "approvals": [{"name": "entry", "office": "customs", "minutes": 30, "documents": ["invoice"]},
  {"name": "test", "office": "lab", "minutes": 300, "documents": ["sample form"]}],
 "cargoes": [{"name": "fuel", "approvals": ["entry"]}, {"name": "tea", "approvals": ["entry"]},
  {"name": "maize", "approvals": ["test"]}],
 "trucks": [{"name": "M1", "cargo": "maize", "arrives": 0}, {"name": "M2", "cargo": "maize", "arrives": 10},
  {"name": "F1", "cargo": "fuel", "arrives": 20}]}`

// These are "invoice" and "bill of lading" in Arabic.
const invoice, bill = "فاتورة", "بوليصة"

// Only the invoice is corrected, and "release" doesn't read that.
const twoPapers post = `{"yardSpaces": 1, "until": 1440,
 "offices": [{"name": "customs", "officers": 2, "hours": [{"opens": 0, "closes": 10080}]}],
 "approvals": [
  {"name": "entry", "office": "customs", "minutes": 30, "documents": ["` + invoice + `"]},
  {"name": "release", "office": "customs", "minutes": 300, "documents": ["` + bill + `"]}],
 "cargoes": [{"name": "tea", "approvals": ["entry", "release"]}],
 "trucks": [{"name": "T1", "cargo": "tea", "arrives": 0,
  "corrections": [{"at": 200, "document": "` + invoice + `"}]}]}`
