package main

import (
	"fmt"
	"os"
	"regexp"
	"strings"
	"testing"

	"borderpost"
)

func TestTheReadmesGateShutsEachNightOfARunOfAnyLength(t *testing.T) {
	readme, err := os.ReadFile("../../../../README.md")
	if err != nil {
		t.Fatal(err)
	}
	hours := regexp.MustCompile(`"gateHours": \[[^\]]*\]`).Find(readme)
	for day := range borderpost.Minutes(15) {
		arrives := day*borderpost.Day + 18*borderpost.Hour
		text := teaPostWith(`1440`, `30000`, `600}]`, fmt.Sprintf(`%d}], %s`, arrives, hours))
		expectFirstLine(t, text,
			fmt.Sprintf("A: arrived %s, left %s after 12h00", clock(arrives), clock(arrives+12*borderpost.Hour)))
	}
}

func TestRenewalsCanSwampAnOfficeAsTheReadmeSays(t *testing.T) {
	for trucks, want := range map[int]int{16: 16, 17: 0} {
		var list []string
		for i := range trucks {
			list = append(list, fmt.Sprintf(`{"name": "T%d", "cargo": "tea", "arrives": 0}`, i))
		}
		got := runPlanner(t, teaPostWith(`1440`, `10080`, `["entry"]`, `["entry", "search"]`,
			`"documents": ["invoice"]}`, `"validFor": 240},
			{"name": "search", "office": "customs", "minutes": 30, "isInspection": true, "reliesOn": ["entry"]}`,
			`{"name": "A", "cargo": "tea", "arrives": 600}`, strings.Join(list, ", ")))
		if left := strings.Count(got.stdout, ", left "); got.code != 0 || left != want {
			t.Errorf("%d of %d trucks left, and the planner said %q", left, trucks, got.stderr)
		}
	}
}
