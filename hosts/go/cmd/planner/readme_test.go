package main

import (
	"fmt"
	"regexp"
	"strings"
	"testing"

	"borderpost"
)

// fromReadme returns what the pattern's one group first matches in README.md.
func fromReadme(t *testing.T, pattern string) string {
	t.Helper()
	match := regexp.MustCompile(pattern).FindStringSubmatch(readFile(t, "../../../../README.md"))
	if match == nil {
		t.Fatalf("README.md has nothing like %s", pattern)
	}
	return match[1]
}

func TestTheSampleRunsAsTheReadmeShows(t *testing.T) {
	sample := post(strings.TrimSpace(readFile(t, "sample.json")))
	expectFirstLines(t, sample, fromReadme(t, `(?m)^(Maize 1: .*(?:\n  .*)+)`))
	expectLines(t, sample.withKey("lanes", fromReadme(t, `"lanes": (\[.*\])`)),
		fromReadme(t, `(?m)^(Lane green: .*\n.*)`))
}

func TestTheReadmesGateShutsEachNightOfARunOfAnyLength(t *testing.T) {
	hours := fromReadme(t, `"gateHours": (\[[^\]]*\])`)
	for day := range borderpost.Minutes(15) {
		arrives := day*borderpost.Day + 18*borderpost.Hour
		file := teaPost.
			with(`"until": 1440`, `"until": 30000`).
			with(`"arrives": 600`, fmt.Sprintf(`"arrives": %d`, arrives)).
			withKey("gateHours", hours)
		expectFirstLines(t, file,
			fmt.Sprintf("A: arrived %s, left %s after 12h00", clock(arrives), clock(arrives+12*borderpost.Hour)))
	}
}

func TestRenewalsCanSwampAnOfficeAsTheReadmeSays(t *testing.T) {
	search := `{"name": "search", "office": "customs", "minutes": 30, "isInspection": true, "reliesOn": ["entry"]}`
	for trucks, want := range map[int]int{16: 16, 17: 0} {
		var list []string
		for i := range trucks {
			list = append(list, fmt.Sprintf(`{"name": "T%d", "cargo": "tea", "arrives": 0}`, i))
		}
		got := runPlanner(t, teaPost.
			with(`"until": 1440`, `"until": 10080`).
			with(`"approvals": ["entry"]`, `"approvals": ["entry", "search"]`).
			with(`"documents": ["invoice"]}`, `"validFor": 240}, `+search).
			with(`{"name": "A", "cargo": "tea", "arrives": 600}`, strings.Join(list, ", ")))
		if left := strings.Count(got.stdout, ", left "); got.code != 0 || left != want {
			t.Errorf("%d of %d trucks left, and the planner said %q", left, trucks, got.stderr)
		}
	}
}
