package main

import (
	"cmp"
	"fmt"
	"io"
	"maps"
	"slices"
	"strings"

	"borderpost"
)

func format(report borderpost.Report) string {
	var out strings.Builder
	for _, crossing := range report.Crossings {
		writeCrossing(&out, crossing)
	}
	for _, blockage := range report.Blockages {
		fmt.Fprintf(&out, "Yard blocked from %s to %s, with up to %d on the road\n",
			clock(blockage.From), clock(blockage.To), blockage.LongestQueue)
	}
	writeLanes(&out, report)
	writeTotals(&out, report.Crossings)
	return out.String()
}

func writeCrossing(out io.Writer, crossing borderpost.Crossing) {
	ending := "still here"
	if crossing.Departed != nil {
		ending = "left " + clock(*crossing.Departed)
	}
	fmt.Fprintf(out, "%s: arrived %s, %s after %s",
		crossing.Truck, clock(crossing.Arrived), ending, length(crossing.Stay))
	if crossing.SpaceLane != "" {
		fmt.Fprintf(out, ", in %s's space", crossing.SpaceLane)
	}
	fmt.Fprintln(out)

	for _, link := range crossing.Chain {
		fmt.Fprintf(out, "  %s %7s  %s\n",
			clock(link.From), length(link.To-link.From), describe(link, crossing.Entered))
	}
	for _, expiry := range crossing.Expiries {
		fmt.Fprintf(out, "  ! %s expired %s", expiry.Approval, clock(expiry.At))
		if len(expiry.StillDeciding) > 0 {
			fmt.Fprintf(out, ", while waiting for %s", strings.Join(expiry.StillDeciding, " and "))
		}
		fmt.Fprintln(out)
	}
	for _, correction := range crossing.MissedCorrections {
		fmt.Fprintf(out, "  ! %s corrected %s, too late\n", correction.Document, clock(correction.At))
	}
	fmt.Fprintln(out)
}

func describe(link borderpost.Link, entered *borderpost.Minutes) string {
	switch {
	case link.Subject == "":
		return string(link.Kind)
	case link.Kind == borderpost.YardFull && entered != nil && *entered == link.To:
		return fmt.Sprintf("%s until %s left", link.Kind, link.Subject)
	case link.Kind == borderpost.YardFull: // The chain turns to an approval before the space is free.
		return fmt.Sprintf("%s: waiting for %s's space", link.Kind, link.Subject)
	case link.Round != borderpost.First:
		return fmt.Sprintf("%s: %s (%s)", link.Kind, link.Subject, link.Round)
	default:
		return fmt.Sprintf("%s: %s", link.Kind, link.Subject)
	}
}

// writeLanes counts each truck under its own lane, whichever space it took.
func writeLanes(out io.Writer, report borderpost.Report) {
	if len(report.Lanes) == 0 {
		return
	}
	stays := map[string][]borderpost.Minutes{}
	for _, crossing := range report.Crossings {
		stays[crossing.Lane] = append(stays[crossing.Lane], crossing.Stay)
	}
	for _, use := range report.Lanes {
		fmt.Fprintf(out, "Lane %s: %s, idle %s\n", use.Lane, summarize(stays[use.Lane]), length(use.Idle))
	}
	fmt.Fprintf(out, "No lane: %s\n", summarize(stays[""]))
}

func summarize(stays []borderpost.Minutes) string {
	var total, longest, mean borderpost.Minutes
	for _, stay := range stays {
		total, longest = total+stay, max(longest, stay)
	}
	if len(stays) > 0 {
		mean = total / borderpost.Minutes(len(stays))
	}
	return fmt.Sprintf("trucks %d, mean stay %s, longest %s", len(stays), length(mean), length(longest))
}

// writeTotals adds up all the chains by cause and office, and lists the largest first.
func writeTotals(out io.Writer, crossings []borderpost.Crossing) {
	totals := map[string]borderpost.Minutes{}
	for _, crossing := range crossings {
		for _, link := range crossing.Chain {
			cause := string(link.Kind)
			if link.Office != "" {
				cause += ": " + link.Office
			}
			totals[cause] += link.To - link.From
		}
	}

	causes := slices.SortedFunc(maps.Keys(totals), func(a, b string) int {
		return cmp.Or(cmp.Compare(totals[b], totals[a]), cmp.Compare(a, b))
	})
	fmt.Fprintln(out, "Where the time went:")
	for _, cause := range causes {
		fmt.Fprintf(out, "  %7s  %s\n", length(totals[cause]), cause)
	}
}

// clock takes minute 0 to be the start of a Monday.
func clock(at borderpost.Minutes) string {
	days := []string{"Mon", "Tue", "Wed", "Thu", "Fri", "Sat", "Sun"}
	text := fmt.Sprintf("%s %02d:%02d", days[at/borderpost.Day%7], at/borderpost.Hour%24, at%borderpost.Hour)
	if at >= borderpost.Week {
		return fmt.Sprintf("week %d %s", at/borderpost.Week+1, text)
	}
	return text
}

func length(minutes borderpost.Minutes) string {
	return fmt.Sprintf("%dh%02d", minutes/borderpost.Hour, minutes%borderpost.Hour)
}
