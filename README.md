# Trucks and Their Papers

`borderpost` is a library, written in Stet and called from Go, that simulates a border post shared by
two countries. You give it office hours, approvals, cargoes, trucks and yard space. It returns each
truck's crossing time, the chain of waits and work that determined its departure, the permits that
expired while other offices were deciding, and the periods when the yard was blocked.

## Try it

You need Stet, Go 1.24 or later, and a C compiler.

```sh
stet release borderpost.stet --lib c -o hosts/go/lib
cd hosts/go
go run ./cmd/planner cmd/planner/sample.json
```

The planner is a small caller that reads a scenario from JSON. Its
[report](hosts/go/cmd/planner/sample.txt) begins:

```text
Maize 1: arrived Mon 08:30, left Wed 08:20 after 47h50
  Mon 08:30    0h30  office closed: aflatoxin test
  Mon 09:00    8h00  review: aflatoxin test
  Mon 17:00   16h00  office closed: aflatoxin test
  Tue 09:00    4h10  review: aflatoxin test
  Tue 13:10   18h50  office closed: plant permit (renewal)
  Wed 08:00    0h20  inspection: plant permit (renewal)
  ! plant permit expired Tue 13:10, while waiting for aflatoxin test
```

## Call it

Build the library as above, and add it to your own Go module with
`go mod edit -require borderpost@v0.0.0 -replace borderpost=PATH/hosts/go`, where PATH is this folder.

```go
package main

import (
	"fmt"
	"log"

	bp "borderpost"
)

func main() {
	report, err := bp.Run(bp.Scenario{
		YardSpaces: 20,
		Offices:    []bp.Office{{Name: "customs", Officers: 2, Hours: bp.Daily(5, 8*bp.Hour, 17*bp.Hour)}},
		Approvals:  []bp.Approval{{Name: "search", Office: "customs", Minutes: 45, IsInspection: true}},
		Cargoes:    []bp.Cargo{{Name: "tea", Approvals: []string{"search"}}},
		Trucks:     []bp.Truck{{Name: "Tea 1", Cargo: "tea", Arrives: 7 * bp.Hour}},
		Until:      bp.Week,
	})
	if err != nil {
		log.Fatal(err)
	}
	for _, crossing := range report.Crossings {
		if crossing.Departed == nil {
			fmt.Println(crossing.Truck, "never left")
		}
		for _, link := range crossing.Chain {
			fmt.Println(link.Kind, link.To-link.From) // "office closed 60", then "inspection 45"
		}
	}
}
```

[scenario.go](hosts/go/scenario.go) and [report.go](hosts/go/report.go) describe every field. A year
of 1,000 trucks a day takes about 7 seconds and 1.7 GB. `RunWithin` caps the library's memory.

## How the post works

- **Time** is in whole minutes, and office hours repeat every week. Nothing is random.
- **Trucks** wait on the road for a yard space, in order of arrival, and leave as soon as all their
  approvals are valid. That may never happen, so a run stops at `Until`.
- **Documents** can be lodged ahead of their truck or behind it. The driver hands in the rest on
  entering the yard.
- **An approval** joins its office's queue when its documents are in and the approvals that it relies
  on are valid. It takes one officer. When it expires, it goes back to the queue for renewal.
- **A review** is desk work. It doesn't need the truck, and pauses while its office is closed.
- **An inspection** needs the truck in the yard, and starts only if it can end by closing time. The
  truck's other inspections join it if their officers are free. The rest wait until all those end.
- **A correction** reopens the approvals that read the document, and those that rely on them.

## What's proved, and what's tested

These are proved for every run that returns a report:

- A truck that left has a permit for each approval on its list. Each lasts just as long as that
  approval allows, and was valid in the minute that the truck left. Making the list from the
  scenario's cargo is only tested.
- A correction reopens every approval that depends on the document, directly or through others,
  unless it's already waiting to be done from scratch. It changes no other approval. Applying each
  correction at the right minute, and reporting it, is only tested.
- Each chain runs from the truck's arrival to its departure, or to the end of the run. Each link
  begins where the last one ended, and they add up to the whole stay. That each link lasts at least a
  minute is checked on every call.
- The yard's count of trucks never exceeds its spaces, and the truck that it lets in is the first in
  its queue. An office's count of busy officers never exceeds its staff. That these counts and the
  queue follow the trucks and the work is only tested.

The rest is only tested, including office hours, the order of service, joint inspections, renewals,
the causes that a chain gives, the refusal of bad scenarios and all the Go code. Besides worked
examples, over 1,500 invented scenarios are compared with a separate
[minute-by-minute model](tests/model.tests), down to each minute of each chain. Indexes and sums are
checked at run time, so a slip in one would come back as `ErrStopped`.
