# Trucks and Their Papers

This project shows where trucks lose their time at a border post that two countries share. You can
use it to try out changes, such as longer office hours, more officers or a green lane.

It has two parts. `borderpost` is a library, written in Stet and called from Go, that simulates the
post. The planner is a small Go program that reads a scenario from a JSON file, runs it through the
library and prints a report.

A scenario gives the office hours, approvals, cargoes, trucks and yard space, and any lanes and gate
hours. The report gives each truck's crossing time, and the chain of waits and work that determined its
departure. It also shows the permits that expired while other offices were deciding, the periods when
the yard was blocked, and how long each lane's spaces stood idle.

## Try it

You need Stet, Go 1.24 or later, and a C compiler. From the top of the project, these commands build the
library and run [a sample scenario](hosts/go/cmd/planner/sample.json) of four trucks:

```sh
stet release borderpost.stet --lib c -o hosts/go/lib
cd hosts/go
go run ./cmd/planner cmd/planner/sample.json
```

The [report](hosts/go/cmd/planner/sample.txt) begins with the first truck's chain:

```text
Maize 1: arrived Mon 08:30, left Wed 08:20 after 47h50
  Mon 08:30    0h30  office closed: aflatoxin test
  Mon 09:00    8h00  review: aflatoxin test
  Mon 17:00   16h00  office closed: aflatoxin test
  Tue 09:00    4h10  review: aflatoxin test
  Tue 13:10   18h50  office closed: plant permit (renewal)
  Wed 08:00    0h20  inspection: plant permit (renewal)
  ! plant permit expired Tue 13:10, while waiting for aflatoxin test
```

Each line of a chain says when a wait or some work began, how long it lasted and what it was. This
truck's plant permit expired while it waited for a slow test, and renewing the permit cost it another
night. The report ends by adding up all the chains, under "Where the time went".

Before you run a long or crowded scenario of your own, read [the warnings](#warnings).

## How the post works

A truck arrives on the road, enters the yard when there's a space, and leaves by the gate. Its cargo
lists the approvals that it needs. An office grants each one after a review or an inspection, and the
truck then holds a permit, which may expire. A truck in the yard is cleared when all its permits are
valid. [NOTES.md](NOTES.md) has the finer rules, such as how ties are settled.

- **Time** is in whole minutes, and the planner shows minute 0 as the start of a Monday. Office and gate
  hours repeat every week. Nothing is random.
- **Names** are compared exactly, so `invoice` and `Invoice` are two documents. If one approval reads
  each, there's no warning, and correcting one doesn't reopen the approval that reads the other.
- **Trucks** wait on the road for a yard space, in order of arrival, and leave as soon as all their
  approvals are valid and the gate is open. That may never happen, so a run stops at `Until`.
- **The gate** is only the way out, and is always open if it has no shifts. A truck that's cleared
  while it's shut keeps its space, and its permits can still expire or be reopened. Its chain says
  "gate closed" in just the minutes when nothing else keeps it.
- **A lane** has the trucks that carry its cargoes. Its spaces come out of the yard's total, and the
  rest are shared. A truck takes one of its lane's if it can, and passes others only to do that. The
  lane's idle time adds up the minutes that each of its spaces stood empty while any truck was on the
  road.
- **Priority** puts all work on a lane's trucks ahead of ordinary work, but interrupts none. It counts
  for nothing on the road.
- **Documents** can be lodged ahead of their truck or behind it. The driver hands in the rest on
  entering the yard.
- **An approval** joins its office's queue when its documents are in and the approvals that it relies
  on are valid. It takes one officer. When it expires, it goes back to the queue for renewal.
- **A review** is desk work. It doesn't need the truck, and pauses while its office is closed.
- **An inspection** needs the truck in the yard, and starts only if it can end by closing time. The
  truck's other inspections join it if their officers are free. The rest wait until all those end.
- **A correction** reopens the approvals that read the document, and those that rely on them.

## Try a lane or a gate

To try a green lane, add this key to the sample's object:

```json
"lanes": [{"name": "green", "cargoes": ["fuel"], "spaces": 1, "isPriority": true}]
```

A truck that takes one of its spaces then has `, in green's space` at the end of its first line. After
the blockages, the planner prints a line for each lane, and one for the trucks in none:

```text
Lane green: trucks 1, mean stay 0h00, longest 0h00, idle 48h35
No lane: trucks 3, mean stay 47h58, longest 48h35
```

To shut the exit gate from 18:00 to 06:00, give it a shift for each day of the week. They repeat
every week, however long the run is:

```json
"gateHours": [{"opens": 360, "closes": 1080}, {"opens": 1800, "closes": 2520}, {"opens": 3240, "closes": 3960},
  {"opens": 4680, "closes": 5400}, {"opens": 6120, "closes": 6840}, {"opens": 7560, "closes": 8280},
  {"opens": 9000, "closes": 9720}]
```

A truck that's cleared at night then has a line like this in its chain:

```text
  Mon 18:10   11h50  gate closed
```

## The planner's files

A file is one JSON object, like [the sample](hosts/go/cmd/planner/sample.json).

| Entry | Required keys | Optional keys |
|-|-|-|
| The scenario | `yardSpaces`, `until`, `offices`, `approvals`, `cargoes`, `trucks` | `lanes`, `gateHours` |
| An office | `name`, `officers`, `hours` | |
| A shift, in `hours` or `gateHours` | `opens`, `closes` | |
| An approval | `name`, `office`, `minutes` | `isInspection`, `documents`, `reliesOn`, `validFor`, `renewalMinutes` |
| A cargo | `name`, `approvals` | |
| A lane | `name`, `cargoes`, `spaces` | `isPriority` |
| A truck | `name`, `cargo`, `arrives` | `lodged`, `corrections` |
| A lodged document or a correction | `document`, `at` | |

- A file has to be UTF-8, and the planner doesn't guess at other encodings. An escape for half of a
  surrogate pair, such as `"\udce9"`, is refused too. Any name that's proper Unicode is read exactly.
- One byte order mark at the very start of a file is ignored.
- A file is refused if it leaves out a required key, or has a key that isn't listed here.
- No object may have a key twice, even with the same value. Capitals don't matter, so `arrives` and
  `Arrives` are the same key.
- `null` in place of a list is an empty list. For any other key, it counts as leaving the key out. As
  an item in a list, it's refused.
- A 0 that's written out means what it does to a Go caller, so `"validFor": 0` never expires. A
  scenario that Go's standard JSON encoding wrote can be read.

A refusal exits with 1, prints no report, and puts one line on standard error. For a slip against
these rules, the line names the file, the key and the entry, counting from 1. If there are several
slips, it names one.

```text
planner: post.json: correction 1 of truck 2 has no "at"
```

## Call it from Go

Build the library as above, and add it to your own Go module with
`go mod edit -require borderpost@v0.0.0 -replace borderpost=PATH/hosts/go`, where PATH is the top of this
project. `go mod vendor` copies the built library too, so run it again after a new build.

```go
package main

import (
	"fmt"
	"log"

	bp "borderpost"
)

func main() {
	report, err := bp.Run(bp.Scenario{
		YardSpaces: 20,
		Offices:    []bp.Office{{Name: "customs", Officers: 2, Hours: bp.Daily(5, 8*bp.Hour, 17*bp.Hour)}},
		Approvals:  []bp.Approval{{Name: "search", Office: "customs", Minutes: 45, IsInspection: true}},
		Cargoes:    []bp.Cargo{{Name: "tea", Approvals: []string{"search"}}},
		Trucks:     []bp.Truck{{Name: "Tea 1", Cargo: "tea", Arrives: 7 * bp.Hour}},
		Until:      bp.Week,
	})
	if err != nil {
		log.Fatal(err)
	}
	for _, crossing := range report.Crossings {
		if crossing.Departed == nil {
			fmt.Println(crossing.Truck, "never left")
		}
		for _, link := range crossing.Chain {
			fmt.Println(link.Kind, link.To-link.From) // "office closed 60", then "inspection 45"
		}
	}
}
```

[scenario.go](hosts/go/scenario.go) and [report.go](hosts/go/report.go) describe every field. A year
of 1,000 trucks a day takes about 7 seconds and 1.7 GB.

You can start any number of runs at once, and each gives the answer that it would give alone. One runs
on each core, and the rest wait for their turn, so a short run can wait behind long ones.

## Warnings

**A stuck truck can use up the memory.** A truck whose permits take turns to expire is never given up
on, and its report grows until the run ends. The same goes for one whose permits are never all valid
while the gate is open. Neither is flagged as a truck that can never leave.

**A growing backlog can use it up too,** even if nothing expires. Each waiting truck's chain gets longer
whenever its office closes or opens, so the memory grows with the square of the run's length: twice as
long takes nearly four times as much. With 1,000 trucks a day and an office that can review 360, the
planner took 0.13 GB for 30 days, 0.45 GB for 60 and 1.7 GB for 120.

So choose a realistic `Until`, or cap the library's memory by calling `RunWithin`. The planner sets no
cap, so give its files a realistic `until`.

**The cap isn't a limit on your program.** It counts only the library's own memory, for that one run.
It leaves out Go's copies of the scenario and the report, the rest of your program, and any other runs.
A run that was capped at 200 MiB succeeded with a peak of 260 MiB, so leave room.

**Renewals can swamp an office until no truck leaves.** Permits are renewed for trucks on the road and
at the gate too, and a chain counts that time against the office. Take one yard space, one officer who's
always there, a 30-minute review that reads no document and lasts four hours, and a 30-minute inspection
that relies on it. If 16 trucks arrive together they all leave, but with 17, none does. The report doesn't
name the cause. The signs are trucks that are "still here" after long waits for "yard full" and
"officers busy", while the same permits expire again and again.

## What's proved

Stet's prover shows that these hold of every report that the library returns, whatever the scenario. The
claims are on [`run`](borderpost.stet), and [their terms](src/rules.stet) mention only the scenario and
the report. They don't say that a run returns a report, and they don't cover the Go code.

- **Crossings.** Each truck has its crossing, in the scenario's order.
- **Departures.** A truck that left had a valid permit, in that minute, for each approval that its
  cargo lists. Each of those permits lasts just as long as the scenario allows, and comes from work
  that's in the truck's events.
- **The gate.** No truck leaves while the gate is shut.
- **Corrections.** A correction reopens, in that minute, each of the truck's approvals that depends on
  the document, directly or through others, unless it's already waiting to be done from scratch.
  Nothing else is ever reopened. Their permits then come from work that began no earlier than the
  correction. A granted approval is only done again if it's reopened or has run out. A correction is
  listed as missed if, and only if, it came after the truck left.
- **Chains.** Each chain runs from the truck's arrival to its departure, or to the end of the run, with
  no gap or overlap, and adds up to the whole stay. A link about an approval says "office closed" in just
  the minutes that the office it names was closed. A "gate closed" link has no subject and no office.
- **Lanes.** A crossing gives the lane that lists its truck's cargo, if any does. A reserved space is
  only taken by its own lane's trucks.
- **The yard.** At the end of each minute, the yard has no more trucks than spaces, and the same goes for
  each lane's spaces and for the shared ones. If a truck is on the road then, every space that it may
  use is taken. No truck enters in an earlier minute than one that was ahead of it, unless it takes a
  space that the other may not use, and none leaves without entering.
- **Offices.** Going by the events, no office has more approvals in hand at the end of a minute than
  it has officers. Work starts only while its office is open, and an inspection only if the office
  stays open for long enough. An approval is only granted in the minute that its work ends, counting
  just the office's open minutes.

A few more rules are checked on every call, so a slip in one would come back as `ErrStopped` and not as
a wrong report:

- A chain only says "gate closed" while the gate is shut and the truck is in the yard.
- Each link lasts at least a minute.
- Putting a cargo's approvals in order loses, adds and repeats none, and puts each after those that it
  relies on.
- Work that an officer takes was waiting in the queue.
- Every index and sum is in range.

## What's only tested

Everything else is only tested. That includes all the Go code, and these rules:

- **Scenarios.** A good scenario is accepted, and a bad one is refused.
- **Departures.** A truck leaves as soon as it's cleared and the gate is open. One that never left is
  shown with the right permits.
- **Expiries.** Expired permits are reported and renewed.
- **Chains.** A chain blames the right thing, such as the right approval and office, or the gate just
  when nothing else keeps the truck.
- **Lanes.** A truck takes one of its lane's spaces whenever one is free, and the idle times are right.
- **The yard.** A truck needs a free space even to drive straight through, and the list of blockages is
  right.
- **Offices.** Work waits for its documents, the truck and other approvals, starts as soon as it can, and
  is always granted once it's done. Offices keep to priority and the order of service, and combine
  inspections when they can.

Besides worked examples, over 6,800 invented scenarios are compared with a separate
[minute-by-minute model](tests/model.tests). That covers each event, missed correction and idle time,
and in each minute of each chain, both what was happening and
[which thing it should follow](tests/model_chain.tests). Of those scenarios, 2,300 have lanes, 1,920
have gate hours, 1,200 are set around the end of a week, and 80 last for three weeks.

The rules for the planner's files are tried on [100 drawn files](hosts/go/cmd/planner/drawn_test.go).
Each key in turn is left out, made `null` and repeated. Whatever is accepted is compared with what Go's
own decoder reads. Each name in turn is also replaced with [a drawn one](hosts/go/cmd/planner/drawn_names_test.go),
which has to be read exactly, and with one that isn't proper Unicode, which has to be refused.

[Sweeps](hosts/go/sweep_test.go) of up to 20,000 runs at once test that each gives the answer that it
would give alone.

To check all of this yourself, run `stet prove --thorough` and then `stet test --thorough --scripts`.
