# Reviews

The bugs in the two reviews of 2027-01-08 have been mended. The owner settled their questions by keeping
the program's behavior, which README.md describes.

## 2027-01-08, of 33700e5 (gate hours)

There's one bug, in how the planner reads a file. None was found in the library or the gate.

### Bug: a file that isn't UTF-8 is accepted, and different names become one

Save this as Windows-1256, as `iconv -f utf-8 -t cp1256` does, and give it to the planner. The two
documents are "invoice" and "bill of lading" in Arabic. Only the invoice is corrected.

```json
{"yardSpaces": 1, "until": 1440,
 "offices": [{"name": "customs", "officers": 2, "hours": [{"opens": 0, "closes": 10080}]}],
 "approvals": [
  {"name": "entry", "office": "customs", "minutes": 30, "documents": ["فاتورة"]},
  {"name": "release", "office": "customs", "minutes": 300, "documents": ["بوليصة"]}],
 "cargoes": [{"name": "tea", "approvals": ["entry", "release"]}],
 "trucks": [{"name": "T1", "cargo": "tea", "arrives": 0,
  "corrections": [{"at": 200, "document": "فاتورة"}]}]}
```

**The right answer** is a refusal, as a Go caller gets for the same names (`ErrNotUTF8`, and rule 9 in
NOTES.md). Failing that, T1 leaves at 05:00, as it does when the file is UTF-8. "Release" doesn't read
the invoice, and SPEC.md says that a correction reopens exactly the approvals that depend on it.

**The planner** exits with 0, gives no warning, and reopens "release":

```text
T1: arrived Mon 00:00, left Mon 08:20 after 8h20
  Mon 00:00    3h20  abandoned work: release
  Mon 03:20    5h00  review: release (rework)
```

Latin-1 files go wrong too. A truck with the unknown cargo `thè` is run as `thé`, and trucks called
`Té` and `Tè` are refused with "more than one truck is called 'T�'". Files in UTF-8 or plain ASCII
aren't affected.

### For the owner to decide

README.md or NOTES.md allows each of these, but they could hurt a user.

1. **Should permits be renewed while a truck waits for the gate?** Take the ticket's case 1, with
   `"validFor": 60`. T1 is cleared at 18:10, is renewed eight times overnight, and leaves at 06:10.
   "Where the time went" gives customs 4h30 and the gate 8h00, though with no gate the whole stay is
   0h30. So the totals understate what the gate costs.
2. **Should a truck that can never leave be flagged?** Open the gate from 06:00 to 18:00 and customs
   from 18:00 to 24:00 each day, with `"validFor": 240`. T1 is "still here after 482h20" when the run
   ends at 30000, and the largest cause given is "office closed". Nothing says that no longer run would
   let it out.
3. **Should the planner cap its memory?** With an `Until` of a billion, that one truck took 1.2 GB. And
   `RunWithin` doesn't count Go's copy of the report: a run that was capped at 6 GiB succeeded, and its
   process peaked at 8.2 GiB. That was a year of 1,000 trucks a day, with room for all of them and a
   gate that opens only on Mondays.

### What was tried

- The ticket's eight cases, and README.md's lane and gate examples. All ran as described.
- About 230,000 drawn scenarios, against a new minute-by-minute model written from NOTES.md. They mixed
  the gate, lanes, priority, joint inspections, expiries, corrections, ties and the end of a week.
  Times, spaces, events, blockages and idle times all agreed, and each minute of each chain was true.
  Which of several outstanding things a chain follows was only read, and not modelled.
- 30,000 drawn scenarios without gate hours, against c7cf9aa. The answers were identical.
- A correction, an expiry and the end of the run in the gate's opening minute, and shifts at and past
  their limits.
- Files that were empty, cut short, doubled or deeply nested, with repeated keys, nulls and odd names.
- Size: a year of 1,000 trucks a day took under 7 s with or without a night gate, and the run in
  question 3 took 34 s. Runs with 5,040 gate shifts, 500 offices, 30,000 trucks in one minute, 2,000
  approvals in a row or 20,000 corrections each took under a second.
- 4,000 calls of `RunWithin` from eight goroutines, with different caps. Each gave the whole report or
  `ErrOutOfMemory`.

## 2027-01-08, of ab09022 (a second look at the same code)

There's one new bug, in calling the library from many goroutines. The bug above is still open, and
reaches more files than it says. No wrong report was found from the library.

### Bug: a large sweep of runs kills the caller's whole program

Take the scenario in README.md's "Call it", and give it 100 tea trucks, one every 10 minutes. Run it
20,000 times with a goroutine for each, as a planner might to sweep yard sizes and staffing:

```go
var group sync.WaitGroup
for range 20_000 {
	group.Add(1)
	go func() {
		defer group.Done()
		if _, err := bp.Run(scenario); err != nil {
			log.Fatal(err)
		}
	}()
}
group.Wait()
```

**The right answer** is 20,000 reports. The comment on `Run` says that "any number of goroutines may
call Run at once", and no limit is given anywhere. Four at a time, a sweep of that size takes 3 s and
15 MB.

**The program** dies after about 3 s with exit code 2. No error is returned, and Go can't recover from
this, so the reports that it already had are lost too:

```text
runtime: program exceeds 10000-thread limit
fatal error: thread exhaustion
```

That happened in three tries of three, with Go 1.26 on four cores, and as often with 1,000 trucks. It
depends on timing: with 1,000 trucks, 12,000 goroutines died, but 9,000 and 15,000 got through. So did
20,000 with one truck.

### More on the bug above: a file in plain ASCII can confuse names too

In that bug's file, call the two documents `"\udce9"` and `"\udce8"`, written with just those escapes.
Python's `json.dump` writes such half surrogates for bytes that were read with `surrogateescape`.

**The right answer** is again a refusal, or that T1 leaves at 05:00. **The planner** exits with 0, reopens
"release", and has T1 leave at 08:20. This file is valid UTF-8, so checking the file's bytes won't catch it.

### For the owner to decide

1. **Should trucks on the road be able to stop the whole post by renewing?** Take one yard space and
   one officer, who's always there. Tea needs "entry", a review of 30 minutes that reads no document
   and lasts 240, and "search", an inspection of 30 minutes that relies on it. Sixteen trucks that
   arrive at 0 have all left after 65h00. With 17, none leaves in a week, and with 20, none in a year.
   The officer only renews entries, mostly for trucks that can't get in, and the search loses its place
   in the queue each time that its own entry expires. If "entry" reads a paper that the driver carries,
   all 20 leave in 20h00. This follows NOTES.md, but the report says only "yard full" and "officers
   busy", and not that the officer's time went on trucks outside.
2. **Should README.md warn that an understaffed post uses up memory too?** It warns only of stuck
   permits. With 1,000 trucks a day, papers lodged on arrival, and an office that can review 360 a day
   and shuts at night, the planner took 0.13 GB for 30 days, 0.45 GB for 60 and 1.6 GB for 120. Nothing
   expires there. At that rate a year would take about 15 GB, where README.md's example takes 1.7.
3. **Should a near miss in an approval's documents be flagged?** If "entry" reads `invoice` and
   "release" reads `Invoice`, they're two documents. Correcting `invoice` leaves the release standing,
   with no warning, though a misspelled name is refused everywhere else.

Three smaller things each end in an error, and not in a wrong answer:

- README.md says to give the gate "a shift for each day of the run". For a run of over a week, that's
  refused. It should be each day of the week.
- A UTF-8 file that begins with a byte order mark is refused with "invalid character 'ï'".
- A caller that has run `go mod vendor` doesn't build, since `lib/borderpost.h` isn't copied.

### What was tried

- README.md's steps as written: a release build, the sample, and "Call it" from a separate Go module.
- 50,000 drawn scenarios, in which each minute of each chain was compared with a new check of which
  thing it should follow, as the last review hadn't. That took about 50,000 choices among several
  outstanding things, and all agreed. Each cargo listed its approvals after those that they rely on.
- Each of those again: moved later by up to 999 million minutes, half of them to the end of a week; with
  every time multiplied by 2 to 19; with a later `Until`; and beside a second post that had its own
  offices and reserved spaces. Entries, departures and events changed only as they should, and so did
  the chains, which weren't compared for the multiplied times.
- 200,000 calls in one process, which stayed at 12 MB, and up to 3,000 at once, which all succeeded.
- Size: 90,000 trucks, each with its own cargo and approval, took 2 s, and 200,000 approvals in a row
  took 1 s. With 90,000 trucks and 3,000 under a three-day inspection at once, it took 7 s, against 1 s
  if that's a review.
- A file given through a link or a pipe, a folder, UTF-16, a full output device, empty names, and
  corrections before a document was lodged or after the run ended.
