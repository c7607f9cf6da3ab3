# Reviews

## 2027-01-08, of 33700e5 (gate hours)

There's one bug, in how the planner reads a file. None was found in the library or the gate.

### Bug: a file that isn't UTF-8 is accepted, and different names become one

Save this as Windows-1256, as `iconv -f utf-8 -t cp1256` does, and give it to the planner. The two
documents are "invoice" and "bill of lading" in Arabic. Only the invoice is corrected.

```json
{"yardSpaces": 1, "until": 1440,
 "offices": [{"name": "customs", "officers": 2, "hours": [{"opens": 0, "closes": 10080}]}],
 "approvals": [
  {"name": "entry", "office": "customs", "minutes": 30, "documents": ["فاتورة"]},
  {"name": "release", "office": "customs", "minutes": 300, "documents": ["بوليصة"]}],
 "cargoes": [{"name": "tea", "approvals": ["entry", "release"]}],
 "trucks": [{"name": "T1", "cargo": "tea", "arrives": 0,
  "corrections": [{"at": 200, "document": "فاتورة"}]}]}
```

**The right answer** is a refusal, as a Go caller gets for the same names (`ErrNotUTF8`, and rule 9 in
NOTES.md). Failing that, T1 leaves at 05:00, as it does when the file is UTF-8. "Release" doesn't read
the invoice, and SPEC.md says that a correction reopens exactly the approvals that depend on it.

**The planner** exits with 0, gives no warning, and reopens "release":

```text
T1: arrived Mon 00:00, left Mon 08:20 after 8h20
  Mon 00:00    3h20  abandoned work: release
  Mon 03:20    5h00  review: release (rework)
```

Latin-1 files go wrong too. A truck with the unknown cargo `thè` is run as `thé`, and trucks called
`Té` and `Tè` are refused with "more than one truck is called 'T�'". Files in UTF-8 or plain ASCII
aren't affected.

### For the owner to decide

README.md or NOTES.md allows each of these, but they could hurt a user.

1. **Should permits be renewed while a truck waits for the gate?** Take the ticket's case 1, with
   `"validFor": 60`. T1 is cleared at 18:10, is renewed eight times overnight, and leaves at 06:10.
   "Where the time went" gives customs 4h30 and the gate 8h00, though with no gate the whole stay is
   0h30. So the totals understate what the gate costs.
2. **Should a truck that can never leave be flagged?** Open the gate from 06:00 to 18:00 and customs
   from 18:00 to 24:00 each day, with `"validFor": 240`. T1 is "still here after 482h20" when the run
   ends at 30000, and the largest cause given is "office closed". Nothing says that no longer run would
   let it out.
3. **Should the planner cap its memory?** With an `Until` of a billion, that one truck took 1.2 GB. And
   `RunWithin` doesn't count Go's copy of the report: a run that was capped at 6 GiB succeeded, and its
   process peaked at 8.2 GiB. That was a year of 1,000 trucks a day, with room for all of them and a
   gate that opens only on Mondays.

### What was tried

- The ticket's eight cases, and README.md's lane and gate examples. All ran as described.
- About 230,000 drawn scenarios, against a new minute-by-minute model written from NOTES.md. They mixed
  the gate, lanes, priority, joint inspections, expiries, corrections, ties and the end of a week.
  Times, spaces, events, blockages and idle times all agreed, and each minute of each chain was true.
  Which of several outstanding things a chain follows was only read, and not modelled.
- 30,000 drawn scenarios without gate hours, against c7cf9aa. The answers were identical.
- A correction, an expiry and the end of the run in the gate's opening minute, and shifts at and past
  their limits.
- Files that were empty, cut short, doubled or deeply nested, with repeated keys, nulls and odd names.
- Size: a year of 1,000 trucks a day took under 7 s with or without a night gate, and the run in
  question 3 took 34 s. Runs with 5,040 gate shifts, 500 offices, 30,000 trucks in one minute, 2,000
  approvals in a row or 20,000 corrections each took under a second.
- 4,000 calls of `RunWithin` from eight goroutines, with different caps. Each gave the whole report or
  `ErrOutOfMemory`.
