# Notes

## Open questions
- **Should the library's refusals give a key and a place too?** Taken as no, since the library isn't
  to change. When a file keeps README.md's rules, but has an unknown name or a number that's out of
  range, the planner's line gives the file and the library's words, as in "truck 'A' names an unknown
  cargo, 'te'". Text that isn't JSON at all gets the file and the words of Go's decoder.

## Rules that must always hold
1. A truck leaves only when every approval required for its cargo is valid at that moment.
2. Correcting a document reopens exactly the approvals that depend on it.
3. The waits and work in a truck's chain add up to its whole stay, with no gap and no overlap.
4. Whatever a chain says was happening really was happening then.
5. The yard never holds more trucks than it has spaces, and no truck jumps the queue for it.
6. No office works while it's closed, or on more approvals than it has officers.
7. Nobody waits for nothing: a cleared truck leaves, a free space is filled, and a free officer
   takes work that can start, including the renewal of whatever has expired.
8. The planner never makes up a required value, and never drops one that the file gives.
9. A file that keeps README.md's rules gives the report that a Go caller gets for the same values.

## Other rules
- Within a minute, corrections come first, then grants and expiries, departures, entries to the
  yard, and new work. So a permit is no use in the minute that it expires, and a correction stops a
  truck that would have left in that minute.
- A correction abandons work under way. A reopened approval goes to the back of its queue and takes
  its full time, even if it was due a shorter renewal. One that hadn't begun keeps its place.
- A correction doesn't hand a document in, or start work that hadn't begun. What it reopens is redone
  without waiting for the truck to arrive, even if it had expired.
- A correction reaches an approval through those that it relies on. If a release relies on a permit,
  and the permit reads the invoice, correcting the invoice reopens both.
- An expiry doesn't undo the approvals that relied on the expired one. They stand, and work on them
  that has begun goes on. The truck still waits for the renewal.
- An office serves the approval that has been ready longest. Ties go to the truck that arrives
  first, then to the truck listed first, and then to the approval that its cargo lists first. An
  approval counts as listed ahead of any that relies on it, and those that are moved up for that
  reason keep the cargo's order.
- An office passes over an inspection that can't start yet, which keeps its place.
- An officer doesn't wait for a colleague. Inspections are combined only if their officers are free
  in the same minute, so a busy post combines few.
- An inspection that joins another takes a free officer ahead of older work in its office's queue.
- An approval loses its place in a queue if one that it relies on stops being valid.
- Work on a truck's approvals can begin when it arrives or its first document is lodged.
- An approval that expires before its truck arrives isn't renewed until the truck does.
- Nothing is renewed before it expires, and no approval is ever refused.
- A truck whose permits take turns to expire is never given up on, since that's just what a planner
  needs to see. It keeps its space, and renews until the run ends.
- The two countries have no rules of their own. A country is only part of an office's name, and an
  order such as "exit before entry" is one approval relying on another.
- A truck that's already cleared still needs a yard space, and passes through in no time.
- A cargo has to list every approval that its approvals rely on. One that's listed twice counts once.
- A scenario is refused if an office never opens, an inspection fits none of its office's openings,
  approvals rely on each other in a ring, a truck arrives after the run ends, or a truck lodges a
  document twice or files one that no approval in the scenario reads.
- An inspection's renewal has to fit an opening too, unless its permit never expires.
- Times go up to a billion minutes, so that sums of them can't overflow. Work and permits last at
  least a minute. A yard has at least one space, and an office at least one officer.
- Where several things were outstanding, a chain follows the one that was settled last. A tie goes
  to the yard, then to a document, and then to an approval. Among those it goes to the one that's
  listed first, by the approval that's waiting for them or else by the cargo. For a truck that never
  left, all that wasn't settled by the end of the run ties.
- A chain's wait for the yard can end while the truck is still on the road, if an approval that was
  settled later expires or is reopened then.
- In a planner's file, a key whose value is `null` still counts toward giving that key twice, and an
  unknown key is refused even if it's `null`.
- A refusal spells a known key as README.md does, whatever its capitals in the file. It shows a line
  break in a name as `\n` or `\r`.
