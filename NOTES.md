# Notes

## Open questions
None.

## Rules that must always hold
1. A truck leaves only when every approval required for its cargo is valid at that moment.
2. Correcting a document reopens exactly the approvals that depend on it.
3. The waits and work in a truck's chain add up to its whole stay, with no gap and no overlap.
4. Whatever a chain says was happening really was happening then.
5. The yard never holds more trucks than it has spaces. A reserved space holds only its own lane's
   trucks, and no space holds two at once. A space that a waiting truck may use never goes to a
   truck behind it.
6. No office works while it's closed, or on more approvals than it has officers.
7. Nobody waits for nothing: a cleared truck leaves if the gate is open, a space that a waiting truck
   may use never stands empty, and a free officer takes work that can start, including the renewal
   of whatever has expired.
8. The planner never makes up a required value, and never drops one that the file gives.
9. A file that keeps README.md's rules gives the report that a Go caller gets for the same values.
10. No officer starts ordinary work while they could start priority work.
11. A scenario without lanes gives the same answers as it did before there were any.
12. No truck leaves while the gate is shut.
13. A scenario without gate hours gives the same answers as it did before there were any.
14. The planner reads every name exactly as the file gives it, or refuses the file.
15. However many runs are started at once, each gives the answer that it would give alone.

## Other rules
- Within a minute, corrections come first, then grants and expiries, departures, entries to the
  yard, and new work. So a permit is no use in the minute that it expires, and a correction stops a
  truck that would have left in that minute.
- A correction abandons work under way. A reopened approval goes to the back of its queue and takes
  its full time, even if it was due a shorter renewal. One that hadn't begun keeps its place.
- A correction doesn't hand a document in, or start work that hadn't begun. What it reopens is redone
  without waiting for the truck to arrive, even if it had expired.
- A correction reaches an approval through those that it relies on. If a release relies on a permit,
  and the permit reads the invoice, correcting the invoice reopens both.
- An expiry doesn't undo the approvals that relied on the expired one. They stand, and work on them
  that has begun goes on. The truck still waits for the renewal.
- Within priority work, and within ordinary work, an office serves the approval that has been ready
  longest. Ties go to the truck that arrives first, then to the truck listed first, and then to the
  approval that its cargo lists first. An approval counts as listed ahead of any that relies on it,
  and those that are moved up for that reason keep the cargo's order.
- All work on a priority truck goes first, including papers lodged ahead, renewals and rework, and
  all priority lanes are equal. Work under way is never interrupted for it, no officer is kept free
  for it, and ordinary work may wait without limit. That wait is "officers busy".
- An office passes over an inspection that can't start yet, which keeps its place.
- An officer doesn't wait for a colleague. Inspections are combined only if their officers are free
  in the same minute, so a busy post combines few.
- An inspection that joins another takes a free officer ahead of older work in its office's queue.
  But all priority work that can start in a minute does so first, across all offices, so an ordinary
  inspection joins only with an officer that's left over.
- An approval loses its place in a queue if one that it relies on stops being valid.
- Work on a truck's approvals can begin when it arrives or its first document is lodged.
- An approval that expires before its truck arrives isn't renewed until the truck does.
- Nothing is renewed before it expires, and no approval is ever refused.
- A truck whose permits take turns to expire is never given up on, since that's just what a planner
  needs to see. It keeps its space, and renews until the run ends.
- The two countries have no rules of their own. A country is only part of an office's name, and an
  order such as "exit before entry" is one approval relying on another.
- A truck takes a space of its own lane if one is free, and otherwise a shared one. It keeps that
  very space until it leaves, even if one of its lane's comes free.
- After a minute's departures, the first truck on the road that may use a free space enters, and so
  on until none can. Priority counts for nothing on the road.
- A truck that's already cleared still needs a yard space. It passes through in no time if the gate
  is open, and otherwise stays in that space until the minute that the gate opens.
- The gate is open in a shift's opening minute, and shut in its closing minute. Any number of trucks
  can leave in one minute, and every lane uses the same gate.
- While a truck waits for the gate, its permits can still expire and corrections still reach it, even
  in the minute that the gate opens. It then leaves once it's cleared again and the gate is open.
- A truck whose permits are never all valid while the gate is open isn't refused or given up on.
- "Yard full" means that every space the truck may use is taken. A blockage is any period with trucks
  on the road, even while reserved spaces stand empty.
- A lane's idle time adds up the minutes that each of its spaces stood empty during a blockage. If
  that doesn't fit in 64 bits, the run is refused, naming the lane.
- The planner's line for a lane counts the lane's trucks, whichever space they took, if any. Stays
  include unfinished ones, means round down, and no trucks gives 0h00.
- A cargo has to list every approval that its approvals rely on. One that's listed twice counts once.
- A scenario is refused if an office never opens, an inspection fits none of its office's openings,
  approvals rely on each other in a ring, a truck arrives after the run ends, or a truck lodges a
  document twice or files one that no approval in the scenario reads.
- A scenario is also refused if a lane's name is empty or another lane's, a lane lists an unknown
  cargo or has negative spaces, a cargo is in two lanes, more spaces are reserved than the yard has,
  or some truck could use no space at all. A cargo that's listed twice in one lane counts once.
- A gate shift is refused as an office's is, naming the gate. A planner's file calls it "gate shift 2".
- An inspection's renewal has to fit an opening too, unless its permit never expires.
- Times go up to a billion minutes, so that sums of them can't overflow. Work and permits last at
  least a minute. A yard has at least one space, and an office at least one officer.
- Where several things were outstanding, a chain follows the one that was settled last. A tie goes
  to the yard, then to a document, and then to an approval. Among those it goes to the one that's
  listed first, by the approval that's waiting for them or else by the cargo. For a truck that never
  left, all that wasn't settled by the end of the run ties.
- A chain says "gate closed" in just the minutes when the truck is in the yard and cleared. While
  anything else is outstanding, it follows that, even if the gate is shut too.
- A chain's wait for the yard can end while the truck is still on the road, if an approval that was
  settled later expires or is reopened then.
- In a planner's file, a key whose value is `null` still counts toward giving that key twice, and an
  unknown key is refused even if it's `null`.
- The library's refusals name things by name, and needn't give a key and a place. UTF-8 text that
  isn't JSON at all gets the file and the words of Go's decoder.
- A file that isn't UTF-8, or has half of a surrogate pair, is always refused for that, with "UTF-8"
  in the line. If its syntax is broken too, or another slip comes first, the line gives no key or entry.
- A refusal spells a known key as README.md does, whatever its capitals in the file. It shows a line
  break in a name as `\n` or `\r`.
