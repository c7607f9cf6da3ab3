# Notes

## Rules that must always hold
1. A truck leaves only when every approval required for its cargo is valid at that moment, and never
   while the gate is shut.
2. Correcting a document reopens exactly the approvals that depend on it.
3. The waits and work in a truck's chain add up to its whole stay, with no gap and no overlap, and
   whatever the chain says was happening really was happening then.
4. The yard never holds more trucks than it has spaces. A reserved space holds only its own lane's
   trucks, and no space holds two at once. A space that a waiting truck may use never goes to a
   truck behind it.
5. No office works while it's closed, or on more approvals than it has officers.
6. No officer starts ordinary work while they could start priority work.
7. Nobody waits for nothing: a cleared truck leaves if the gate is open, a space that a waiting truck
   may use never stands empty, and a free officer takes work that can start, including the renewal
   of whatever has expired.
8. The planner reads a file exactly or refuses it, so it never makes up a required value, drops one
   that's given, or changes a name. A file that keeps README.md's rules gives the report that a Go
   caller gets for the same values.
9. However many runs are started at once, each gives the answer that it would give alone.

## Other rules
These are the ones that neither SPEC.md nor README.md gives.

### Approvals
- Within a minute, corrections come first, then grants and expiries, departures, entries to the
  yard, and new work. So a permit is no use in the minute that it expires, and a correction stops a
  truck that would have left in that minute, even if the gate has only just opened.
- Work on a truck's approvals can begin when it arrives or its first document is lodged.
- A correction abandons work under way. A reopened approval goes to the back of its queue and takes
  its full time, even if it was due a shorter renewal. One that hadn't begun keeps its place.
- A correction doesn't hand a document in, or start work that hadn't begun. What it reopens is redone
  without waiting for the truck to arrive, even if it had expired.
- An expiry doesn't undo the approvals that relied on the expired one. They stand, and work on them
  that has begun goes on. The truck still waits for the renewal.
- Nothing is renewed before it expires, or before its truck arrives. No approval is ever refused.
- A truck whose permits are never all valid together, or never while the gate is open, isn't refused,
  since that's just what a planner needs to see. It keeps its space, and renews until the run ends.
- The two countries have no rules of their own. A country is only part of an office's name, and an
  order such as "exit before entry" is one approval relying on another.

### Offices
- Within priority work, and within ordinary work, an office serves the approval that has been ready
  longest. Ties go to the truck that arrives first, then to the truck listed first, and then to the
  approval that its cargo lists first. An approval counts as listed ahead of any that relies on it,
  and those that are moved up for that reason keep the cargo's order.
- Priority covers papers lodged ahead, renewals and rework, and all priority lanes are equal. No
  officer is kept free for it, and ordinary work may wait without limit. That wait is "officers busy".
- An office passes over an inspection that can't start yet, which keeps its place. An approval loses
  its place if one that it relies on stops being valid.
- An officer doesn't wait for a colleague. Inspections are combined only if their officers are free
  in the same minute, so a busy post combines few.
- An inspection that joins another takes a free officer ahead of older work in its office's queue.
  But all priority work that can start in a minute does so first, across all offices, so an ordinary
  inspection joins only with an officer that's left over.

### The yard and the gate
- After a minute's departures, the first truck on the road that may use a free space enters, and so
  on until none can. It keeps that very space until it leaves, even if it's a shared one and one of
  its lane's comes free.
- A truck whose permits are all valid as it enters passes through in no time, if the gate is open.
- The gate is open in a shift's opening minute, and shut in its closing minute. Any number of trucks
  can leave in one minute, and every lane uses the same gate.

### Reports
- "Yard full" means that every space the truck may use is taken. A blockage is any period with trucks
  on the road, even while reserved spaces stand empty.
- Where several things were outstanding, a chain follows the one that was settled last. A tie goes
  to the yard, then to a document, and then to an approval. Among those it goes to the one that's
  listed first, by the approval that's waiting for them or else by the cargo. For a truck that never
  left, all that wasn't settled by the end of the run ties.
- A chain's wait for the yard can end while the truck is still on the road, if an approval that was
  settled later expires or is reopened then.
- The planner's line for a lane counts the lane's trucks, whichever space they took, if any. Stays
  include unfinished ones, means round down, and no trucks gives 0h00.

### Refused scenarios
- A cargo has to list every approval that its approvals rely on. An approval that's listed twice in
  one cargo counts once, and so does a cargo that's listed twice in one lane.
- A scenario is refused if an office never opens, approvals rely on each other in a ring, or an
  inspection fits none of its office's openings. An inspection's renewal has to fit one too, unless
  its permit never expires.
- It's refused if a truck arrives after the run ends, lodges a document twice, or files one that no
  approval in the scenario reads.
- It's refused if a lane's name is empty or another lane's, a lane lists an unknown cargo or has
  negative spaces, a cargo is in two lanes, more spaces are reserved than the yard has, or some truck
  could use no space at all. If a lane's idle time doesn't fit in 64 bits, the run is refused, naming
  the lane.
- Times go up to a billion minutes, so that sums of them can't overflow. Work and permits last at
  least a minute. A yard has at least one space, and an office at least one officer.
- A gate shift is refused as an office's is, naming the gate.
- The library's refusals name things by name, and needn't give a key and a place.

### Refused files
- A key whose value is `null` still counts toward giving that key twice, and an unknown key is refused
  even if it's `null`.
- A file that isn't UTF-8, or has half of a surrogate pair, is always refused for that, with "UTF-8"
  in the line. If its syntax is broken too, or another slip comes first, the line gives no key or entry.
- UTF-8 text that isn't JSON at all is refused with the file's name and the words of Go's decoder.
- A refusal spells a known key as README.md does, whatever its capitals in the file. It calls an item
  of `gateHours` a gate shift, as in "gate shift 2", and shows a line break in a name as `\n` or `\r`.
