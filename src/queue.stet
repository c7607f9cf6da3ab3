// The approvals that are waiting for one office.

import sorted { SortedSet }

// An approval's place in a queue. Tickets are served in the order of these fields, so priority work
// comes first.
pub data Ticket { is_ordinary: Bool, since: Int, arrives: Int, truck: Size, step: Size }

pub Ticket is Ordered

// Tickets are grouped by how many minutes the office has to stay open for them to start. Near
// closing time, a yard full of inspections can then be passed over without looking at each.
pub type Queue { groups: Map<Int, SortedSet<Ticket>> }

pub fn Queue.new() -> Queue { Queue { groups: Map() } }

pub fn Queue.is_empty(self) -> Bool { @groups.is_empty() }

pub fn Queue.add(edit self, ticket: Ticket, unbroken_minutes: Int) {
  _ = @groups.get_or_insert(unbroken_minutes, SortedSet.new()).add(ticket)
}

pub fn Queue.remove(edit self, ticket: Ticket) {
  for _, edit tickets in @groups { _ = tickets.remove(ticket) }
  @groups.retain((_, tickets) => not tickets.is_empty())
}

// The first in turn that `can_start` accepts, among those whose unbroken minutes `fits` accepts.
pub fn Queue.first(self, fits: fn(Int) -> Bool, can_start: fn(Ticket) -> Bool) -> Ticket? {
  var first: Ticket? = none
  for minutes, tickets in @groups {
    if fits(minutes) and tickets.iter().first_where(can_start) is some(ticket) {
      first = min(ticket, first else ticket)
    }
  }

  first
}
