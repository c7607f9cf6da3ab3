// An office during a run: its queue, and how many of its officers are busy.

import ./queue { Queue, Ticket }
import ./staffing { Staffing }
import ./timeline { Timeline }

pub type Desk {
  pub readonly office: Staffing,
  pub queue: Queue = Queue.new(),
  pub readonly all_busy: Timeline<Bool> = Timeline.new(false),
  pub readonly busy: Size = 0,
}
  // No office works on more approvals than it has officers.
  claim @busy <= @office.officers

pub fn Desk.new(take office: Staffing) -> Desk { Desk { office } }

pub fn Desk.has_free_officer(self, now: Int) -> Bool {
  @busy < @office.officers and @office.calendar.is_open(now)
}

// Gives a queued ticket to an officer, and returns false if none is free.
pub fn Desk.serve(edit self, ticket: Ticket, now: Int) -> Bool {
  if not @has_free_officer(now) { return false }
  @queue.remove(ticket)
  @busy += 1
  @all_busy.set(now, @busy == @office.officers)
  true
}

pub fn Desk.free_officer(edit self, now: Int) {
  @busy -= 1
  @all_busy.set(now, false)
}
