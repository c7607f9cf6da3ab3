// Moves the trucks and their papers through the post, skipping minutes in which nothing can change.

import ./agenda { Agenda }
import ./desk { Desk, Ticket }
import ./dossier { Work }
import ./plan { Plan, Step, Trip }
import ./visit { Reopened, Visit }
import ./yard { Yard }

pub type Post {
  pub readonly desks: List<Desk>,    // For each of the plan's offices.
  pub readonly visits: List<Visit>,  // For each of the plan's trips.
  pub readonly yard: Yard,
  agenda: Agenda,
  now: Int = -1,
}

// Returns the post as it stands after the plan's last minute.
pub fn Post.after(plan: Plan) -> Post {
  claim result.visits.size == plan.trips.size
  claim every truck, visit in result.visits { identical(visit.dossier.trip, plan.trips[truck]) }

  var post = Post {
    desks: plan.offices.map(office => Desk.new(office)),
    visits: plan.trips.map(Visit.new),
    yard: Yard.new(plan.yard_spaces),
    agenda: agenda_of(plan.trips),
  }

  while post.next_minute() is some(minute) and minute <= plan.until { post.advance_to(minute) }
  post
}

fn agenda_of(trips: [Trip]) -> Agenda {
  var agenda = Agenda.new()
  for truck, trip in trips {
    agenda.add(trip.arrives, truck)
    for filing in trip.lodged + trip.corrections { agenda.add(filing.at, truck) }
  }

  agenda
}

fn Post.next_minute(self) -> Int? {
  var minutes = @desks.filter_map(desk => {
    if desk.queue.is_empty() { none } else { desk.office.calendar.next_opening(@now) }
  })

  if @agenda.first() is some((minute, _)) { minutes.push(minute) }
  minutes.min()
}

// The order here settles every tie within a minute, as NOTES.md describes.
fn Post.advance_to(edit self, minute: Int) {
  @now = minute

  var changed = List<Size>()
  while @agenda.first() is some((due, truck)) and due == minute {
    if not @turn_to(truck) { continue }
    @grant_and_expire(truck)
    @depart_if_cleared(truck)
    changed.push(truck)
  }

  while @yard.admit(minute) is some(admission) {
    @visits[admission.truck].enter_yard(admission.replaces, minute)
    @depart_if_cleared(admission.truck)
    changed.push(admission.truck)
  }

  for truck in changed {
    @update_queues(truck)
    @visits[truck].record(minute)
  }

  while @next_ticket() is some(ticket) {
    team = @assign_officers(ticket)
    for member in team { @start(member, is_joint: team.size > 1) }
  }
}

// Takes a truck off the agenda, and deals with its arrival and its corrections. Returns false if it
// has already left.
fn Post.turn_to(edit self, truck: Size) -> Bool {
  @agenda.remove(@now, truck)
  if @visits[truck].dossier.departed is not none { return false }
  if @visits[truck].dossier.trip.arrives == @now { @yard.arrive(truck, @now) }
  reopened = @visits[truck].apply_corrections(@now)
  @release(truck, reopened)
  true
}

// A reopened approval gives up its officer, or its place in the queue.
fn Post.release(edit self, truck: Size, reopened: [Reopened]) {
  dossier = @visits[truck].dossier
  for each in reopened {
    edit desk = @desks[dossier.steps()[each.step].office]
    match each.stage {
      :working(_) => desk.free_officer(@now)
      :queued(since) => {
        _ = desk.queue.remove(Ticket {
          since,
          arrives: dossier.trip.arrives,
          truck,
          step: each.step,
        })
      }
      :blocked | :granted(_) => {}
    }
  }
}

fn Post.grant_and_expire(edit self, truck: Size) {
  edit visit = @visits[truck]
  for index in 0..visit.dossier.progress.size {
    visit.expire_if_due(index, @now)
    if visit.grant_if_done(index, @now) {
      @desks[visit.dossier.steps()[index].office].free_officer(@now)
      if visit.dossier.permit(index, @now)?.expires is some(expiry) { @agenda.add(expiry, truck) }
    }
  }
}

fn Post.depart_if_cleared(edit self, truck: Size) {
  edit visit = @visits[truck]
  if not visit.depart_if_cleared(@now) { return }

  // A truck that drives straight through held nobody up, so the blame stays where it was.
  @yard.vacate(if visit.dossier.entered == @now { visit.replaced } else { truck })
}

// Queues the truck's approvals that have become ready, and withdraws those that no longer are.
fn Post.update_queues(edit self, truck: Size) {
  edit visit = @visits[truck]
  arrives = visit.dossier.trip.arrives
  for step in 0..visit.dossier.progress.size {
    edit queue = @desks[visit.dossier.steps()[step].office].queue
    match visit.dossier.progress[step].stage {
      :blocked if visit.dossier.is_ready(step, @now) => {
        _ = queue.add(Ticket { since: @now, arrives, truck, step })
        visit.set_waiting(step, :queued(@now))
      }
      :queued(since) if not visit.dossier.is_ready(step, @now) => {
        _ = queue.remove(Ticket { since, arrives, truck, step })
        visit.set_waiting(step, :blocked)
      }
      else => {}
    }
  }
}

// The oldest ticket in any office that could be started now.
fn Post.next_ticket(self) -> Ticket? {
  @desks
    .filter_map(desk => {
      if not desk.has_free_officer(@now) { return none }
      desk.queue.iter().first_where(ticket => @can_start(ticket))
    })
    .min()
}

// Whether a free officer could start on a ticket. An inspection can't be left half done at closing
// time, or begin while the truck is undergoing another.
fn Post.can_start(self, ticket: Ticket) -> Bool {
  step = @step_of(ticket)
  if not step.is_inspection { return true }

  dossier = @visits[ticket.truck].dossier
  calendar = @desks[step.office].office.calendar
  not dossier.is_under_inspection() and calendar.stays_open(@now, dossier.minutes_for(ticket.step))
}

// Assigns an officer to `lead`. If that's an inspection, the truck's other inspections join it,
// ahead of their own queues, wherever an officer is free. Returns the tickets that got an officer.
fn Post.assign_officers(edit self, lead: Ticket) -> List<Ticket> {
  var candidates: List<Ticket> = [lead]
  if @step_of(lead).is_inspection { candidates = @inspections_that_can_start(lead.truck) }

  var team = List<Ticket>()
  for ticket in candidates {
    if @desks[@step_of(ticket).office].serve(ticket, @now) { team.push(ticket) }
  }

  team
}

// The oldest comes first.
fn Post.inspections_that_can_start(self, truck: Size) -> List<Ticket> {
  dossier = @visits[truck].dossier
  var tickets = List<Ticket>()
  for step, progress in dossier.progress {
    :queued(since) = progress.stage else continue
    ticket = Ticket { since, arrives: dossier.trip.arrives, truck, step }
    if @step_of(ticket).is_inspection and @can_start(ticket) { tickets.push(ticket) }
  }

  tickets.sorted()
}

fn Post.start(edit self, ticket: Ticket, is_joint: Bool) {
  calendar = @desks[@step_of(ticket).office].office.calendar
  edit visit = @visits[ticket.truck]
  ends = calendar.finish(@now, visit.dossier.minutes_for(ticket.step))
  visit.start(ticket.step, Work { ends, is_joint }, @now)
  visit.record(@now)
  @agenda.add(ends, ticket.truck)
}

fn Post.step_of(self, ticket: Ticket) -> read Step {
  @visits[ticket.truck].dossier.steps()[ticket.step]
}
