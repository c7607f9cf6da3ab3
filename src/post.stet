// Moves the trucks and their papers through the post, skipping minutes in which nothing can change.

import sorted { SortedSet }
import ./desk { Desk, Ticket }
import ./dossier { Work }
import ./plan { Plan, Step }
import ./visit { Visit }
import ./yard { Yard }

pub type Post {
  pub readonly desks: List<Desk>,    // For each of the plan's offices.
  pub readonly visits: List<Visit>,  // For each of the plan's trips.
  pub readonly yard: Yard,
  // When to look at which truck. An entry that's no longer needed is harmless, so none is
  // withdrawn.
  agenda: SortedSet<(Int, Size)> = SortedSet.new(),
  now: Int = 0,
}

// Returns the post as it stands after the plan's last minute.
pub fn Post.after(plan: Plan) -> Post {
  claim result.visits.size == plan.trips.size
  claim every truck, visit in result.visits { identical(visit.dossier.trip, plan.trips[truck]) }

  var post = Post {
    desks: plan.offices.map(office => Desk.new(office)),
    visits: plan.trips.map(Visit.new),
    yard: Yard.new(plan.yard_spaces),
  }

  for truck, trip in plan.trips {
    post.schedule(truck, trip.arrives)
    for filing in trip.lodged + trip.corrections { post.schedule(truck, filing.at) }
  }

  while post.next_minute() is some(minute) and minute <= plan.until { post.advance_to(minute) }
  post
}

fn Post.schedule(edit self, truck: Size, minute: Int) { _ = @agenda.add((minute, truck)) }

fn Post.next_minute(self) -> Int? {
  var minutes = @desks.filter_map(desk => {
    if desk.queue.is_empty() { none } else { desk.office.calendar.next_opening(@now) }
  })

  if @agenda.first() is some((minute, _)) { minutes.push(minute) }
  minutes.min()
}

// The order here settles every tie within a minute, as NOTES.md describes.
fn Post.advance_to(edit self, minute: Int) {
  @now = minute

  var changed = List<Size>()
  while @agenda.first() is some((due, truck)) and due == minute {
    _ = @agenda.pop_first()
    if @visits[truck].dossier.departed is not none { continue }
    if @visits[truck].dossier.trip.arrives == minute { @yard.arrive(truck, minute) }
    @apply_corrections(truck)
    @grant_and_expire(truck)
    @depart_if_cleared(truck)
    changed.push(truck)
  }

  while @yard.admit(minute) is some(admission) {
    @visits[admission.truck].dossier.enter_yard(minute)
    @visits[admission.truck].replaced = admission.replaces
    @depart_if_cleared(admission.truck)
    changed.push(admission.truck)
  }

  for truck in changed {
    @update_queues(truck)
    @visits[truck].record(minute)
  }

  while @next_ticket() is some(ticket) {
    team = @assign_officers(ticket)
    for member in team { @start(member, is_joint: team.size > 1) }
  }
}

// A reopened approval gives up its officer, or its place in the queue.
fn Post.apply_corrections(edit self, truck: Size) {
  edit visit = @visits[truck]
  due = visit.dossier.trip.corrections.filter(correction => correction.at == @now)
  for correction in due {
    before = copy visit.dossier.progress
    for step, is_reopened in visit.dossier.correct(correction.document) {
      if not is_reopened { continue }
      visit.log(@now, step, :reopened)
      edit desk = @desks[visit.dossier.steps()[step].office]
      match before[step].stage {
        :working(_) => desk.free_officer(@now)
        :queued(since) => {
          _ = desk.queue.remove(Ticket { since, arrives: visit.dossier.trip.arrives, truck, step })
        }
        :blocked | :granted(_) => {}
      }
    }
  }
}

fn Post.grant_and_expire(edit self, truck: Size) {
  edit visit = @visits[truck]
  for index in 0..visit.dossier.progress.size {
    if visit.dossier.expire_if_due(index, @now) { visit.log(@now, index, :expired) }
    if visit.dossier.grant_if_done(index, @now) {
      visit.log(@now, index, :granted)
      @desks[visit.dossier.steps()[index].office].free_officer(@now)
      if visit.dossier.permit(index, @now)?.expires is some(expiry) {
        _ = @agenda.add((expiry, truck))
      }
    }
  }
}

fn Post.depart_if_cleared(edit self, truck: Size) {
  edit visit = @visits[truck]
  if not visit.dossier.depart_if_cleared(@now) { return }

  // A truck that drives straight through held nobody up, so the blame stays where it was.
  @yard.vacate(if visit.dossier.entered == @now { visit.replaced } else { truck })
}

// Queues the truck's approvals that have become ready, and withdraws those that no longer are.
fn Post.update_queues(edit self, truck: Size) {
  edit dossier = @visits[truck].dossier
  for step in 0..dossier.progress.size {
    edit queue = @desks[dossier.steps()[step].office].queue
    match dossier.progress[step].stage {
      :blocked if dossier.is_ready(step, @now) => {
        _ = queue.add(Ticket { since: @now, arrives: dossier.trip.arrives, truck, step })
        dossier.move_to(step, :queued(@now))
      }
      :queued(since) if not dossier.is_ready(step, @now) => {
        _ = queue.remove(Ticket { since, arrives: dossier.trip.arrives, truck, step })
        dossier.move_to(step, :blocked)
      }
      else => {}
    }
  }
}

// The oldest ticket in any office that could be started now.
fn Post.next_ticket(self) -> Ticket? {
  @desks
    .filter_map(desk => {
      if not desk.has_free_officer(@now) { return none }
      desk.queue.iter().first_where(ticket => @can_start(ticket))
    })
    .min()
}

// Whether a free officer could start on a ticket. An inspection can't be left half done at closing
// time, or begin while the truck is undergoing another.
fn Post.can_start(self, ticket: Ticket) -> Bool {
  step = @step_of(ticket)
  if not step.is_inspection { return true }

  dossier = @visits[ticket.truck].dossier
  calendar = @desks[step.office].office.calendar
  not dossier.is_under_inspection() and calendar.stays_open(@now, dossier.minutes_for(ticket.step))
}

// Assigns an officer to `lead`. If that's an inspection, the truck's other inspections join it,
// ahead of their own queues, wherever an officer is free. Returns the tickets that got an officer.
fn Post.assign_officers(edit self, lead: Ticket) -> List<Ticket> {
  var candidates: List<Ticket> = [lead]
  if @step_of(lead).is_inspection { candidates = @inspections_that_can_start(lead.truck) }

  var team = List<Ticket>()
  for ticket in candidates {
    if @desks[@step_of(ticket).office].serve(ticket, @now) { team.push(ticket) }
  }

  team
}

// The oldest comes first.
fn Post.inspections_that_can_start(self, truck: Size) -> List<Ticket> {
  dossier = @visits[truck].dossier
  var tickets = List<Ticket>()
  for step, progress in dossier.progress {
    :queued(since) = progress.stage else continue
    ticket = Ticket { since, arrives: dossier.trip.arrives, truck, step }
    if @step_of(ticket).is_inspection and @can_start(ticket) { tickets.push(ticket) }
  }

  tickets.sorted()
}

fn Post.start(edit self, ticket: Ticket, is_joint: Bool) {
  calendar = @desks[@step_of(ticket).office].office.calendar
  edit visit = @visits[ticket.truck]
  ends = calendar.finish(@now, visit.dossier.minutes_for(ticket.step))
  visit.dossier.move_to(ticket.step, :working(Work { ends, is_joint }))
  visit.log(@now, ticket.step, if is_joint { :started_jointly } else { :started })
  visit.record(@now)
  @schedule(ticket.truck, ends)
}

fn Post.step_of(self, ticket: Ticket) -> read Step {
  @visits[ticket.truck].dossier.steps()[ticket.step]
}
