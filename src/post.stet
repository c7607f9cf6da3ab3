// Moves the trucks and their papers through the post, skipping minutes in which nothing can change.

part proofs/post

import ./agenda { Agenda }
import ./desk { Desk }
import ./dossier { Work }
import ./gate { Gate }
import ./plan { Plan, Trip }
import ./procedure { Step }
import ./proofs/story { fits_hours }
import ./proofs/traffic {
  counts_move, is_in_order, order_lasts, passage_of, passages, stays_queued, was_filled,
}
import ./proofs/workload { all_working, freed, is_staffed, needed, staffing_lasts }
import ./queue { Ticket }
import ./rules { left_by_open_gate }
import ./scenario { Filing }
import ./visit { Reopened, Visit }
import ./yard { Yard }

pub type Post {
  pub readonly desks: List<Desk>,    // For each of the plan's offices.
  pub readonly visits: List<Visit>,  // For each of the plan's trips.
  pub readonly yard: Yard,
  pub readonly gate: Gate,
  // When to look at which truck. An entry that's no longer needed is harmless, so none is
  // withdrawn.
  agenda: Agenda,
  now: Int = -1,
}
  claim is_on_time(@visits, @agenda, @now)
  claim is_in_order(passages(@visits), @yard, @agenda, @now)
  claim is_staffed(@visits, @desks, @now)
  claim every visit in @visits {
    visit.dossier.trip.is_served_by(@desks.map(desk => desk.office))
  }

  // No truck leaves while the gate is shut.
  claim every visit in @visits { left_by_open_gate(visit.dossier.departed, @gate.hours) }

// Returns the post as it stands after the plan's last minute.
pub fn Post.after(plan: Plan) -> Post {
  proved require plan.until >= 0
    and every trip in plan.trips { trip.is_in_time() and trip.is_served_by(plan.offices) }
  claim result.follows(plan)
  claim every visit in result.visits { visit.is_finished(plan.until) }
  claim every minute in 0..=plan.until {
    every index, area in plan.areas {
      was_filled(passages(result.visits), index, area.spaces, minute)
    }
  }

  var post = Post {
    desks: plan.offices.map(office => Desk.new(office)),
    visits: plan.trips.map(Visit.new),
    yard: Yard.new(plan.areas.map(area => area.spaces), plan.trips.map(trip => trip.own_area)),
    gate: plan.gate,
    agenda: agenda_of(plan.trips),
  }

  while post.next_minute() is some(minute) and minute <= plan.until {
    invariant post.follows(plan) and post.now <= plan.until and post.is_done_with(post.now)
    invariant post.yard.is_settled() and post.is_scheduled(none)

    post.advance_to(minute)
  }

  proof order_lasts(passages(post.visits), post.yard, post.agenda, post.now, plan.until + 1)
  post
}

fn agenda_of(trips: [Trip]) -> Agenda {
  proved require every trip in trips { trip.is_in_time() }
  claim is_agenda_of(result, trips)

  var agenda = Agenda.new()
  for truck, trip in trips {
    agenda.add(trip.arrives, truck)
    add_filings(edit agenda, truck, trip.lodged)
    add_filings(edit agenda, truck, trip.corrections)
  }

  agenda
}

fn add_filings(edit agenda: Agenda, filer: Size, filings: [Filing]) {
  claim every minute: Int, truck: Size {
    agenda.has(minute, truck)
      == ((old agenda).has(minute, truck)
        or (truck == filer and any filing in filings { filing.at == minute }))
  }

  for filing in filings { agenda.add(filing.at, filer) }
}

fn Post.next_minute(self) -> Int? {
  proved require @is_done_with(@now)
  claim if result is some(minute) { minute > @now and @is_done_with(minute - 1) }
  claim if result is none {
    every minute: Int, truck: Size { not @agenda.has(minute, truck) }
  }

  var minutes = @desks.filter_map(desk => {
    if desk.queue.is_empty() { none } else { desk.office.calendar.next_opening(@now) }
  })

  if @agenda.first() is some((minute, _)) { minutes.push(minute) }
  minutes.min()
}

// The order here settles every tie within a minute, as NOTES.md describes.
fn Post.advance_to(edit self, minute: Int) {
  proved require @yard.is_settled() and minute > @now and @is_done_with(minute - 1)
  proved require @is_scheduled(none)
  claim @is_scheduled(none)
  claim @now == minute and @is_done_with(minute) and @visits.size == old @visits.size
  claim every truck, visit in @visits {
    identical(visit.dossier.trip, (old @visits)[truck].dossier.trip)
  }

  claim @yard.is_settled()
    and @yard.has_layout_of(old @yard)
    and are_same_offices(@desks, old @desks)
    and @gate.hours == (old @gate).hours

  proof staffing_lasts(@visits, @desks, @now, minute)
  @now = minute
  spec before = self

  var changed = List<Size>()
  while @agenda.first() is some((due, truck)) and due == minute {
    if not @turn_to(truck) { continue }
    @try_to_let_out(truck)
    changed.push(truck)
  }

  while @admit() is some(truck) {
    @try_to_let_out(truck)
    changed.push(truck)
  }

  for truck in changed {
    invariant @continues(before) and @is_done_with(minute) and @yard.is_settled()

    @update_queues(truck)
    @visits[truck].record(minute)
  }

  while @next_ticket() is some(ticket) { @start_team(ticket) }
}

// Takes a truck off the agenda, and deals with its arrival, corrections, grants and expiries.
// Returns false if it has already left.
fn Post.turn_to(edit self, truck: Size) -> Bool {
  proved require @agenda.has(@now, truck)
    and every other in 0..truck { not @agenda.has(@now, other) }
  proved require @is_scheduled(none)
  claim @continues(old self) and if result { @is_at(truck) }

  @agenda.remove_first()
  if @visits[truck].dossier.departed is not none { return false }
  if @visits[truck].dossier.trip.arrives == @now { @yard.arrive(truck, @now) }
  reopened = @visits[truck].apply_corrections(@now)
  @release(truck, reopened)
  @grant_and_expire(truck)
  true
}

// A reopened approval gives up its officer, or its place in the queue.
fn Post.release(edit self, truck: Size, reopened: [Reopened]) {
  proved require every office, desk in @desks {
    all_working(@visits, office) + freed(reopened, office) <= desk.busy
  }

  claim identical(self, Post { ..old self, desks: @desks }) and are_same_offices(@desks, old @desks)

  trip = @visits[truck].dossier.trip
  for done, each in reopened {
    invariant every office, desk in @desks {
      all_working(@visits, office) + freed(reopened[done..], office) <= desk.busy
    }

    edit desk = @desks[each.office]
    match each.stage {
      :working(_) => desk.free_officer(@now)
      :queued(since) => desk.queue.remove(ticket_of(trip, truck, each.step, since))
      :blocked | :granted(_) => {}
    }
  }
}

fn Post.grant_and_expire(edit self, truck: Size) {
  proved require @is_at(truck) and @is_scheduled(truck)
  claim @continues(old self) and @is_at(truck) and @is_scheduled(none)

  edit visit = @visits[truck]
  for index in 0..visit.dossier.progress.size {
    invariant every minute: Int, other: Size {
      if (old @agenda).has(minute, other) {
        @agenda.has(minute, other)
      } else {
        minute > @now or not @agenda.has(minute, other)
      }
    }

    invariant every step, progress in visit.dossier.progress {
      if progress.stage is :working(work) {
        @agenda.has(work.ends, truck) or (step >= index and work.ends == @now)
      }
    }

    visit.expire_if_due(index, @now)
    if visit.grant_if_done(index, @now) {
      @desks[visit.dossier.steps()[index].office].free_officer(@now)
      if visit.dossier.permit(index, @now)?.expires is some(expiry) { @agenda.add(expiry, truck) }
    }
  }
}

// Lets the next truck into the yard, if there's one waiting and a space for it.
fn Post.admit(edit self) -> Size? {
  proved require @is_done_with(@now)
  claim @continues(old self)
    and if result is some(truck) { @is_at(truck) } else { @yard.is_settled() }

  spec (trucks, yard) = (passages(@visits), @yard)
  admission = try @yard.admit(@now)
  @visits[admission.truck].enter_yard(admission.area, admission.last_parked, @now)
  spec moved = passage_of(@visits[admission.truck])
  prove passages(@visits) == trucks.with_item_at(admission.truck, moved)
  proof counts_move(trucks, yard, @yard, @now, admission.truck, moved)
  admission.truck
}

// Lets a truck out if it's cleared and the gate is open, and frees its space. If the gate is shut,
// a cleared truck is looked at again when it opens, since it may have lost a permit by then.
fn Post.try_to_let_out(edit self, truck: Size) {
  proved require @is_at(truck)
  claim @continues(old self) and @is_at(truck)

  if not @gate.is_open(@now) {
    if @visits[truck].dossier.is_cleared(@now) { @agenda.add(@gate.next_opening(@now), truck) }
    return
  }

  spec (trucks, yard) = (passages(@visits), @yard)
  edit visit = @visits[truck]
  if not visit.end_if_cleared(@now) { return }

  // A truck that drives straight through never parked, so the blame stays where it was.
  @yard.vacate(visit.area, if visit.dossier.entered == @now { visit.last_parked } else { truck })
  spec moved = passage_of(@visits[truck])
  prove passages(@visits) == trucks.with_item_at(truck, moved)
  proof counts_move(trucks, yard, @yard, @now, truck, moved)
}

// Queues the truck's approvals that have become ready, and withdraws those that no longer are.
fn Post.update_queues(edit self, truck: Size) {
  claim @continues(old self) and identical(@yard, old @yard)

  edit visit = @visits[truck]
  for step in 0..visit.dossier.progress.size {
    edit queue = @desks[visit.dossier.steps()[step].office].queue
    match visit.dossier.progress[step].stage {
      :blocked if visit.dossier.is_ready(step, @now) => {
        queue.add(
          ticket_of(visit.dossier.trip, truck, step, @now),
          visit.dossier.unbroken_minutes(step),
        )
        visit.set_waiting(step, :queued(@now))
      }
      :queued(since) if not visit.dossier.is_ready(step, @now) => {
        queue.remove(ticket_of(visit.dossier.trip, truck, step, since))
        visit.set_waiting(step, :blocked)
      }
      else => {}
    }
  }
}

fn ticket_of(trip: Trip, truck: Size, step: Size, since: Int) -> Ticket {
  Ticket { is_ordinary: not trip.is_priority, since, arrives: trip.arrives, truck, step }
}

// The first ticket in any office that could be started now. Looking across all the offices keeps an
// ordinary inspection from joining another with an officer that priority work could have had.
fn Post.next_ticket(self) -> Ticket? {
  @desks
    .filter_map(desk => {
      if not desk.has_free_officer(@now) { return none }
      calendar = desk.office.calendar
      desk.queue.first(minutes => calendar.stays_open(@now, minutes), ticket => @can_start(ticket))
    })
    .min()
}

// Whether a free officer could start on a ticket. An inspection can't be left half done at closing
// time, or begin while the truck is undergoing another.
fn Post.can_start(self, ticket: Ticket) -> Bool {
  claim if result and @step_of(ticket).is_inspection { @has_time_for(ticket) }

  step = @step_of(ticket)
  if not step.is_inspection { return true }

  dossier = @visits[ticket.truck].dossier
  calendar = @desks[step.office].office.calendar
  not dossier.is_under_inspection() and calendar.stays_open(@now, dossier.minutes_for(ticket.step))
}

fn Post.start_team(edit self, lead: Ticket) {
  proved require @is_done_with(@now)
  claim @continues(old self) and identical(@yard, old @yard)

  team = @assign_officers(lead)
  spec steps = @steps_of(lead.truck)
  for done, member in team {
    invariant @continues(old self) and identical(@yard, old @yard)
    invariant every office, desk in @desks {
      all_working(@visits, office) + needed(team[done..], steps, office) <= desk.busy
    }

    invariant every each in team { @has_time_for(each) }

    @start(member, is_joint: team.size > 1)
  }
}

// Assigns an officer to `lead`. If that's an inspection, the truck's other inspections join it,
// ahead of their own queues, wherever an officer is free. Returns the tickets that got an officer.
fn Post.assign_officers(edit self, lead: Ticket) -> List<Ticket> {
  claim identical(self, Post { ..old self, desks: @desks }) and are_same_offices(@desks, old @desks)
  claim every member in result { member.truck == lead.truck and @has_time_for(member) }
  claim every office, desk in @desks {
    desk.busy == (old @desks)[office].busy + needed(result, @steps_of(lead.truck), office)
  }

  var candidates: List<Ticket> = [lead]
  if @step_of(lead).is_inspection { candidates = @inspections_that_can_start(lead.truck) }

  var team = List<Ticket>()
  for ticket in candidates {
    invariant every member in team { @has_time_for(member) }

    if @desks[@step_of(ticket).office].serve(ticket, @now) { team.push(ticket) }
  }

  team
}

// The oldest comes first.
fn Post.inspections_that_can_start(self, truck: Size) -> List<Ticket> {
  claim every ticket in result { ticket.truck == truck and @has_time_for(ticket) }

  dossier = @visits[truck].dossier
  var tickets = List<Ticket>()
  for step, progress in dossier.progress {
    :queued(since) = progress.stage else continue
    ticket = ticket_of(dossier.trip, truck, step, since)
    if @step_of(ticket).is_inspection and @can_start(ticket) { tickets.push(ticket) }
  }

  tickets.sorted()
}

fn Post.start(edit self, ticket: Ticket, is_joint: Bool) {
  proved require @is_done_with(@now) and @has_time_for(ticket)
  proved require every office, desk in @desks {
    all_working(@visits, office) + needed([ticket], @steps_of(ticket.truck), office) <= desk.busy
  }

  claim @continues(old self) and identical(@yard, old @yard) and identical(@desks, old @desks)
  claim every other: Ticket {
    if (old self).has_time_for(other) { @has_time_for(other) }
  }

  claim every office in 0..@desks.size {
    all_working(@visits, office)
      == all_working(old @visits, office) + needed([ticket], @steps_of(ticket.truck), office)
  }

  calendar = @desks[@step_of(ticket).office].office.calendar
  edit visit = @visits[ticket.truck]
  ends = calendar.finish(@now, visit.dossier.minutes_for(ticket.step))
  visit.start(ticket.step, Work { ends, is_joint }, @now)
  visit.record(@now)
  @agenda.add(ends, ticket.truck)
  prove passages(@visits) == passages(old @visits)
  proof stays_queued(passages(@visits), @yard, old @agenda, @agenda, @now)
}

fn Post.step_of(self, ticket: Ticket) -> read Step {
  @visits[ticket.truck].dossier.steps()[ticket.step]
}
