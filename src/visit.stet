// A truck's dossier, with the record of what has happened to it.

part proofs/visit

import ./areas { shared_area }
import ./dossier { Dossier, Progress, Stage, Work, depends_on, is_unstarted }
import ./plan { Trip }
import ./proofs/story {
  has_no_correction, has_run_out, heeds, heeds_corrections, heeds_event, in_hours_event,
  is_corrected, is_in_hours, is_planned, leads,
}
import ./proofs/workload {
  freed, has_same_past, has_work_changed, past_is_kept, work_changes, working, working_among,
}
import ./report { Event, EventKind, Expiry }
import ./rules { is_orderly, story_of }
import ./timeline { Timeline }

// Only its own methods can change the dossier, so nothing happens to it that isn't logged.
pub type Visit {
  pub readonly dossier: Dossier,
  pub readonly histories: List<History>,  // For each step.
  pub readonly events: List<Event> = [],
  // The area that its yard space is in, once it has entered.
  pub readonly area: Size = shared_area,
  // The last truck to have parked in its yard space before it.
  pub readonly last_parked: Size? = none,
  // The last minute that it has been brought up to.
  pub readonly clock: ProofOnly<Int> = proof_only(-1),
}
  claim is_logged(@dossier, @events, @clock)
  claim names_only_steps(@events, @dossier.trip)
  claim if @dossier.departed is some(moment) { moment == @clock and @dossier.entered is not none }
  claim if @dossier.entered is some(moment) { @dossier.trip.arrives <= moment <= @clock }
  claim @area == shared_area or (@area == @dossier.trip.own_area and @dossier.entered is not none)

pub data History {
  progress: Timeline<Progress> = Timeline.new(Progress {}),
  validity: Timeline<Bool> = Timeline.new(false),
}

pub fn Visit.new(trip: Trip) -> Visit {
  claim identical(result.dossier.trip, trip) and result.clock == -1 and result.events.is_empty()
  claim result.dossier.entered is none and result.dossier.departed is none
  claim every office: Size { working(result.dossier, office) == 0 }

  Visit { dossier: Dossier.new(trip), histories: trip.procedure.steps.map(_ => History {}) }
}

// A step that a correction reopened, and how far it had got.
pub data Reopened { step: Size, office: Size, stage: Stage }

// Applies the corrections that are made in this minute.
pub fn Visit.apply_corrections(edit self, now: Int) -> List<Reopened> {
  proved require @dossier.departed is none and @is_current(now - 1)
  claim @clock == now and has_same_trip(@dossier, old @dossier)
  claim has_no_new_work(@dossier, old @dossier)
  claim has_same_past(self, old self, now)
  claim every office: Size {
    working(@dossier, office) + freed(result, office) == working(old @dossier, office)
  }

  spec (dossier, events, clock) = (@dossier, @events, @clock)
  reopened = reopen_all(edit @dossier, edit @events, now)
  @clock = proof_only(now)
  proof logs_corrections(dossier, @dossier, events, @events, clock, now)
  proof past_is_kept(self, old self, now)
  reopened
}

// This and `reopen` take just the fields, since Visit's claims only hold again once all of a
// minute's corrections have been applied.
fn reopen_all(edit dossier: Dossier, edit events: List<Event>, now: Int) -> List<Reopened> {
  proved require dossier.departed is none
  proved require names_only_steps(events, dossier.trip)
  claim has_same_trip(dossier, old dossier) and names_only_steps(events, dossier.trip)
  claim every office: Size {
    working(dossier, office) + freed(result, office) == working(old dossier, office)
  }

  claim every index in 0..dossier.progress.size {
    is_reopened_if(
      is_corrected(dossier.trip, index, now),
      dossier,
      events,
      old dossier,
      old events,
      index,
      now,
    )
  }

  var reopened = List<Reopened>()
  due = dossier.trip.corrections.filter(correction => correction.at == now)
  for done, correction in due {
    invariant every index in 0..dossier.progress.size {
      is_reopened_if(
        any each in due[..done] {
          depends_on(dossier.trip.procedure.steps, index, each.document)
        },
        dossier,
        events,
        old dossier,
        old events,
        index,
        now,
      )
    }

    reopened.append(reopen(edit dossier, edit events, correction.document, now))
  }

  reopened
}

fn reopen(
  edit dossier: Dossier,
  edit events: List<Event>,
  document: Str,
  now: Int,
) -> List<Reopened> {
  proved require dossier.departed is none
  proved require names_only_steps(events, dossier.trip)
  claim has_same_trip(dossier, old dossier) and names_only_steps(events, dossier.trip)
  claim every office: Size {
    working(dossier, office) + freed(result, office) == working(old dossier, office)
  }

  claim every index in 0..dossier.progress.size {
    is_reopened_if(
      depends_on(dossier.trip.procedure.steps, index, document),
      dossier,
      events,
      old dossier,
      old events,
      index,
      now,
    )
  }

  var reopened = List<Reopened>()
  before = copy dossier.progress
  flags = dossier.correct(document)
  for step, is_reopened in flags {
    invariant every office: Size {
      working_among(dossier.trip.procedure.steps, dossier.progress, office, step)
          + freed(reopened, office)
        == working_among(dossier.trip.procedure.steps, before, office, step)
    }

    invariant every index, each in dossier.trip.procedure.steps {
      story_of(events, each.name)
        == if index < step and flags[index] {
          story_of(old events, each.name)
            + [Event { at: now, approval: each.name, kind: :reopened }]
        } else {
          story_of(old events, each.name)
        }
    }

    if not is_reopened { continue }
    events.push(event_of(dossier, step, :reopened, now))
    reopened.push(Reopened {
      step,
      office: dossier.steps()[step].office,
      stage: before[step].stage,
    })
  }

  reopened
}

pub fn Visit.expire_if_due(edit self, step: Size, now: Int) {
  proved require @clock == now
  claim @clock == now and has_same_trip(@dossier, old @dossier)
  claim has_same_past(self, old self, now) and has_work_changed(@dossier, old @dossier, step, 0)

  spec (dossier, events) = (@dossier, @events)
  if @dossier.expire_if_due(step, now) {
    @events.push(event_of(@dossier, step, :expired, now))
    proof logs_event(dossier, @dossier, events, step, @events[events.size])
  }

  proof past_is_kept(self, old self, now)
}

// Returns whether the step was granted.
pub fn Visit.grant_if_done(edit self, step: Size, now: Int) -> Bool {
  proved require @clock == now
    and if @dossier.progress.get(step)?.stage is some(:working(work)) { work.ends >= now }
  claim @clock == now and has_same_trip(@dossier, old @dossier)
  claim has_same_past(self, old self, now)
    and has_work_changed(@dossier, old @dossier, step, -Int(result))

  spec (dossier, events) = (@dossier, @events)
  is_done = @dossier.grant_if_done(step, now)
  if is_done {
    @events.push(event_of(@dossier, step, :granted, now))
    proof logs_event(dossier, @dossier, events, step, @events[events.size])
  }

  proof past_is_kept(self, old self, now)
  proof work_changes(@dossier, dossier, step)
  is_done
}

// Notes that a step has joined its office's queue, or has left it without being started.
pub fn Visit.set_waiting(edit self, step: Size, stage: Stage) {
  require stage is :blocked | :queued(_) and @dossier.progress[step].stage is :blocked | :queued(_)
  claim @clock == old @clock and @events == old @events and has_same_trip(@dossier, old @dossier)
  claim has_work_changed(@dossier, old @dossier, step, 0)

  @dossier.move_to(step, stage)
}

pub fn Visit.start(edit self, step: Size, work: Work, now: Int) {
  require @dossier.progress[step].stage is :queued(_)
  proved require work.ends > now and (@dossier.departed is not none or @is_current(now))
  proved require step < @dossier.progress.size
    and is_planned(
      @dossier.trip.procedure.steps[step],
      Progress { ..@dossier.progress[step], stage: :working(work) },
      now,
    )
  claim @clock == now and has_same_trip(@dossier, old @dossier)
  claim has_same_past(self, old self, now) and has_work_changed(@dossier, old @dossier, step, 1)

  spec (dossier, events) = (@dossier, @events)
  @dossier.move_to(step, :working(work))
  @events.push(
    event_of(@dossier, step, if work.is_joint { :started_jointly } else { :started }, now)
  )
  @clock = proof_only(now)
  proof logs_event(dossier, @dossier, events, step, @events[events.size])
  proof past_is_kept(self, old self, now)
  proof work_changes(@dossier, dossier, step)
}

pub fn Visit.enter_yard(edit self, area: Size, last_parked: Size?, now: Int) {
  proved require @dossier.entered is none and @dossier.trip.arrives <= now and @is_current(now)
  proved require area == shared_area or area == @dossier.trip.own_area
  claim @clock == now and @events == old @events and identical(@dossier.trip, old @dossier.trip)
  claim @dossier.entered == now
    and @area == area
    and @dossier.departed is none
    and @dossier.progress == old @dossier.progress

  @dossier.enter_yard(now)
  @area = area
  @last_parked = last_parked
  @clock = proof_only(now)
}

// Ends the visit by closing its dossier, and returns whether it did. Call this only at an open
// gate.
pub fn Visit.end_if_cleared(edit self, now: Int) -> Bool {
  proved require @clock == now
  claim @clock == now and @events == old @events and identical(@dossier.trip, old @dossier.trip)
  claim @dossier.entered == old @dossier.entered and old @dossier.departed is none
  claim @dossier.progress == old @dossier.progress
  claim if result {
    @dossier.departed == now and @dossier.entered is not none
  } else {
    @dossier.departed is none
  }

  @dossier.close_if_cleared(now)
}

fn event_of(dossier: Dossier, step: Size, kind: EventKind, now: Int) -> Event {
  Event { at: now, approval: dossier.steps()[step].name, kind }
}

// Brings the histories up to date. Call this after the minute's last change to the dossier.
pub fn Visit.record(edit self, now: Int) {
  claim identical(@dossier, old @dossier) and @events == old @events and @clock == old @clock

  for step, progress in @dossier.progress {
    @histories[step].progress.set(now, progress)
    @histories[step].validity.set(now, progress.stage is :granted(_))
  }
}

pub fn Visit.expiries(self) -> List<Expiry> {
  @events.filter(event => event.kind is :expired).map(event => {
    Expiry { approval: event.approval, at: event.at, still_deciding: @with_offices(event.at - 1) }
  })
}

fn Visit.with_offices(self, minute: Int) -> List<Text> {
  var names = List<Text>()
  for index, step in @dossier.steps() {
    stage = @histories[index].progress.span_at(minute).value.stage
    if stage is :queued(_) | :working(_) { names.push(step.name) }
  }

  names
}
