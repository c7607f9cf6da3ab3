// A truck's dossier, with the record of what has happened to it.

import ./dossier { Dossier, Progress, Stage, Work }
import ./plan { Trip }
import ./report { Event, EventKind, Expiry }
import ./timeline { Timeline }

// Only its own methods can change the dossier, so nothing happens to it that isn't logged.
pub type Visit {
  pub readonly dossier: Dossier,
  pub readonly histories: List<History>,  // For each step.
  pub readonly events: List<Event> = [],
  // The last truck to have parked in its yard space before it.
  pub readonly replaced: Size? = none,
}

pub data History {
  progress: Timeline<Progress> = Timeline.new(Progress {}),
  validity: Timeline<Bool> = Timeline.new(false),
}

pub fn Visit.new(trip: Trip) -> Visit {
  Visit { dossier: Dossier.new(trip), histories: trip.procedure.steps.map(_ => History {}) }
}

// A step that a correction reopened, and how far it had got.
pub data Reopened { step: Size, stage: Stage }

// Applies the corrections that are made in this minute.
pub fn Visit.apply_corrections(edit self, now: Int) -> List<Reopened> {
  var reopened = List<Reopened>()
  due = @dossier.trip.corrections.filter(correction => correction.at == now)
  for correction in due {
    before = copy @dossier.progress
    for step, is_reopened in @dossier.correct(correction.document) {
      if not is_reopened { continue }
      @events.push(event_of(@dossier, step, :reopened, now))
      reopened.push(Reopened { step, stage: before[step].stage })
    }
  }

  reopened
}

pub fn Visit.expire_if_due(edit self, step: Size, now: Int) {
  if @dossier.expire_if_due(step, now) { @events.push(event_of(@dossier, step, :expired, now)) }
}

// Returns whether the step was granted.
pub fn Visit.grant_if_done(edit self, step: Size, now: Int) -> Bool {
  is_done = @dossier.grant_if_done(step, now)
  if is_done { @events.push(event_of(@dossier, step, :granted, now)) }
  is_done
}

// Notes that a step has joined its office's queue, or has left it without being started.
pub fn Visit.set_waiting(edit self, step: Size, stage: Stage) {
  require stage is :blocked | :queued(_) and @dossier.progress[step].stage is :blocked | :queued(_)

  @dossier.move_to(step, stage)
}

pub fn Visit.start(edit self, step: Size, work: Work, now: Int) {
  require @dossier.progress[step].stage is :queued(_)

  @dossier.move_to(step, :working(work))
  @events.push(
    event_of(@dossier, step, if work.is_joint { :started_jointly } else { :started }, now)
  )
}

pub fn Visit.enter_yard(edit self, replaced: Size?, now: Int) {
  @dossier.enter_yard(now)
  @replaced = replaced
}

// Returns whether the truck left.
pub fn Visit.depart_if_cleared(edit self, now: Int) -> Bool { @dossier.depart_if_cleared(now) }

fn event_of(dossier: Dossier, step: Size, kind: EventKind, now: Int) -> Event {
  Event { at: now, approval: dossier.steps()[step].name, kind }
}

// Brings the histories up to date. Call this after the minute's last change to the dossier.
pub fn Visit.record(edit self, now: Int) {
  for step, progress in @dossier.progress {
    @histories[step].progress.set(now, progress)
    @histories[step].validity.set(now, progress.stage is :granted(_))
  }
}

pub fn Visit.expiries(self) -> List<Expiry> {
  @events.filter(event => event.kind is :expired).map(event => {
    Expiry { approval: event.approval, at: event.at, still_deciding: @with_offices(event.at - 1) }
  })
}

fn Visit.with_offices(self, minute: Int) -> List<Text> {
  var names = List<Text>()
  for index, step in @dossier.steps() {
    stage = @histories[index].progress.span_at(minute).value.stage
    if stage is :queued(_) | :working(_) { names.push(step.name) }
  }

  names
}
