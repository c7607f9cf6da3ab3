// A truck's dossier, with the record of what has happened to it.

import ./dossier { Dossier, Progress }
import ./plan { Trip }
import ./report { Event, EventKind, Expiry }
import ./timeline { Timeline }

pub data Visit {
  dossier: Dossier,
  histories: List<History>,  // For each step.
  events: List<Event> = [],
  replaced: Size? = none,  // The last truck to have parked in its yard space before it.
}

pub data History {
  progress: Timeline<Progress> = Timeline.new(Progress {}),
  validity: Timeline<Bool> = Timeline.new(false),
}

pub fn Visit.new(trip: Trip) -> Visit {
  Visit { dossier: Dossier.new(trip), histories: trip.procedure.steps.map(_ => History {}) }
}

pub fn Visit.log(edit self, now: Int, step: Size, kind: EventKind) {
  @events.push(Event { at: now, approval: @dossier.steps()[step].name, kind })
}

// Brings the histories up to date. Call this after the minute's last change to the dossier.
pub fn Visit.record(edit self, now: Int) {
  for step, progress in @dossier.progress {
    @histories[step].progress.set(now, progress)
    @histories[step].validity.set(now, progress.stage is :granted(_))
  }
}

pub fn Visit.expiries(self) -> List<Expiry> {
  @events.filter(event => event.kind is :expired).map(event => {
    Expiry { approval: event.approval, at: event.at, still_deciding: @with_offices(event.at - 1) }
  })
}

fn Visit.with_offices(self, minute: Int) -> List<Text> {
  var names = List<Text>()
  for index, step in @dossier.steps() {
    stage = @histories[index].progress.span_at(minute).value.stage
    if stage is :queued(_) | :working(_) { names.push(step.name) }
  }

  names
}
