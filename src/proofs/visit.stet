// The terms that Visit's claims are stated in, and why each of its methods keeps them.

part of visit

pub spec fn names_only_steps(events: [Event], trip: Trip) -> Bool {
  every event in events {
    any step in trip.procedure.steps { step.name == event.approval }
  }
}

pub spec fn is_logged(dossier: Dossier, events: [Event], clock: Int) -> Bool {
  every index, step in dossier.trip.procedure.steps {
    heeds(story_of(events, step.name), dossier.progress[index], dossier.trip, index, clock)
      and is_in_hours(story_of(events, step.name), dossier.progress[index], step)
      and is_orderly(story_of(events, step.name), step.valid_for)
  }
}

// It can be moved on to `now` without missing a correction.
pub spec fn Visit.is_current(self, now: Int) -> Bool {
  @clock <= now and has_no_correction(@dossier.trip, @clock, now)
}

// It has had each correction that's made by the end of its stay, in a run that ends at `until`.
pub spec fn Visit.is_finished(self, until: Int) -> Bool {
  @clock <= until and (@dossier.departed is not none or @is_current(until))
}

// Any work that's under way already was.
pub spec fn has_no_new_work(dossier: Dossier, before: Dossier) -> Bool {
  every index, progress in dossier.progress {
    if progress.stage is :working(_) { before.progress.get(index) == progress }
  }
}

// The dossiers differ only in their progress.
pub spec fn has_same_trip(dossier: Dossier, other: Dossier) -> Bool {
  identical(dossier.trip, other.trip)
    and dossier.entered == other.entered
    and dossier.departed == other.departed
}

// The step has been reopened and that has been logged, or else neither has changed.
spec fn is_reopened_if(
  is_due: Bool,
  dossier: Dossier,
  events: [Event],
  before: Dossier,
  earlier: [Event],
  index: Int,
  now: Int,
) -> Bool {
  require 0 <= index < before.progress.size and index < dossier.progress.size

  name = before.trip.procedure.steps[index].name
  if is_due and not is_unstarted(before.progress[index]) {
    dossier.progress[index] == Progress { round: :rework }
      and story_of(events, name)
        == story_of(earlier, name) + [Event { at: now, approval: name, kind: :reopened }]
  } else {
    dossier.progress[index] == before.progress[index]
      and story_of(events, name) == story_of(earlier, name)
  }
}

proof fn logs_event(before: Dossier, after: Dossier, events: [Event], index: Int, event: Event) {
  require is_logged(before, events, event.at),
    identical(before.trip, after.trip),
    0 <= index < before.progress.size
  require every other in 0..before.progress.size {
    other == index or after.progress[other] == before.progress[other]
  }

  require event.approval == before.trip.procedure.steps[index].name
  require leads(event, before.progress[index], after.progress[index])
  require is_planned(before.trip.procedure.steps[index], after.progress[index], event.at)
  require if event.kind is :expired {
    has_run_out(before.trip.procedure.steps[index], before.progress[index], event.at)
  }

  claim is_logged(after, events + [event], event.at)

  heeds_event(
    story_of(events, event.approval),
    before.progress[index],
    after.progress[index],
    before.trip,
    index,
    event,
  )
  in_hours_event(
    story_of(events, event.approval),
    before.progress[index],
    after.progress[index],
    before.trip.procedure.steps[index],
    event,
    event.at,
  )
}

proof fn logs_corrections(
  before: Dossier,
  after: Dossier,
  earlier: [Event],
  events: [Event],
  clock: Int,
  now: Int,
) {
  spec trip = before.trip

  require is_logged(before, earlier, clock),
    clock < now,
    has_no_correction(trip, clock, now - 1),
    identical(trip, after.trip)
  require every index in 0..after.progress.size {
    is_reopened_if(is_corrected(trip, index, now), after, events, before, earlier, index, now)
  }

  claim is_logged(after, events, now)

  prove every index, step in trip.procedure.steps {
    heeds(story_of(events, step.name), after.progress[index], trip, index, now)
      and is_in_hours(story_of(events, step.name), after.progress[index], step)
      and is_orderly(story_of(events, step.name), step.valid_for)
  } by {
    story = story_of(earlier, step.name)
    event = Event { at: now, approval: step.name, kind: :reopened }
    heeds_corrections(story, before.progress[index], trip, index, clock, event)
  }
}
