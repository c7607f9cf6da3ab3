// Why each of a Visit's methods keeps its claims.

part of visit

// The step has been reopened and that has been logged, or else neither has changed.
spec fn is_reopened_if(
  is_due: Bool,
  dossier: Dossier,
  events: [Event],
  before: Dossier,
  earlier: [Event],
  index: Int,
  now: Int,
) -> Bool {
  require 0 <= index < before.progress.size and index < dossier.progress.size

  name = before.trip.procedure.steps[index].name
  if is_due and not is_unstarted(before.progress[index]) {
    dossier.progress[index] == Progress { round: :rework }
      and story_of(events, name)
        == story_of(earlier, name) + [Event { at: now, approval: name, kind: :reopened }]
  } else {
    dossier.progress[index] == before.progress[index]
      and story_of(events, name) == story_of(earlier, name)
  }
}

proof fn stays_logged(dossier: Dossier, events: [Event], clock: Int, now: Int) {
  require is_logged(dossier, events, clock),
    clock <= now,
    has_no_correction(dossier.trip, clock, now)
  claim is_logged(dossier, events, now)

  prove every index, step in dossier.trip.procedure.steps {
    heeds(story_of(events, step.name), dossier.progress[index], dossier.trip, index, now)
  } by {
    heeds_later(
      story_of(events, step.name),
      dossier.progress[index],
      dossier.trip,
      index,
      clock,
      now,
    )
  }
}

proof fn logs_event(before: Dossier, after: Dossier, events: [Event], index: Int, event: Event) {
  require is_logged(before, events, event.at),
    identical(before.trip, after.trip),
    0 <= index < before.progress.size
  require every other in 0..before.progress.size {
    other == index or after.progress[other] == before.progress[other]
  }

  require event.approval == before.trip.procedure.steps[index].name
  require leads(event, before.progress[index], after.progress[index])
  claim is_logged(after, events + [event], event.at)

  heeds_event(
    story_of(events, event.approval),
    before.progress[index],
    after.progress[index],
    before.trip,
    index,
    event,
  )
}
