// Ties one step's progress to its story, which is the events that were logged for it. It's all for
// proofs, and none of it runs.

import /src/dossier { Progress, depends_on, is_unstarted }
import /src/hours { is_open, is_open_throughout, open_minutes }
import /src/plan { Trip }
import /src/procedure { Step }
import /src/report { Event, Round }
import /src/rules { had_begun, keeps_hours, minutes_due, was_reopened, was_started_since }

// The story has nothing after `clock`, and ends with what brought the step to where it is.
pub spec fn tells(story: [Event], progress: Progress, clock: Int) -> Bool {
  (every event in story { event.at <= clock }) and match progress.stage {
    :working(_) => story.last()?.kind is some(:started | :started_jointly)
    :granted(at) => story.last() is some(last) and last.kind is :granted and last.at == at
    :blocked | :queued(_) => match progress.round {
      :first => story.size == 0
      :renewal => story.last()?.kind is some(:expired)
      :rework => story.last()?.kind is some(:reopened)
    }
  }
}

// A document that the step depends on is corrected in that minute.
pub spec fn is_corrected(trip: Trip, index: Int, minute: Int) -> Bool {
  any correction in trip.corrections {
    correction.at == minute and depends_on(trip.procedure.steps, index, correction.document)
  }
}

pub spec fn has_no_correction(trip: Trip, after: Int, through: Int) -> Bool {
  every correction in trip.corrections { correction.at <= after or correction.at > through }
}

// The corrections up to `clock` have been applied to the step, each in its minute, and no others.
pub spec fn heeds(story: [Event], progress: Progress, trip: Trip, index: Int, clock: Int) -> Bool {
  opaque

  tells(story, progress, clock)
    and (every minute: Int {
      was_reopened(story, minute)
        == (minute <= clock and is_corrected(trip, index, minute) and had_begun(story, minute))
    })
    and every minute: Int {
      if minute <= clock and is_corrected(trip, index, minute) { is_fresh(story, progress, minute) }
    }
}

// Any work or permit that the step has is newer than that minute.
pub spec fn is_fresh(story: [Event], progress: Progress, minute: Int) -> Bool {
  match progress.stage {
    :working(work) => work.ends > minute and was_started_since(story, minute)
    :granted(at) => at > minute and was_started_since(story, minute)
    :blocked | :queued(_) => true
  }
}

// The event is one that takes a step from `before` to `after`, other than by a correction.
pub spec fn leads(event: Event, before: Progress, after: Progress) -> Bool {
  match event.kind {
    :started | :started_jointly => before.stage is :queued(_)
      and after.stage is :working(work)
      and work.ends > event.at
      and after.round == before.round
    :granted => before.stage is :working(work)
      and work.ends == event.at
      and after.stage is :granted(at)
      and at == event.at
      and after.round == before.round
    :expired => before.stage is :granted(_) and after.stage is :blocked and after.round is :renewal
    :reopened => false
  }
}

pub proof fn heeds_event(
  story: [Event],
  before: Progress,
  after: Progress,
  trip: Trip,
  index: Int,
  event: Event,
) {
  require heeds(story, before, trip, index, event.at), leads(event, before, after)
  claim heeds(story + [event], after, trip, index, event.at)
}

pub proof fn heeds_corrections(
  story: [Event],
  before: Progress,
  trip: Trip,
  index: Int,
  clock: Int,
  event: Event,
) {
  require heeds(story, before, trip, index, clock), clock < event.at, event.kind is :reopened
  require has_no_correction(trip, clock, event.at - 1)
  claim if is_corrected(trip, index, event.at) and not is_unstarted(before) {
    heeds(story + [event], Progress { round: :rework }, trip, index, event.at)
  } else {
    heeds(story, before, trip, index, event.at)
  }
}

// The step's work so far has kept to its office's hours, and so will any that's under way.
pub spec fn is_in_hours(story: [Event], progress: Progress, step: Step) -> Bool {
  opaque

  keeps_hours(story, step.approval, step.hours)
    and if progress.stage is :working(work) {
      is_open(step.hours, work.ends - 1)
        and story.last() is some(start)
        and open_minutes(step.hours, start.at, work.ends)
          == minutes_due(story[..story.size - 1], step.approval)
    }
}

// The work could start now without running into closed hours.
pub spec fn fits_hours(step: Step, round: Round, now: Int) -> Bool {
  is_open_throughout(
    step.hours,
    now,
    now + if step.approval.is_inspection { minutes_in(step, round) } else { 1 },
  )
}

pub spec fn minutes_in(step: Step, round: Round) -> Int {
  if round is :renewal {
    step.approval.renewal_minutes else step.approval.minutes
  } else {
    step.approval.minutes
  }
}

pub spec fn is_planned(step: Step, progress: Progress, now: Int) -> Bool {
  :working(work) = progress.stage else return true
  is_open(step.hours, work.ends - 1)
    and fits_hours(step, progress.round, now)
    and open_minutes(step.hours, now, work.ends) == minutes_in(step, progress.round)
}

pub proof fn in_hours_event(
  story: [Event],
  before: Progress,
  after: Progress,
  step: Step,
  event: Event,
  clock: Int,
) {
  require is_in_hours(story, before, step),
    tells(story, before, clock),
    is_planned(step, after, event.at)
  require leads(event, before, after) or (event.kind is :reopened and after.stage is :blocked)
  claim is_in_hours(story + [event], after, step)
}

pub spec fn has_run_out(step: Step, progress: Progress, now: Int) -> Bool {
  progress.stage is :granted(at) and step.valid_for is some(minutes) and now - at >= minutes
}
