// Ties each office's count of busy officers to the work itself. It's all for proofs, and none of it
// runs.

import /src/desk { Desk }
import /src/dossier { Dossier, Progress }
import /src/procedure { Step }
import /src/queue { Ticket }
import /src/report { Event }
import /src/rules { is_in_hand, story_of }
import /src/visit { Reopened, Visit }

// How many of the first `count` steps the office is working on now.
pub spec fn working_among(steps: [Step], progress: [Progress], office: Int, count: Int) -> Int {
  decreases count

  if count <= 0 or count > steps.size or count > progress.size { return 0 }
  working_among(steps, progress, office, count - 1)
    + Int(steps[count - 1].office == office and progress[count - 1].stage is :working(_))
}

pub spec fn working(dossier: Dossier, office: Int) -> Int {
  opaque

  working_among(dossier.trip.procedure.steps, dossier.progress, office, dossier.progress.size)
}

// How many steps the events say that the office had in hand in that minute.
pub spec fn logged_among(steps: [Step], events: [Event], office: Int, minute: Int) -> Int {
  steps.count(step => step.office == office and is_in_hand(story_of(events, step.name), minute))
}

pub spec fn logged(visit: Visit, office: Int, minute: Int) -> Int {
  opaque

  logged_among(visit.dossier.trip.procedure.steps, visit.events, office, minute)
}

// Nothing that was logged before `now` has changed.
pub spec fn has_same_past(visit: Visit, before: Visit, now: Int) -> Bool {
  every office: Size, minute: Int {
    if minute < now {
      logged(visit, office, minute) == logged(before, office, minute)
    }
  }
}

// The office of that step has `change` more work, and the others have as much as before.
pub spec fn has_work_changed(dossier: Dossier, before: Dossier, index: Int, change: Int) -> Bool {
  every office: Size {
    working(dossier, office)
      == working(before, office)
        + if before.trip.procedure.steps.get(index)?.office == office { change } else { 0 }
  }
}

// How many of the office's officers were working on these steps.
pub spec fn freed(reopened: [Reopened], office: Int) -> Int {
  reopened.count(each => each.office == office and each.stage is :working(_))
}

// How many of the office's officers these tickets need.
pub spec fn needed(team: [Ticket], steps: [Step], office: Int) -> Int {
  team.count(ticket => steps.get(ticket.step)?.office == office)
}

pub spec fn all_working(visits: [Visit], office: Int) -> Int {
  visits.sum(visit => working(visit.dossier, office))
}

pub spec fn all_logged(visits: [Visit], office: Int, minute: Int) -> Int {
  visits.sum(visit => logged(visit, office, minute))
}

// Each piece of work has a busy officer, and no office was over its staff in an earlier minute.
pub spec fn is_staffed(visits: [Visit], desks: [Desk], now: Int) -> Bool {
  every office, desk in desks {
    all_working(visits, office) <= desk.busy
      and every minute in 0..now { all_logged(visits, office, minute) <= desk.office.officers }
  }
}

pub proof fn work_changes(dossier: Dossier, before: Dossier, index: Int) {
  require identical(dossier.trip, before.trip), 0 <= index < before.progress.size
  require every other in 0..before.progress.size {
    other == index or dossier.progress[other] == before.progress[other]
  }

  spec change = Int(dossier.progress[index].stage is :working(_))
    - Int(before.progress[index].stage is :working(_))
  claim has_work_changed(dossier, before, index, change)
}

// Each step's story is as it was, or has gained an event in this minute.
pub proof fn past_is_kept(visit: Visit, before: Visit, now: Int) {
  spec steps = before.dossier.trip.procedure.steps

  require identical(visit.dossier.trip, before.dossier.trip)
  require every step in steps {
    story = story_of(visit.events, step.name)
    story == story_of(before.events, step.name)
      or (story.last() is some(last)
        and last.at == now
        and story[..story.size - 1] == story_of(before.events, step.name))
  }

  claim has_same_past(visit, before, now)
}

proof fn logged_is_working(visit: Visit, office: Int, minute: Int, count: Int) {
  spec steps = visit.dossier.trip.procedure.steps

  require visit.clock <= minute, 0 <= count <= steps.size

  claim logged_among(steps[..count], visit.events, office, minute)
    == working_among(steps, visit.dossier.progress, office, count)

  decreases count

  if count == 0 { return }
  logged_is_working(visit, office, minute, count - 1)
}

// Time passes, and the work that's in hand stays so.
pub proof fn staffing_lasts(visits: [Visit], desks: [Desk], now: Int, later: Int) {
  require is_staffed(visits, desks, now), every visit in visits { visit.clock <= now }
  claim is_staffed(visits, desks, later)

  prove every office in 0..desks.size {
    every minute in now..later {
      all_logged(visits, office, minute) == all_working(visits, office)
    }
  } by {
    prove every visit in visits {
      logged(visit, office, minute) == working(visit.dossier, office)
    } by {
      logged_is_working(visit, office, minute, visit.dossier.progress.size)
    }
  }
}
