// How far one truck and its approvals have got, and the rules on what may happen to them next.

import ./plan { Trip }
import ./procedure { Procedure, Step }
import ./report { Permit, Round }

pub data Progress { stage: Stage = :blocked, round: Round = :first }

pub type Stage =
  | blocked      // It isn't with its office, because it lacks something.
  | queued(Int)  // It has waited for an officer since this minute.
  | working(Work)
  | granted(Int)

pub data Work { ends: Int, is_joint: Bool = false }

pub type Dossier {
  pub readonly trip: Trip,
  pub readonly progress: List<Progress>,  // For each step of the trip's procedure.
  pub readonly entered: Int? = none,
  pub readonly departed: Int? = none,
} where progress.size == trip.procedure.steps.size
  // A truck leaves only when every approval required for its cargo is valid at that moment.
  claim if @departed is some(moment) {
    every index, step in @trip.procedure.steps { is_valid(step, @progress[index].stage, moment) }
  }

spec fn is_valid(step: Step, stage: Stage, moment: Int) -> Bool {
  :granted(at) = stage else return false
  at <= moment and if step.valid_for is some(minutes) { moment - at < minutes } else { true }
}

// The permit lasts just as long as the step allows, and covers `moment`.
pub spec fn is_permit_for(permit: Permit, step: Step, moment: Int) -> Bool {
  if permit.approval != step.name or moment < permit.granted { return false }
  expiry = permit.expires else return step.valid_for is none
  moment < expiry and step.valid_for is some(minutes) and expiry - permit.granted == minutes
}

pub fn Dossier.new(take trip: Trip) -> Dossier {
  Dossier { progress: List.filled(trip.procedure.steps.size, Progress {}), trip }
}

pub fn Dossier.steps(self) -> [Step] { @trip.procedure.steps }

// The step's permit, if it has one that's valid now.
pub fn Dossier.permit(self, index: Size, now: Int) -> Permit? {
  claim (result is not none) == is_valid(@steps()[index], @progress[index].stage, now)
  claim if result is some(permit) { is_permit_for(permit, @steps()[index], now) }

  step = @steps()[index]
  :granted(granted) = @progress[index].stage else return none
  expires = step.valid_for.map(minutes => granted + minutes)
  if now < granted or (expires is some(expiry) and expiry <= now) { return none }
  Permit { approval: step.name, granted, expires }
}

// Whether a step has all that it needs for an officer to start on it.
pub fn Dossier.is_ready(self, index: Size, now: Int) -> Bool {
  if not @trip.is_known(now) { return false }

  // Otherwise a permit that was sought long ahead would be renewed over and over, for no truck.
  if @progress[index].round is :renewal and now < @trip.arrives { return false }

  step = @steps()[index]
  (@entered is not none or not step.is_inspection)
    and step.documents.all(document => @has_document(document, now))
    and step.relies_on.all(earlier => @permit(earlier, now) is not none)
}

fn Dossier.has_document(self, document: Str, now: Int) -> Bool {
  if @trip.lodged_at(document) is some(at) { at <= now } else { @entered is not none }
}

// How long an officer would take over a step, in its present round.
pub fn Dossier.minutes_for(self, index: Size) -> Int {
  @steps()[index].minutes_in(@progress[index].round)
}

// How long its office has to stay open for a step to start. A review can pause at any time.
pub fn Dossier.unbroken_minutes(self, index: Size) -> Int {
  if @steps()[index].is_inspection { @minutes_for(index) } else { 1 }
}

pub fn Dossier.is_under_inspection(self) -> Bool {
  any index, step in @steps() { step.is_inspection and @progress[index].stage is :working(_) }
}

pub fn Dossier.enter_yard(edit self, now: Int) { @entered = now }

// Puts a step in its office's queue, takes it out, or starts work on it. Only `grant_if_done` can
// grant it.
pub fn Dossier.move_to(edit self, index: Size, stage: Stage) {
  require @departed is none and stage is not :granted(_)

  @progress[index].stage = stage
}

// Grants a step if its work has ended, and returns whether it did.
pub fn Dossier.grant_if_done(edit self, index: Size, now: Int) -> Bool {
  require @departed is none

  is_done = @progress[index].stage is :working(work) and work.ends <= now
  if is_done { @progress[index].stage = :granted(now) }
  is_done
}

// Sends a step back for renewal if its permit has run out, and returns whether it did.
pub fn Dossier.expire_if_due(edit self, index: Size, now: Int) -> Bool {
  require @departed is none

  is_due = @progress[index].stage is :granted(_) and @permit(index, now) is none
  if is_due { @progress[index] = Progress { round: :renewal } }
  is_due
}

// Reopens the steps that depend on a document. Returns a flag for each step that it reopened.
pub fn Dossier.correct(edit self, document: Str) -> List<Bool> {
  require @departed is none

  // Correcting a document reopens exactly the approvals that depend on it.
  claim result.size == @progress.size
  claim every index, before in old @progress {
    result[index] == (depends_on(@steps(), index, document) and not is_unstarted(before))
      and @progress[index] == if result[index] { Progress { round: :rework } } else { before }
  }

  // Nothing that was based on the wrong document survives, even as a claim to a short renewal.
  claim every index, after in @progress {
    if depends_on(@steps(), index, document) { is_unstarted(after) }
  }

  is_dependent = dependents(@trip.procedure, document)
  is_reopened = List.filled_by(@progress.size, index => {
    is_dependent[index] and @progress[index].has_earlier_work()
  })

  @progress = List.filled_by(@progress.size, index => {
    if is_reopened[index] { Progress { round: :rework } } else { @progress[index] }
  })

  is_reopened
}

// A step that's already waiting to be done from scratch has nothing to reopen.
fn Progress.has_earlier_work(self) -> Bool {
  @round is :renewal or @stage is :working(_) | :granted(_)
}

// The step is waiting to be done from scratch.
pub spec fn is_unstarted(progress: Progress) -> Bool {
  progress.stage is :blocked | :queued(_) and progress.round is :first | :rework
}

// A step depends on a document if it reads it, or relies on a step that depends on it.
pub spec fn depends_on(steps: [Step], index: Int, document: Str) -> Bool {
  decreases index

  step = steps.get(index) else return false
  step.documents.has(document)
    or any earlier in step.relies_on { earlier < index and depends_on(steps, earlier, document) }
}

fn dependents(procedure: Procedure, document: Str) -> List<Bool> {
  claim result.size == procedure.steps.size
  claim every index, flag in result { flag == depends_on(procedure.steps, index, document) }

  var flags = List<Bool>()
  for step in procedure.steps {
    flags.push(step.documents.has(document) or step.relies_on.any(earlier => flags[earlier]))
  }

  flags
}

// Whether the truck is in the yard, with all its approvals valid.
pub fn Dossier.is_cleared(self, now: Int) -> Bool {
  claim result
    == (@entered is not none
      and every index, step in @steps() { is_valid(step, @progress[index].stage, now) })

  if @entered is none { return false }
  for index in 0..@progress.size {
    if @permit(index, now) is none { return false }
  }

  true
}

// Closes the dossier with the truck's departure if it's cleared, and returns whether it did. A
// dossier knows nothing of the gate, so the caller has to see that it's open.
pub fn Dossier.close_if_cleared(edit self, now: Int) -> Bool {
  require @departed is none
  claim result
    == (@entered is not none
      and every index, step in @steps() { is_valid(step, @progress[index].stage, now) })
  claim @departed == if result { some(now) } else { none }

  if not @is_cleared(now) { return false }
  @departed = now
  true
}
