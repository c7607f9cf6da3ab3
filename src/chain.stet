// Finds the waits and work that determined a truck's departure.
//
// It walks back from the end of the stay, following one thing at a time. It begins with whatever
// was settled last. On reaching a time when that approval couldn't start, it turns to what that was
// waiting for. On reaching a time when the approval was still valid, before an expiry or a
// correction, it turns to whatever was keeping the truck there instead. It turns to the gate only
// if nothing else was.

import ./desk { Desk }
import ./dossier { Work }
import ./post { Post }
import ./procedure { Step }
import ./report { Link, LinkKind, Round }
import ./rules { agrees_with, covers, shows_gate }
import ./visit { Visit }

// Something that a truck can be waiting for.
type Need = yard | document(Text) | approval(Size) | gate

// A need that wasn't met at some minute. `met` is when it next was, if that's within the stay.
data Unmet { need: Need, met: Int? }

// A link about an approval agrees with the hours of the desk that it names.
pub spec fn follows_hours(link: Link, desks: [Desk]) -> Bool {
  link.kind is :yard_full | :document_late | :gate_closed or any desk in desks {
    desk.office.name == link.office and agrees_with(link, desk.office.calendar.hours)
  }
}

pub fn chain_of(post: Post, visit: Visit, end: Int) -> List<Link> {
  require visit.dossier.trip.arrives <= end
  claim covers(result, visit.dossier.trip.arrives, end)
  claim result.sum(link => link.to - link.from) == end - visit.dossier.trip.arrives
  claim every link in result { follows_hours(link, post.desks) }
  claim every link in result { shows_gate(link, visit.dossier.entered, post.gate.hours) }

  arrival = visit.dossier.trip.arrives
  var links = List<Link>(), cursor = end, followed: Need? = none
  while cursor > arrival {
    // The links so far account for the stay from the cursor on.
    invariant cursor >= arrival and covers(links.reversed(), cursor, end)

    // So they add up to that part of it.
    invariant links.sum(link => link.to - link.from) == end - cursor

    need = cause_at(visit, cursor - 1, followed else holdup(visit, cursor - 1), end)
    link = link_ending_at(post, visit, need, cursor)
    cursor = max(link.from, arrival)  // What happened before the truck came is no part of its stay.
    links.push(Link { ..link, from: cursor })
    followed = if need is :gate { none } else { need }  // Before that, something else kept it.
  }

  links.reversed()
}

// Follows `start` to the thing that was itself being waited for or worked on in that minute.
fn cause_at(visit: Visit, minute: Int, start: Need, end: Int) -> Need {
  var need = start
  while need is :approval(step) {
    need = match visit.histories[step].progress.span_at(minute).value.stage {
      :queued(_) | :working(_) => break
      :blocked => obstacle(visit, step, minute, end)
      :granted(_) => holdup(visit, minute)
    }
  }

  need
}

// What kept the truck from leaving in that minute.
fn holdup(visit: Visit, minute: Int) -> Need {
  var unmet: List<Unmet?> = [unmet_yard(visit, minute)]
  for step in 0..visit.histories.size { unmet.push(unmet_approval(visit, step, minute)) }
  if unmet.all(each => each is none) { :gate } else { last_to_be_met(unmet) }
}

// What kept an approval from starting in that minute.
fn obstacle(visit: Visit, index: Size, minute: Int, end: Int) -> Need {
  step = visit.dossier.steps()[index]
  var unmet = List<Unmet?>()
  reads_carried = step.documents.any(document => visit.dossier.trip.lodged_at(document) is none)
  if step.is_inspection or reads_carried { unmet.push(unmet_yard(visit, minute)) }
  for document in step.documents { unmet.push(unmet_lodging(visit, document, minute, end)) }
  for earlier in step.relies_on { unmet.push(unmet_approval(visit, earlier, minute)) }
  last_to_be_met(unmet)
}

// A tie goes to the first.
fn last_to_be_met(needs: [Unmet?]) -> Need {
  last = needs.filter_map(unmet => unmet).max_by(unmet => unmet.met else Int.max_value())?.need
  last else panic("nothing waits without a reason")
}

fn unmet_yard(visit: Visit, minute: Int) -> Unmet? {
  met = visit.dossier.entered
  if met is some(at) and at <= minute { none } else { Unmet { need: :yard, met } }
}

fn unmet_lodging(visit: Visit, document: Str, minute: Int, end: Int) -> Unmet? {
  at = try visit.dossier.trip.lodged_at(document)
  if at <= minute { return none }
  Unmet { need: :document(document), met: if at <= end { at } else { none } }
}

fn unmet_approval(visit: Visit, step: Size, minute: Int) -> Unmet? {
  span = visit.histories[step].validity.span_at(minute)
  if span.value { none } else { Unmet { need: :approval(step), met: span.to } }
}

// What was happening to a need just before `to`, as far back as that stayed the same.
fn link_ending_at(post: Post, visit: Visit, need: Need, to: Int) -> Link {
  claim result.to == to and follows_hours(result, post.desks)
  claim shows_gate(result, visit.dossier.entered, post.gate.hours)

  from = visit.dossier.trip.arrives
  match need {
    :yard => {
      subject = visit.last_parked.map(truck => post.visits[truck].dossier.trip.truck) else ""
      Link { kind: :yard_full, from, to, subject }
    }
    :document(subject) => Link { kind: :document_late, from, to, subject }
    :approval(step) => approval_link(post, visit, step, to)
    :gate => gate_link(post, visit, to)
  }
}

// It goes back for as long as the gate had been shut, and the truck had been ready to leave.
fn gate_link(post: Post, visit: Visit, to: Int) -> Link {
  entered = visit.dossier.entered else panic("a truck that waits for the gate is in the yard")
  var from = max(post.gate.last_closing(to - 1), entered)
  for history in visit.histories { from = max(from, history.validity.span_at(to - 1).from) }
  Link { kind: :gate_closed, from, to, subject: "" }
}

fn approval_link(post: Post, visit: Visit, index: Size, to: Int) -> Link {
  claim result.to == to and follows_hours(result, post.desks) and result.kind is not :gate_closed

  step = visit.dossier.steps()[index]
  desk = post.desks[step.office]
  history = visit.histories[index]
  span = history.progress.span_at(to - 1)
  round = span.value.round
  calendar = desk.office.calendar
  since = max(span.from, calendar.last_change(to - 1) else span.from)
  (kind, from) = match span.value.stage {
    _ if not calendar.is_open(to - 1) => (LinkKind.office_closed, since)
    :queued(_) => queue_wait(desk, step, round, since, to - 1)
    :working(work) => {
      is_abandoned = span.to is some(ended) and not history.validity.span_at(ended).value
      (work_kind(step, work, is_abandoned), since)
    }
    :blocked | :granted(_) => panic("a cause is queued or being worked on")
  }

  Link { kind, from, to, subject: step.name, office: desk.office.name, round }
}

fn work_kind(step: Step, work: Work, is_abandoned: Bool) -> LinkKind {
  if is_abandoned { return :abandoned_work }
  if work.is_joint { :joint_inspection } else if step.is_inspection { :inspection } else { :review }
}

// Why a step didn't start in `minute`, and from when that had been so. It has been in the queue of
// an open office from `since`.
fn queue_wait(desk: Desk, step: Step, round: Round, since: Int, minute: Int) -> (LinkKind, Int) {
  if step.is_inspection and desk.office.calendar.next_change(minute) is some(closing) {
    last_start = closing - step.minutes_in(round)
    if minute > last_start { return (:closing_soon, max(since, last_start + 1)) }
  }

  // With an officer free and time enough, only the truck itself can have been unavailable.
  all_busy = desk.all_busy.span_at(minute)
  (if all_busy.value { :officers_busy } else { :other_inspection }, max(since, all_busy.from))
}
