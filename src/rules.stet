// The rules that `run` is proved to keep, in terms of only the scenario and the report.

import ./calendar { Shift }
import ./hours { is_gate_open, is_open, is_open_throughout, open_minutes }
import ./report { Crossing, Event, EventKind, Link, Permit }
import ./scenario { Approval, Office, Scenario, Truck }

// The truck's cargo lists the approval.
pub spec fn is_required(scenario: Scenario, truck: Truck, approval: Approval) -> Bool {
  any cargo in scenario.cargoes {
    cargo.name == truck.cargo and cargo.approvals.has(approval.name)
  }
}

// The truck's cargo is in the scenario, and so is each approval that it lists.
pub spec fn has_known_cargo(scenario: Scenario, truck: Truck) -> Bool {
  any cargo in scenario.cargoes {
    cargo.name == truck.cargo and every name in cargo.approvals {
      any approval in scenario.approvals { approval.name == name }
    }
  }
}

// If the truck left, it held a valid permit for the approval in that minute.
pub spec fn left_with(crossing: Crossing, approval: Approval) -> Bool {
  moment = crossing.departed else return true
  any permit in crossing.permits { is_permit_for(permit, approval, moment) }
}

// The permit lasts just as long as the approval allows, and covers `moment`.
pub spec fn is_permit_for(permit: Permit, approval: Approval, moment: Int) -> Bool {
  if permit.approval != approval.name or moment < permit.granted { return false }
  expiry = permit.expires else return approval.valid_for is none
  moment < expiry and approval.valid_for is some(minutes) and expiry - permit.granted == minutes
}

// All that the report says happened to one approval, in order.
pub spec fn story_of(events: [Event], approval: Str) -> [Event] {
  events.filter(event => event.approval == approval)
}

// The last thing to have happened by the end of that minute.
pub spec fn latest(story: [Event], minute: Int) -> EventKind? {
  last = story.last() else return none
  if last.at <= minute { last.kind } else { latest(story[..story.size - 1], minute) }
}

// When that minute began, there was work to undo: the approval was under way, granted or expired.
pub spec fn had_begun(story: [Event], minute: Int) -> Bool {
  latest(story, minute - 1) is some(kind) and kind is not :reopened
}

pub spec fn was_reopened(story: [Event], minute: Int) -> Bool {
  any event in story { event.kind is :reopened and event.at == minute }
}

pub spec fn was_started_since(story: [Event], minute: Int) -> Bool {
  any event in story {
    event.kind is :started | :started_jointly and event.at >= minute
  }
}

// The approval reads the document, or relies on one that does, directly or through others.
pub spec fn depends_on(approvals: [Approval], name: Str, document: Str) -> Bool {
  any hops: Size { depends_within(approvals, name, document, hops) }
}

pub spec fn depends_within(approvals: [Approval], name: Str, document: Str, hops: Int) -> Bool {
  decreases hops

  any approval in approvals {
    approval.name == name
      and (approval.documents.has(document)
        or (hops > 0 and any other in approval.relies_on {
          depends_within(approvals, other, document, hops - 1)
        }))
  }
}

// A document that the approval depends on is corrected in that minute, and the stay hasn't ended.
pub spec fn is_corrected(
  scenario: Scenario,
  truck: Truck,
  crossing: Crossing,
  name: Str,
  minute: Int,
) -> Bool {
  minute <= (crossing.departed else scenario.until) and any correction in truck.corrections {
    correction.at == minute and depends_on(scenario.approvals, name, correction.document)
  }
}

pub spec fn keeps_corrections(scenario: Scenario, truck: Truck, crossing: Crossing) -> Bool {
  opaque

  has_only_required_events(scenario, truck, crossing) and every approval in scenario.approvals {
    if is_required(scenario, truck, approval) {
      is_reopened_exactly(scenario, truck, crossing, approval.name)
        and has_no_stale_permit(scenario, truck, crossing, approval.name)
    }
  }
}

// The approval is reopened in just the minutes when a correction finds work on it to undo.
pub spec fn is_reopened_exactly(
  scenario: Scenario,
  truck: Truck,
  crossing: Crossing,
  name: Str,
) -> Bool {
  story = story_of(crossing.events, name)
  every minute: Int {
    was_reopened(story, minute)
      == (is_corrected(scenario, truck, crossing, name, minute) and had_begun(story, minute))
  }
}

// Any permit for the approval was worked on afresh, and granted, after each correction.
pub spec fn has_no_stale_permit(
  scenario: Scenario,
  truck: Truck,
  crossing: Crossing,
  name: Str,
) -> Bool {
  every permit in crossing.permits {
    every minute: Int {
      if permit.approval == name and is_corrected(scenario, truck, crossing, name, minute) {
        permit.granted > minute and was_started_since(story_of(crossing.events, name), minute)
      }
    }
  }
}

// Nothing happens to an approval that the truck doesn't need.
pub spec fn has_only_required_events(scenario: Scenario, truck: Truck, crossing: Crossing) -> Bool {
  every event in crossing.events {
    any approval in scenario.approvals {
      approval.name == event.approval and is_required(scenario, truck, approval)
    }
  }
}

pub spec fn lists_missed_corrections(truck: Truck, crossing: Crossing) -> Bool {
  crossing.missed_corrections == truck.corrections.filter(
    correction => crossing.departed is some(moment) and correction.at > moment
  )
}

// It arrived, entered the yard and left in that order, as far as it got before the run ended.
pub spec fn passes_through_yard(crossing: Crossing, until: Int) -> Bool {
  entered = crossing.entered else return crossing.departed is none
  crossing.arrived <= entered <= (crossing.departed else until) <= until
}

// These two are about how things stood at the end of the minute.
pub spec fn is_on_road(crossing: Crossing, minute: Int) -> Bool {
  crossing.arrived <= minute and not has_passed(crossing.entered, minute)
}

pub spec fn is_in_yard(crossing: Crossing, minute: Int) -> Bool {
  has_passed(crossing.entered, minute) and not has_passed(crossing.departed, minute)
}

pub spec fn has_passed(time: Int?, minute: Int) -> Bool { time is some(at) and at <= minute }

// The crossing names the lane that lists the truck's cargo, or none if no lane does.
pub spec fn names_lane(scenario: Scenario, truck: Truck, crossing: Crossing) -> Bool {
  (every lane in scenario.lanes {
    lane.cargoes.has(truck.cargo) == (crossing.lane == lane.name)
  }) and (crossing.lane is none or any lane in scenario.lanes { crossing.lane == lane.name })
}

// In these, `owner` is the lane that some spaces are reserved for, or none for the shared ones.
pub spec fn may_use(crossing: Crossing, owner: Text?) -> Bool {
  owner is none or owner == crossing.lane
}

// The spaces never have more trucks than they hold, and are all taken whenever a truck that may use
// them is waiting on the road.
pub spec fn fills(crossings: [Crossing], owner: Text?, spaces: Int, minute: Int) -> Bool {
  parked =
    crossings.count(crossing => crossing.space_lane == owner and is_in_yard(crossing, minute))
  parked <= spaces and every crossing in crossings {
    if may_use(crossing, owner) and is_on_road(crossing, minute) { parked == spaces }
  }
}

// That holds of each lane's spaces and of the rest, and the whole yard is never over its limit.
pub spec fn fills_yard(scenario: Scenario, crossings: [Crossing]) -> Bool {
  opaque

  unreserved = scenario.yard_spaces - scenario.lanes.sum(lane => lane.spaces)
  every minute in 0..=scenario.until {
    crossings.count(crossing => is_in_yard(crossing, minute)) <= scenario.yard_spaces
      and fills(crossings, none, unreserved, minute)
      and every lane in scenario.lanes { fills(crossings, lane.name, lane.spaces, minute) }
  }
}

// No truck gets a space before one that may use it and arrived earlier, or that arrived with it and
// is listed earlier.
pub spec fn enters_in_turn(crossings: [Crossing]) -> Bool {
  opaque

  every i, ahead in crossings {
    every j, behind in crossings {
      is_ahead = ahead.arrived < behind.arrived or (ahead.arrived == behind.arrived and i < j)
      if is_ahead and may_use(ahead, behind.space_lane) and behind.entered is some(minute) {
        has_passed(ahead.entered, minute)
      }
    }
  }
}

// A truck only takes a space that it may use, and has none if it never entered.
pub spec fn parks_in_lane(crossing: Crossing) -> Bool {
  may_use(crossing, crossing.space_lane)
    and (crossing.entered is not none or crossing.space_lane is none)
}

// An officer has the approval at the end of that minute, even if it's paused overnight.
pub spec fn is_in_hand(story: [Event], minute: Int) -> Bool {
  latest(story, minute) is some(:started | :started_jointly)
}

// How many of one truck's approvals the office has in hand.
pub spec fn workload(scenario: Scenario, crossing: Crossing, office: Office, minute: Int) -> Int {
  scenario.approvals.count(
    approval => approval.office == office.name
      and is_in_hand(story_of(crossing.events, approval.name), minute)
  )
}

pub spec fn is_within_staff(scenario: Scenario, crossings: [Crossing], office: Office) -> Bool {
  every minute in 0..=scenario.until {
    crossings.sum(crossing => workload(scenario, crossing, office, minute)) <= office.officers
  }
}

// The work that an approval takes, after the story so far.
pub spec fn minutes_due(story: [Event], approval: Approval) -> Int {
  is_renewal = story.last()?.kind is some(:expired)
  if is_renewal and approval.renewal_minutes is some(minutes) { minutes } else { approval.minutes }
}

// Work starts while the office is open, and an inspection only if it stays open for long enough.
// It's granted just as the office has been open for all the time that it takes.
pub spec fn keeps_hours(story: [Event], approval: Approval, hours: [Shift]) -> Bool {
  every i, event in story {
    match event.kind {
      :started | :started_jointly => {
        minutes = if approval.is_inspection { minutes_due(story[..i], approval) } else { 1 }
        is_open_throughout(hours, event.at, event.at + minutes)
      }
      :granted => i > 0
        and story[i - 1].kind is :started | :started_jointly
        and open_minutes(hours, story[i - 1].at, event.at) == minutes_due(story[..i - 1], approval)
        and is_open(hours, event.at - 1)
      :expired | :reopened => true
    }
  }
}

pub spec fn works_in_hours(scenario: Scenario, crossing: Crossing) -> Bool {
  opaque

  every approval in scenario.approvals {
    every office in scenario.offices {
      if office.name == approval.office {
        keeps_hours(story_of(crossing.events, approval.name), approval, office.hours)
      }
    }
  }
}

// Unless it's about the yard, a document or the gate, the link names an office, and says that it
// was closed in just the minutes that it was.
pub spec fn shows_hours(link: Link, offices: [Office]) -> Bool {
  link.kind is :yard_full | :document_late | :gate_closed or any office in offices {
    office.name == link.office and agrees_with(link, office.hours)
  }
}

pub spec fn agrees_with(link: Link, hours: [Shift]) -> Bool {
  every minute in link.from..link.to { is_open(hours, minute) == (link.kind is not :office_closed) }
}

// If the truck left, the gate was open in that minute.
pub spec fn left_by_open_gate(departed: Int?, hours: [Shift]) -> Bool {
  if departed is some(moment) { is_gate_open(hours, moment) } else { true }
}

// A wait for the gate names nothing. All through it, the gate was shut and the truck had entered.
pub spec fn shows_gate(link: Link, entered: Int?, hours: [Shift]) -> Bool {
  if link.kind is not :gate_closed { return true }
  link.subject == ""
    and link.office == ""
    and has_passed(entered, link.from)
    and every minute in link.from..link.to { not is_gate_open(hours, minute) }
}

// Work is started, and then granted. It's only done again once it has been reopened, or has been
// granted for as long as it's valid.
pub spec fn is_orderly(story: [Event], valid_for: Int?) -> Bool {
  opaque

  every i, event in story {
    if i == 0 {
      event.kind is :started | :started_jointly
    } else {
      may_follow(story[i - 1], event, valid_for)
    }
  }
}

pub spec fn may_follow(before: Event, event: Event, valid_for: Int?) -> Bool {
  before.at <= event.at and match event.kind {
    :started | :started_jointly => before.kind is :expired | :reopened
    :granted => before.kind is :started | :started_jointly
    :expired =>
      before.kind is :granted and valid_for is some(minutes) and event.at - before.at >= minutes
    :reopened => before.kind is not :reopened
  }
}

// Each approval's story is orderly, and ends with the grant of any permit that's shown for it.
pub spec fn earns_permits(scenario: Scenario, crossing: Crossing) -> Bool {
  opaque

  every approval in scenario.approvals {
    story = story_of(crossing.events, approval.name)
    is_orderly(story, approval.valid_for) and every permit in crossing.permits {
      if permit.approval == approval.name {
        story.last() is some(last) and last.kind is :granted and last.at == permit.granted
      }
    }
  }
}

// The chain runs from the truck's arrival to the end of its stay, and adds up to that stay.
pub spec fn accounts_for_stay(crossing: Crossing, until: Int) -> Bool {
  end = crossing.departed else until
  covers(crossing.chain, crossing.arrived, end)
    and crossing.stay == end - crossing.arrived
    and crossing.chain.sum(link => link.to - link.from) == crossing.stay
}

// The links run from `from` to `to`, with no gap and no overlap.
pub spec fn covers(chain: [Link], from: Int, to: Int) -> Bool {
  if chain.size == 0 { return from == to }
  chain[0].from == from
    and chain[chain.size - 1].to == to
    and every index in 1..chain.size { chain[index - 1].to == chain[index].from }
}
