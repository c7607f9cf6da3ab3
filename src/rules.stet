// The rules that `run` is proved to keep, in terms of only the scenario and the report.

import ./report { Crossing, Event, EventKind, Permit }
import ./scenario { Approval, Scenario, Truck }

// The truck's cargo lists the approval.
pub spec fn is_required(scenario: Scenario, truck: Truck, approval: Approval) -> Bool {
  any cargo in scenario.cargoes {
    cargo.name == truck.cargo and cargo.approvals.has(approval.name)
  }
}

// The truck's cargo is in the scenario, and so is each approval that it lists.
pub spec fn has_known_cargo(scenario: Scenario, truck: Truck) -> Bool {
  any cargo in scenario.cargoes {
    cargo.name == truck.cargo and every name in cargo.approvals {
      any approval in scenario.approvals { approval.name == name }
    }
  }
}

// If the truck left, it held a valid permit for the approval in that minute.
pub spec fn left_with(crossing: Crossing, approval: Approval) -> Bool {
  moment = crossing.departed else return true
  any permit in crossing.permits { is_permit_for(permit, approval, moment) }
}

// The permit lasts just as long as the approval allows, and covers `moment`.
pub spec fn is_permit_for(permit: Permit, approval: Approval, moment: Int) -> Bool {
  if permit.approval != approval.name or moment < permit.granted { return false }
  expiry = permit.expires else return approval.valid_for is none
  moment < expiry and approval.valid_for is some(minutes) and expiry - permit.granted == minutes
}

// All that the report says happened to one approval, in order.
pub spec fn story_of(events: [Event], approval: Str) -> [Event] {
  events.filter(event => event.approval == approval)
}

// The last thing to have happened by the end of that minute.
pub spec fn latest(story: [Event], minute: Int) -> EventKind? {
  last = story.last() else return none
  if last.at <= minute { last.kind } else { latest(story[..story.size - 1], minute) }
}

// When that minute began, there was work to undo: the approval was under way, granted or expired.
pub spec fn had_begun(story: [Event], minute: Int) -> Bool {
  latest(story, minute - 1) is some(kind) and kind is not :reopened
}

pub spec fn was_reopened(story: [Event], minute: Int) -> Bool {
  any event in story { event.kind is :reopened and event.at == minute }
}

pub spec fn was_started_since(story: [Event], minute: Int) -> Bool {
  any event in story {
    event.kind is :started | :started_jointly and event.at >= minute
  }
}
