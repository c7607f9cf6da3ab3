// What a planner gets back. A period includes the minute `from`, and not the minute `to`.

import ./scenario { Filing }

pub data Report {
  crossings: List<Crossing>,  // In the order of the scenario's trucks.
  blockages: List<Blockage>,
  lanes: List<LaneUse> = [],  // In the order of the scenario's lanes.
}

pub data Crossing {
  truck: Text,
  lane: Text?,
  space_lane: Text?,  // The lane whose space it took. It's none for a shared space, or no space.
  arrived: Int,
  entered: Int?,          // This is none if the run ended with the truck on the road.
  departed: Int?,         // This is none if the run ended with the truck at the post.
  stay: Int,              // From its arrival to its departure, or else to the end of the run.
  chain: List<Link>,      // What determined its departure, in order. These add up to `stay`.
  permits: List<Permit>,  // The approvals that were valid when its stay ended.
  expiries: List<Expiry>,
  events: List<Event>,               // All that happened to its approvals, even before it arrived.
  missed_corrections: List<Filing>,  // These came after it had left, and changed nothing.
}

// A stretch of a truck's stay, and the wait or the work that it was spent on.
pub data Link {
  kind: LinkKind,
  from: Int,
  to: Int,
  subject: Text,      // The approval, unless the kind says otherwise.
  office: Text = "",  // The approval's office, if the subject is an approval.
  round: Round = :first,
} where from < to

// If several of an office's reasons for a wait apply, the first of them here is given.
pub type LinkKind =
  // Every space that it may use was taken. The subject is the truck whose space it got, or is empty
  // if it never got one.
  | yard_full
  | document_late  // The subject is a document that hadn't been lodged yet.
  | office_closed  // The approval was in the queue, or its review was paused.
  | closing_soon   // The inspection couldn't have ended by closing time.
  | officers_busy
  | other_inspection  // An officer was free, but the truck was undergoing another inspection.
  | review
  | inspection
  | joint_inspection
  | abandoned_work  // A correction cut this work short.
  | gate_closed     // Nothing else kept the truck. There's no subject.

// An approval that's valid from `granted` up to `expires`, or for good if that's none.
pub data Permit { approval: Text, granted: Int, expires: Int? }

// `still_deciding` has the approvals that were in an office's queue or with an officer, during the
// last minute that the expired one was valid.
pub data Expiry { approval: Text, at: Int, still_deciding: List<Text> }

pub data Event { at: Int, approval: Text, kind: EventKind }

pub type EventKind =
  | started
  | started_jointly  // An inspection began together with at least one other.
  | granted
  | expired
  | reopened  // A document that it depends on was corrected.

// Why an approval is being sought.
pub type Round =
  | first
  | renewal  // It expired.
  | rework   // A correction reopened it.

// A period when trucks were waiting on the road, even if other lanes' spaces stood empty.
pub data Blockage { from: Int, to: Int, longest_queue: Int }

// `idle` adds up the minutes that each of the lane's spaces stood empty during a blockage.
pub data LaneUse { lane: Text, idle: Int }
