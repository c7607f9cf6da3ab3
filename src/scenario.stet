// What a planner supplies. Every time is in whole minutes from the start of the first week, and
// things refer to each other by name.

import ./calendar { Shift }

pub data Scenario {
  yard_spaces: Int,
  offices: List<Office>,
  approvals: List<Approval>,
  cargoes: List<Cargo>,
  trucks: List<Truck>,
  // The last minute to simulate. A run needs one, since permits can take turns to expire forever.
  until: Int,
  lanes: List<Lane> = [],
  gate_hours: List<Shift> = [],  // When trucks can leave. With no shifts, they always can.
}

// One agency of one country. Each officer works on one approval at a time.
pub data Office { name: Text, officers: Int, hours: List<Shift> }

pub data Approval {
  name: Text,
  office: Text,
  minutes: Int,                  // How long an officer takes over it.
  is_inspection: Bool = false,   // An inspection needs the truck in the yard, and a review doesn't.
  documents: List<Text> = [],    // These have to be handed in before work starts.
  relies_on: List<Text> = [],    // These approvals have to be valid when work starts.
  valid_for: Int? = none,        // It never expires if this is none.
  renewal_minutes: Int? = none,  // A renewal takes `minutes` if this is none.
}

pub data Cargo { name: Text, approvals: List<Text> }

// A truck belongs to the lane that lists its cargo, if any does.
pub data Lane {
  name: Text,
  cargoes: List<Text>,
  spaces: Int,                // These come out of the yard's total, and only its trucks use them.
  is_priority: Bool = false,  // All work on its trucks goes ahead of ordinary work.
}

pub data Truck {
  name: Text,
  cargo: Text,
  arrives: Int,
  // Documents that travel separately, ahead of the truck or behind it. The driver hands in the rest
  // on entering the yard.
  lodged: List<Filing> = [],
  corrections: List<Filing> = [],
}

pub data Filing { document: Text, at: Int }

// Why a scenario was refused.
pub data Problem { kind: ProblemKind, message: Text }

pub type ProblemKind =
  | out_of_range
  | duplicate_name
  | unknown_name
  | never_grantable  // The rules or the hours leave no way to grant some approval.

pub Problem is Shown {
  fn text(self) -> Text { @message }
}
