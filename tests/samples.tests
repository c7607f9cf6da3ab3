// Short ways to write a scenario.

import /src/calendar { Shift, week }
import /src/scenario { Approval, Cargo, Filing, Office, Scenario, Truck }

// A post with ten spaces, and three offices that never close and have one officer each. Its only
// cargo is tea, which requires all the approvals.
pub fn post_with(approvals: [Approval], trucks: [Truck]) -> Scenario {
  hours: List<Shift> = [Shift { opens: 0, closes: week }]
  Scenario {
    yard_spaces: 10,
    offices: ["customs", "health", "standards"].map(name => Office { name, officers: 1, hours }),
    approvals,
    cargoes: [Cargo { name: "tea", approvals: approvals.map(approval => approval.name) }],
    trucks,
    until: 2 * week,
  }
}

pub fn review(name: Str, office: Str, minutes: Int) -> Approval {
  Approval { name, office, minutes }
}

pub fn inspection(name: Str, office: Str, minutes: Int) -> Approval {
  Approval { name, office, minutes, is_inspection: true }
}

pub fn truck(name: Str, arrives: Int) -> Truck { Truck { name, cargo: "tea", arrives } }

pub fn filing(document: Str, at: Int) -> Filing { Filing { document, at } }
