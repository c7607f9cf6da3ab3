// Short ways to write a scenario.

import /src/calendar { Shift, week }
import /src/scenario { Approval, Cargo, Filing, Office, Scenario, Truck }

// A post with ten spaces, and three offices that never close and have one officer each. Its only
// cargo is tea, which requires all the approvals.
pub fn post_with(approvals: [Approval], trucks: [Truck]) -> Scenario {
  hours: List<Shift> = [Shift { opens: 0, closes: week }]
  Scenario {
    yard_spaces: 10,
    offices: ["customs", "health", "standards"].map(name => Office { name, officers: 1, hours }),
    approvals,
    cargoes: [Cargo { name: "tea", approvals: approvals.map(approval => approval.name) }],
    trucks,
    until: 2 * week,
  }
}

// A post with two spaces and four cargoes. Fuel and tea need a short review, maize needs a long
// test from an office that has two officers, and an empty truck needs nothing. Each truck is given
// as a name and an arrival, and its initial says what it carries.
pub fn mixed_post(arrivals: [(Str, Int)]) -> Scenario {
  entry = Approval { ..review("entry", "customs", 30), documents: ["invoice"] }
  assay = Approval { ..review("test", "standards", 300), documents: ["sample form"] }
  var scenario = Scenario {
    ..post_with([entry, assay], arrivals.map(((name, arrives)) => mixed_truck(name, arrives))),
    yard_spaces: 2,
    cargoes: [
      Cargo { name: "fuel", approvals: ["entry"] },
      Cargo { name: "tea", approvals: ["entry"] },
      Cargo { name: "maize", approvals: ["test"] },
      Cargo { name: "empty", approvals: [] },
    ],
  }

  scenario.offices[2].officers = 2
  scenario
}

fn mixed_truck(name: Str, arrives: Int) -> Truck {
  cargo = match name[0] {
    'F' => "fuel"
    'T' => "tea"
    'M' => "maize"
    'E' => "empty"
    else => panic("a truck's initial gives its cargo")
  }

  Truck { name, cargo, arrives }
}

pub fn review(name: Str, office: Str, minutes: Int) -> Approval {
  Approval { name, office, minutes }
}

pub fn inspection(name: Str, office: Str, minutes: Int) -> Approval {
  Approval { name, office, minutes, is_inspection: true }
}

pub fn truck(name: Str, arrives: Int) -> Truck { Truck { name, cargo: "tea", arrives } }

pub fn filing(document: Str, at: Int) -> Filing { Filing { document, at } }
