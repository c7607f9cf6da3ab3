// Small, crowded scenarios, with times so close together that they often tie.

import random { Rng }
import /src/calendar { Shift, week }
import /src/scenario { Approval, Cargo, Filing, Lane, Office, Scenario, Truck }

const documents: List<Text> = ["invoice", "manifest", "certificate"]

pub fn invented_scenario(seed: Int) -> Scenario {
  var rng = random.new(seed)
  offices = List.filled_by(1 + rng.below(3), index => invented_office(edit rng, "office {index}"))

  var approvals = List<Approval>()
  for _ in 0..1 + rng.below(5) {
    approvals.push(invented_approval(edit rng, offices, approvals))
  }

  // An approval only relies on earlier ones, so any first few make a complete cargo.
  var cargoes = List<Cargo>()
  for index, count in [approvals.size, rng.below(approvals.size + 1)] {
    var names = approvals[..count].map(approval => approval.name)
    names += some_of(edit rng, names)  // One that's listed twice counts once.
    rng.shuffle(edit names)
    cargoes.push(Cargo { name: "cargo {index}", approvals: names })
  }

  // No cargo requires this one. It lets a truck file a document that its own approvals don't read.
  approvals.push(Approval { name: "spare", office: "office 0", minutes: 1, documents })
  rng.shuffle(edit approvals)
  trucks = List.filled_by(rng.below(7), index => invented_truck(edit rng, "truck {index}"))
  yard_spaces = 1 + rng.below(3)
  Scenario { yard_spaces, offices, approvals, cargoes, trucks, until: 60 + rng.below(140) }
}

// The same scenario, with everything in it that many minutes later.
pub fn delayed(take scenario: Scenario, minutes: Int) -> Scenario {
  var later = scenario
  later.until += minutes
  for edit office in later.offices { delay(edit office.hours, minutes) }
  delay(edit later.gate_hours, minutes)
  for edit truck in later.trucks {
    truck.arrives += minutes
    for edit filing in truck.lodged { filing.at += minutes }
    for edit filing in truck.corrections { filing.at += minutes }
  }

  later
}

fn delay(edit hours: List<Shift>, minutes: Int) {
  for edit shift in hours {
    opens = (shift.opens + minutes) % week
    shift = Shift { opens, closes: opens + shift.closes - shift.opens }
  }
}

// A run of three weeks. Most offices open for only an hour or two a week, so a review may take more
// than a week's hours, and a permit may expire between openings.
pub fn lengthy_scenario(seed: Int) -> Scenario {
  var rng = random.new(seed), scenario = invented_scenario(seed)
  scenario.until += 3 * week
  for edit approval in scenario.approvals {
    if not approval.is_inspection { approval.minutes *= 1 + rng.below(20) }
    approval.valid_for = approval.valid_for.map(minutes => minutes * 400)
  }

  for edit truck in scenario.trucks {
    truck.arrives += rng.below(2) * week
    for edit filing in truck.corrections { filing.at += rng.below(3) * week }
  }

  scenario
}

// Up to twice the trucks and officers, in a fraction of the time. The run may end at once, or just
// as a truck arrives, and an approval may list a document or another approval twice.
pub fn hurried_scenario(seed: Int) -> Scenario {
  var rng = random.new(seed), scenario = invented_scenario(seed)
  for index in 0..rng.below(7) {
    scenario.trucks.push(invented_truck(edit rng, "extra {index}"))
  }

  pace = 1 + rng.below(6)
  scenario.until = rng.below(300) / pace
  scenario.yard_spaces = 1 + rng.below(8)
  for edit office in scenario.offices { office.officers = 1 + rng.below(4) }
  for edit approval in scenario.approvals {
    approval.documents += some_of(edit rng, approval.documents)
    approval.relies_on += some_of(edit rng, approval.relies_on)
    approval.minutes = approval.minutes.ceil_div(pace)
    approval.valid_for = approval.valid_for.map(minutes => minutes.ceil_div(pace))
  }

  for edit truck in scenario.trucks {
    truck.arrives = min(truck.arrives / pace, scenario.until)
    for edit filing in truck.lodged { filing.at /= pace }
    for edit filing in truck.corrections { filing.at /= pace }
  }

  scenario
}

// The scenario with two more cargoes, some lanes, and up to eight more trucks. The lanes reserve
// anything from none of the yard to all of it, so long as each truck may use some space.
pub fn with_lanes(take scenario: Scenario, seed: Int) -> Scenario {
  var rng = random.new(seed + 1), laned = scenario
  laned.cargoes.push(Cargo { ..laned.cargoes[rng.below(2)], name: "cargo 2" })
  laned.cargoes.push(Cargo { name: "cargo 3", approvals: [] })
  for index in 0..rng.below(9) {
    truck = invented_truck(edit rng, "later {index}")
    laned.trucks.push(Truck { ..truck, arrives: min(truck.arrives, laned.until) })
  }

  for edit truck in laned.trucks { truck.cargo = "cargo {rng.below(4)}" }
  laned.lanes = List.filled_by(1 + rng.below(3), index => {
    Lane { name: "lane {index}", cargoes: [], spaces: rng.below(3), is_priority: rng.below(2) == 0 }
  })

  var needs_shared = false
  for cargo in laned.cargoes {
    index = rng.below(laned.lanes.size + 1)
    if edit laned.lanes.get(index) is some(lane) {
      lane.cargoes.grow_by(1 + rng.below(2), cargo.name)
    }

    has_spaces = laned.lanes.get(index) is some(own) and own.spaces > 0
    if not has_spaces and laned.trucks.any(truck => truck.cargo == cargo.name) {
      needs_shared = true
    }
  }

  reserved = laned.lanes.sum(lane => lane.spaces)
  laned.yard_spaces = max(reserved + Int(needs_shared) + rng.below(2), 1)
  laned
}

// The scenario with a gate whose shifts are in no order, may overlap, and may last just a minute.
pub fn with_gate(take scenario: Scenario, seed: Int) -> Scenario {
  var rng = random.new(seed + 2)
  longest = 1 + rng.below(40)
  gate_hours = List.filled_by(1 + rng.below(10), _ => {
    opens = (rng.below(200) - 20).floor_mod(week)
    Shift { opens, closes: opens + 1 + rng.below(longest) }
  })

  Scenario { ..scenario, gate_hours }
}

fn invented_office(edit rng: Rng, name: Str) -> Office {
  var hours = List.filled_by(1 + rng.below(8), _ => {
    opens = (rng.below(200) - 20).floor_mod(week)
    Shift { opens, closes: opens + 12 + rng.below(30) }
  })

  if rng.below(3) == 0 { hours = [Shift { opens: 0, closes: week }] }
  Office { name, officers: 1 + rng.below(2), hours }
}

fn invented_approval(edit rng: Rng, offices: [Office], earlier: [Approval]) -> Approval {
  // A tie in a chain goes by the order of these lists.
  var reads = some_of(edit rng, documents)
  var relies_on = some_of(edit rng, earlier.map(approval => approval.name))
  rng.shuffle(edit reads)
  rng.shuffle(edit relies_on)
  Approval {
    name: "approval {earlier.size}",
    office: offices[rng.below(offices.size)].name,
    minutes: 1 + rng.below(12),
    is_inspection: rng.below(2) == 0,
    documents: reads,
    relies_on,
    valid_for: if rng.below(2) == 0 { none } else { 1 + rng.below(40) },
    renewal_minutes: if rng.below(2) == 0 { none } else { 1 + rng.below(12) },
  }
}

fn invented_truck(edit rng: Rng, name: Str) -> Truck {
  // Now and then a document is lodged after the run has ended.
  lodged = some_of(edit rng, documents).map(document => {
    Filing { document, at: rng.below(if rng.below(8) == 0 { 300 } else { 70 }) }
  })

  corrections = List.filled_by(rng.below(4), _ => {
    Filing { document: documents[rng.below(documents.size)], at: rng.below(100) }
  })

  Truck { name, cargo: "cargo {rng.below(2)}", arrives: 3 * rng.below(20), lodged, corrections }
}

fn some_of(edit rng: Rng, names: [Text]) -> List<Text> { names.filter(_ => rng.below(3) == 0) }
