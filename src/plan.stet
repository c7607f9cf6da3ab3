// A scenario that has been checked, and whose names have been looked up.

import graph
import ./areas {
  Area, are_areas_of, areas_of, is_own_area, lanes_by_cargo, own_area_of, shared_area,
}
import ./calendar { Calendar, Shift }
import ./gate { Gate }
import ./names { Names, are_distinct }
import ./ranges { check_minutes, check_range, check_shifts, checked_count }
import ./report { Round }
import ./scenario { Approval, Cargo, Filing, Office, Problem, Scenario, Truck }

pub data Plan {
  areas: List<Area>,  // The shared one, and then one for each of the scenario's lanes.
  gate: Gate,
  offices: List<Staffing>,
  trips: List<Trip>,  // In the order of the scenario's trucks.
  until: Int,
}

pub data Staffing { name: Text, officers: Size, calendar: Calendar }

// One truck's visit to the post.
pub data Trip {
  truck: Text,
  arrives: Int,
  // An index into the plan's areas: that of its lane, or the shared one if it's in no lane.
  own_area: Size = shared_area,
  is_priority: Bool = false,
  procedure: Frozen<Procedure>,
  lodged: List<Filing>,
  corrections: List<Filing>,
}

// Nothing in it happens before minute 0.
pub spec fn Trip.is_in_time(self) -> Bool {
  @arrives >= 0
    and (every filing in @lodged { filing.at >= 0 })
    and every filing in @corrections { filing.at >= 0 }
}

// Whether the post has heard of the truck, by its arrival or a lodged document.
pub fn Trip.is_known(self, now: Int) -> Bool {
  @arrives <= now or @lodged.any(filing => filing.at <= now)
}

// When a document is lodged, or none if the driver carries it.
pub fn Trip.lodged_at(self, document: Str) -> Int? {
  @lodged.first_where(filing => filing.document == document)?.at
}

// The approvals that a cargo requires. Each comes once, and after those that it relies on.
pub data Procedure { steps: List<Step> }
  where every index, step in steps {
    every earlier in step.relies_on { earlier < index }
  },
    every index, step in steps {
      every earlier in 0..index { steps[earlier].name != step.name }
    }

// An approval, as part of a Procedure.
pub data Step {
  name: Text,
  office: Size,  // An index into the plan's offices.
  is_inspection: Bool,
  minutes: Int,
  renewal_minutes: Int,
  valid_for: Int?,
  documents: List<Text>,
  relies_on: List<Size> = [],  // Indexes into the procedure's steps.
  // Where it came from: the approval, its index in the scenario, and its office's hours.
  source: ProofOnly<Approval>,
  approval: ProofOnly<Size> = proof_only(0),
  hours: ProofOnly<List<Shift>>,
}

pub fn Step.minutes_in(self, round: Round) -> Int {
  if round is :renewal { @renewal_minutes } else { @minutes }
}

pub spec fn is_staffing_of(staffing: Staffing, office: Office) -> Bool {
  staffing.name == office.name
    and staffing.officers == office.officers
    and staffing.calendar.hours == office.hours
}

// Each step has its approval's terms, and the hours of the office that it points to.
pub spec fn Trip.is_served_by(self, offices: [Staffing]) -> Bool {
  every step in @procedure.steps {
    has_terms_of(step, step.source)
      and step.office < offices.size
      and step.hours == offices[step.office].calendar.hours
  }
}

// The trip has the truck's own facts, and a step for just the approvals that its cargo lists.
pub spec fn is_trip_of(trip: Trip, truck: Truck, scenario: Scenario) -> Bool {
  trip.truck == truck.name
    and trip.arrives == truck.arrives
    and trip.lodged == truck.lodged
    and trip.corrections == truck.corrections
    and any cargo in scenario.cargoes {
      cargo.name == truck.cargo and is_procedure_of(trip.procedure.steps, cargo, scenario)
    }
}

pub spec fn is_procedure_of(steps: [Step], cargo: Cargo, scenario: Scenario) -> Bool {
  (every name in cargo.approvals {
    any step in steps { step.name == name }
  })
    and (every step in steps { cargo.approvals.has(step.name) })
    and are_steps_of(steps, scenario)
}

// Each step is one of the scenario's approvals, and its indexes stand for that approval's names.
pub spec fn are_steps_of(steps: [Step], scenario: Scenario) -> Bool {
  every step in steps {
    scenario.approvals.get(step.approval) is some(approval)
      and is_step_of(step, approval, scenario.offices)
      and relies_alike(step, approval, steps)
  }
}

pub spec fn is_step_of(step: Step, approval: Approval, offices: [Office]) -> Bool {
  has_terms_of(step, approval)
    and step.office < offices.size
    and offices[step.office].name == approval.office
    and offices[step.office].hours == step.hours
}

pub spec fn has_terms_of(step: Step, approval: Approval) -> Bool {
  step.source == approval
    and step.name == approval.name
    and step.is_inspection == approval.is_inspection
    and step.minutes == approval.minutes
    and step.renewal_minutes == (approval.renewal_minutes else approval.minutes)
    and step.valid_for == approval.valid_for
    and step.documents == approval.documents
}

pub spec fn relies_alike(step: Step, approval: Approval, steps: [Step]) -> Bool {
  step.relies_on.size == approval.relies_on.size and every i, earlier in step.relies_on {
    earlier < steps.size and steps[earlier].name == approval.relies_on[i]
  }
}

pub fn Plan.of(scenario: Scenario) -> Plan fails Problem {
  claim if succeeds {
    result.until == scenario.until
      and result.gate.hours == scenario.gate_hours
      and result.trips.size == scenario.trucks.size
      and every index, trip in result.trips { is_trip_of(trip, scenario.trucks[index], scenario) }
  }

  claim if succeeds {
    are_areas_of(result.areas, scenario.lanes, scenario.yard_spaces)
      and every index, trip in result.trips {
        trip.own_area < result.areas.size
          and is_own_area(trip.own_area, scenario.trucks[index].cargo, scenario.lanes)
      }
  }

  claim if succeeds {
    are_distinct(scenario.approvals.map(approval => approval.name))
      and are_distinct(scenario.cargoes.map(cargo => cargo.name))
      and are_distinct(scenario.offices.map(office => office.name))
  }

  claim if succeeds {
    result.offices.size == scenario.offices.size
      and every index, office in scenario.offices { is_staffing_of(result.offices[index], office) }
  }

  claim if succeeds {
    result.until >= 0
      and every trip in result.trips { trip.is_in_time() and trip.is_served_by(result.offices) }
  }

  check_minutes(scenario.until, 0, "the end of the run")
  yard_spaces = checked_count(scenario.yard_spaces, "the number of yard spaces")
  check_shifts(scenario.gate_hours, "the gate")

  offices = scenario.offices.map(staffing_of)
  office_names = Names.of("office", offices.map(office => office.name))
  approval_names = Names.of("approval", scenario.approvals.map(approval => approval.name))
  cargo_names = Names.of("cargo", scenario.cargoes.map(cargo => cargo.name))
  _ = Names.of("truck", scenario.trucks.map(truck => truck.name))

  steps = scenario.approvals.map(approval => step_of(approval, offices, office_names))
  reliances = reliances_of(scenario.approvals, approval_names)
  check_no_ring(steps, reliances)
  procedures = scenario.cargoes.map(cargo => {
    Frozen.of(procedure_of(cargo, scenario, steps, reliances, approval_names))
  })

  areas = areas_of(scenario.lanes, yard_spaces)
  cargo_lanes = lanes_by_cargo(scenario.lanes, cargo_names)

  documents = Set.of(steps.flat_map(step => step.documents))
  trips = scenario.trucks.map(truck => {
    check_truck(truck, documents, scenario.until)
    cargo = cargo_names.index_of(truck.cargo, "truck '{truck.name}'")
    lane = cargo_lanes.get(truck.cargo)
    Trip {
      truck: truck.name,
      arrives: truck.arrives,
      own_area: own_area_of(truck, lane, areas),
      is_priority: lane is some(index) and scenario.lanes[index].is_priority,
      procedure: procedures[cargo],
      lodged: truck.lodged,
      corrections: truck.corrections,
    }
  })

  // These two steps keep the search for the claims short.
  prove every index, trip in trips { is_trip_of(trip, scenario.trucks[index], scenario) }
  prove every trip in trips { trip.is_in_time() }
  Plan { areas, gate: Gate.of(scenario.gate_hours), offices, trips, until: scenario.until }
}

fn staffing_of(office: Office) -> Staffing {
  claim if succeeds { is_staffing_of(result, office) }

  owner = "office '{office.name}'"
  officers = checked_count(office.officers, "the number of officers in {owner}")
  check_shifts(office.hours, owner)

  calendar = Calendar.of(office.hours)
    else fail Problem { kind: :never_grantable, message: "{owner} never opens" }

  Staffing { name: office.name, officers, calendar }
}

fn step_of(approval: Approval, offices: [Staffing], office_names: Names) -> Step {
  claim if succeeds {
    result.office < office_names.list.size
      and office_names.list[result.office] == approval.office
      and result.office < offices.size
      and result.hours == offices[result.office].calendar.hours
      and has_terms_of(result, approval)
  }

  owner = "approval '{approval.name}'"
  office = office_names.index_of(approval.office, owner)
  renewal_minutes = approval.renewal_minutes else approval.minutes
  check_minutes(approval.minutes, 1, "the work on {owner}")
  check_minutes(renewal_minutes, 1, "the renewal of {owner}")
  if approval.valid_for is some(minutes) { check_minutes(minutes, 1, "the validity of {owner}") }

  calendar = offices[office].calendar
  is_ever_renewed = approval.valid_for is not none
  longest = if is_ever_renewed { max(approval.minutes, renewal_minutes) } else { approval.minutes }
  if approval.is_inspection and not calendar.ever_stays_open(longest) {
    message = "{owner} is an inspection, and takes longer than its office ever stays open"
    fail Problem { kind: :never_grantable, message }
  }

  Step {
    name: approval.name,
    office,
    is_inspection: approval.is_inspection,
    minutes: approval.minutes,
    renewal_minutes,
    valid_for: approval.valid_for,
    documents: approval.documents,
    source: proof_only(approval),
    hours: calendar.hours,
  }
}

// For each approval, the indexes of those that it relies on.
fn reliances_of(approvals: [Approval], names: Names) -> List<List<Size>> {
  approvals.map(approval => {
    approval.relies_on.map(name => names.index_of(name, "approval '{approval.name}'"))
  })
}

fn check_no_ring(all: [Step], reliances: [List<Size>]) {
  indexes: List<Size> = List.filled_by(all.size, index => index)
  edges = indexes.flat_map(index => reliances[index].map(earlier => (index, earlier)))
  if graph.dependency_order(indexes, edges) is :cycle(ring) {
    members = ring.map(index => all[index].name).join(", ")
    fail Problem { kind: :never_grantable, message: "approvals rely on each other: {members}" }
  }
}

// A cargo's approvals in the order that it first lists them, except that each is moved ahead of any
// that relies on it. So the last place goes to the last one that none of the rest relies on.
fn order_of(listed: [Size], reliances: [List<Size>]) -> List<Size> {
  var rest = Set.of(listed).keys(), backward = List<Size>()
  var dependents = Map.of(rest, index => (index, 0))  // How many of the rest rely on each.
  for index in rest {
    for earlier in reliances[index] { dependents[earlier] += 1 }
  }

  while rest.find_last_where(index => dependents[index] == 0) is some(position) {
    last = rest.remove(position)
    for earlier in reliances[last] { dependents[earlier] -= 1 }
    backward.push(last)
  }

  backward.reversed()
}

fn procedure_of(
  cargo: Cargo,
  scenario: Scenario,
  all: [Step],
  reliances: [List<Size>],
  names: Names,
) -> Procedure {
  proved require all.size == scenario.approvals.size and names.list.size == all.size
  proved require every index, approval in scenario.approvals {
    is_step_of(all[index], approval, scenario.offices) and names.list[index] == approval.name
  }

  claim if succeeds { is_procedure_of(result.steps, cargo, scenario) }

  owner = "cargo '{cargo.name}'"
  required = cargo.approvals.map(name => names.index_of(name, owner))

  // The planner might have meant to require such an approval or to waive it, so neither is assumed.
  relied_on = required.flat_map(index => reliances[index])
  if relied_on.first_where(index => not required.has(index)) is some(missing) {
    message = "{owner} doesn't require '{all[missing].name}', which one of its approvals relies on"
    fail Problem { kind: :never_grantable, message }
  }

  // The order isn't proved, so it's checked, here and by Procedure's `where`.
  order = order_of(required, reliances)
  if not order.all(index => required.has(index)) or not required.all(index => order.has(index)) {
    panic("the order has just the cargo's approvals")
  }

  Procedure {
    steps: order.map(index => linked(all[index], index, scenario.approvals[index], order, names)),
  }
}

// The step, with the positions in `order` of the approvals that it relies on.
fn linked(step: Step, index: Size, approval: Approval, order: [Size], names: Names) -> Step {
  claim if succeeds {
    identical(result, Step { ..step, approval: result.approval, relies_on: result.relies_on })
      and result.approval == index
      and result.relies_on.size == approval.relies_on.size
      and every i, earlier in result.relies_on {
        earlier < order.size and names.list.get(order[earlier]) == approval.relies_on[i]
      }
  }

  relies_on: List<Size> = approval.relies_on.map(name => {
    order.find(names.index_of(name, "approval '{approval.name}'"))
      else panic("the order is complete")
  })

  Step { ..step, approval: proof_only(index), relies_on }
}

fn check_truck(truck: Truck, documents: Set<Text>, until: Int) {
  claim if succeeds {
    truck.arrives >= 0 and every filing in truck.lodged + truck.corrections { filing.at >= 0 }
  }

  owner = "truck '{truck.name}'"
  check_range(truck.arrives, 0, until, "the arrival of {owner}")
  _ = Names.of("lodged document of {owner}", truck.lodged.map(filing => filing.document))
  for filing in truck.lodged + truck.corrections {
    check_minutes(filing.at, 0, "the time of '{filing.document}' for {owner}")

    // A misspelled document would otherwise be ignored.
    if not documents.has(filing.document) {
      message = "{owner} files '{filing.document}', which no approval reads"
      fail Problem { kind: :unknown_name, message }
    }
  }
}
