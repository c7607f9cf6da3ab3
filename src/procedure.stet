// Checks a scenario's approvals, and puts those that each cargo requires in order.

part proofs/procedure

import graph
import ./calendar { Calendar, Shift }
import ./names { Names }
import ./ranges { check_minutes }
import ./report { Round }
import ./scenario { Approval, Cargo, Office, Problem, Scenario }
import ./staffing { Staffing }

// The approvals that a cargo requires. Each comes once, and after those that it relies on.
pub data Procedure { steps: List<Step> }
  where every index, step in steps {
    every earlier in step.relies_on { earlier < index }
  },
    every index, step in steps {
      every earlier in 0..index { steps[earlier].name != step.name }
    }

// An approval, as part of a Procedure.
pub data Step {
  name: Text,
  office: Size,  // An index into the plan's offices.
  is_inspection: Bool,
  minutes: Int,
  renewal_minutes: Int,
  valid_for: Int?,
  documents: List<Text>,
  relies_on: List<Size>,  // Indexes into the procedure's steps.
  // Where it came from: the approval, its index in the scenario, and its office's hours.
  approval: ProofOnly<Approval>,
  approval_index: ProofOnly<Size>,
  hours: ProofOnly<List<Shift>>,
}

pub fn Step.minutes_in(self, round: Round) -> Int {
  if round is :renewal { @renewal_minutes } else { @minutes }
}

// A scenario's approvals, once they've been checked and the names in them have been looked up. An
// approval is known here by its index in the scenario.
pub type Catalog {
  names: Names,
  offices: List<Size>,          // For each approval, the index of its office.
  reliances: List<List<Size>>,  // For each approval, those that it relies on.
}

pub fn Catalog.of(
  scenario: Scenario,
  take names: Names,
  offices: [Staffing],
  office_names: Names,
) -> Catalog {
  proved require names.list == scenario.approvals.map(approval => approval.name)
  proved require office_names.list == scenario.offices.map(office => office.name)
  claim if succeeds { result.is_of(scenario) }

  office_indexes = scenario.approvals.map(approval => office_of(approval, offices, office_names))
  reliances = scenario.approvals.map(approval => {
    approval.relies_on.map(name => names.index_of(name, "approval '{approval.name}'"))
  })

  check_no_ring(scenario.approvals, reliances)
  Catalog { names, offices: office_indexes, reliances }
}

// The index of an approval's office. It also checks the approval's times, which have to suit that
// office.
fn office_of(approval: Approval, offices: [Staffing], office_names: Names) -> Size {
  claim if succeeds {
    result < office_names.list.size and office_names.list[result] == approval.office
  }

  office = office_names.index_of(approval.office, "approval '{approval.name}'")
  check_times(approval, offices[office].calendar)
  office
}

// `calendar` is that of the approval's office.
fn check_times(approval: Approval, calendar: Calendar) {
  owner = "approval '{approval.name}'"
  renewal_minutes = renewal_minutes_of(approval)
  check_minutes(approval.minutes, 1, "the work on {owner}")
  check_minutes(renewal_minutes, 1, "the renewal of {owner}")
  if approval.valid_for is some(minutes) { check_minutes(minutes, 1, "the validity of {owner}") }

  is_ever_renewed = approval.valid_for is not none
  longest = if is_ever_renewed { max(approval.minutes, renewal_minutes) } else { approval.minutes }
  if approval.is_inspection and not calendar.ever_stays_open(longest) {
    message = "{owner} is an inspection, and takes longer than its office ever stays open"
    fail Problem { kind: :never_grantable, message }
  }
}

fn renewal_minutes_of(approval: Approval) -> Int { approval.renewal_minutes else approval.minutes }

fn check_no_ring(approvals: [Approval], reliances: [List<Size>]) {
  indexes: List<Size> = List.filled_by(approvals.size, index => index)
  edges = indexes.flat_map(index => reliances[index].map(earlier => (index, earlier)))
  if graph.dependency_order(indexes, edges) is :cycle(ring) {
    members = ring.map(index => approvals[index].name).join(", ")
    fail Problem { kind: :never_grantable, message: "approvals rely on each other: {members}" }
  }
}

pub fn Catalog.procedure_of(self, cargo: Cargo, scenario: Scenario) -> Procedure {
  proved require @is_of(scenario)
  claim if succeeds { is_procedure_of(result.steps, cargo, scenario) }

  owner = "cargo '{cargo.name}'"
  required = cargo.approvals.map(name => @names.index_of(name, owner))

  // The planner might have meant to require such an approval or to waive it, so neither is assumed.
  relied_on = required.flat_map(index => @reliances[index])
  if relied_on.first_where(index => not required.has(index)) is some(missing) {
    name = scenario.approvals[missing].name
    message = "{owner} doesn't require '{name}', which one of its approvals relies on"
    fail Problem { kind: :never_grantable, message }
  }

  // The order isn't proved, so it's checked, here and by Procedure's `where`.
  order = order_of(required, @reliances)
  if not order.all(index => required.has(index)) or not required.all(index => order.has(index)) {
    panic("the order has just the cargo's approvals")
  }

  Procedure { steps: order.map(index => @step_of(index, order, scenario)) }
}

// A cargo's approvals in the order that it first lists them, except that each is moved ahead of any
// that relies on it. So the last place goes to the last one that none of the rest relies on.
fn order_of(listed: [Size], reliances: [List<Size>]) -> List<Size> {
  var rest = Set.of(listed).keys(), backward = List<Size>()
  var dependents = Map.of(rest, index => (index, 0))  // How many of the rest rely on each.
  for index in rest {
    for earlier in reliances[index] { dependents[earlier] += 1 }
  }

  while rest.find_last_where(index => dependents[index] == 0) is some(position) {
    last = rest.remove(position)
    for earlier in reliances[last] { dependents[earlier] -= 1 }
    backward.push(last)
  }

  backward.reversed()
}

// The step for an approval, in a procedure whose approvals come in that order.
fn Catalog.step_of(self, index: Size, order: [Size], scenario: Scenario) -> Step {
  proved require @is_of(scenario)
  claim result.approval_index == index
    and is_step_of(result, scenario.approvals[index], scenario.offices)
  claim result.relies_on.size == @reliances[index].size and every i, earlier in result.relies_on {
    earlier < order.size and order[earlier] == @reliances[index][i]
  }

  approval = scenario.approvals[index]
  office = @offices[index]
  Step {
    name: approval.name,
    office,
    is_inspection: approval.is_inspection,
    minutes: approval.minutes,
    renewal_minutes: renewal_minutes_of(approval),
    valid_for: approval.valid_for,
    documents: approval.documents,
    relies_on: @reliances[index].map(
      earlier => order.find(earlier) else panic("the order is complete")
    ),
    approval: proof_only(approval),
    approval_index: proof_only(index),
    hours: proof_only(scenario.offices[office].hours),
  }
}
