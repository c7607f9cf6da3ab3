// Checks a scenario's approvals, and puts those that each cargo requires in order.

part proofs/procedure

import graph
import ./calendar { Shift }
import ./names { Names }
import ./ranges { check_minutes }
import ./report { Round }
import ./scenario { Approval, Cargo, Office, Problem, Scenario }
import ./staffing { Staffing }

// The approvals that a cargo requires. Each comes once, and after those that it relies on.
pub data Procedure { steps: List<Step> }
  where every index, step in steps {
    every earlier in step.relies_on { earlier < index }
  },
    every index, step in steps {
      every earlier in 0..index { steps[earlier].name != step.name }
    }

// An approval, as part of a Procedure.
pub data Step {
  name: Text,
  office: Size,  // An index into the plan's offices.
  is_inspection: Bool,
  minutes: Int,
  renewal_minutes: Int,
  valid_for: Int?,
  documents: List<Text>,
  relies_on: List<Size> = [],  // Indexes into the procedure's steps.
  // Where it came from: the approval, its index in the scenario, and its office's hours.
  source: ProofOnly<Approval>,
  approval: ProofOnly<Size> = proof_only(0),
  hours: ProofOnly<List<Shift>>,
}

pub fn Step.minutes_in(self, round: Round) -> Int {
  if round is :renewal { @renewal_minutes } else { @minutes }
}

pub fn step_of(approval: Approval, offices: [Staffing], office_names: Names) -> Step {
  claim if succeeds {
    result.office < office_names.list.size
      and office_names.list[result.office] == approval.office
      and result.office < offices.size
      and result.hours == offices[result.office].calendar.hours
      and has_terms_of(result, approval)
  }

  owner = "approval '{approval.name}'"
  office = office_names.index_of(approval.office, owner)
  renewal_minutes = approval.renewal_minutes else approval.minutes
  check_minutes(approval.minutes, 1, "the work on {owner}")
  check_minutes(renewal_minutes, 1, "the renewal of {owner}")
  if approval.valid_for is some(minutes) { check_minutes(minutes, 1, "the validity of {owner}") }

  calendar = offices[office].calendar
  is_ever_renewed = approval.valid_for is not none
  longest = if is_ever_renewed { max(approval.minutes, renewal_minutes) } else { approval.minutes }
  if approval.is_inspection and not calendar.ever_stays_open(longest) {
    message = "{owner} is an inspection, and takes longer than its office ever stays open"
    fail Problem { kind: :never_grantable, message }
  }

  Step {
    name: approval.name,
    office,
    is_inspection: approval.is_inspection,
    minutes: approval.minutes,
    renewal_minutes,
    valid_for: approval.valid_for,
    documents: approval.documents,
    source: proof_only(approval),
    hours: calendar.hours,
  }
}

// For each approval, the indexes of those that it relies on.
pub fn reliances_of(approvals: [Approval], names: Names) -> List<List<Size>> {
  approvals.map(approval => {
    approval.relies_on.map(name => names.index_of(name, "approval '{approval.name}'"))
  })
}

pub fn check_no_ring(all: [Step], reliances: [List<Size>]) {
  indexes: List<Size> = List.filled_by(all.size, index => index)
  edges = indexes.flat_map(index => reliances[index].map(earlier => (index, earlier)))
  if graph.dependency_order(indexes, edges) is :cycle(ring) {
    members = ring.map(index => all[index].name).join(", ")
    fail Problem { kind: :never_grantable, message: "approvals rely on each other: {members}" }
  }
}

// A cargo's approvals in the order that it first lists them, except that each is moved ahead of any
// that relies on it. So the last place goes to the last one that none of the rest relies on.
fn order_of(listed: [Size], reliances: [List<Size>]) -> List<Size> {
  var rest = Set.of(listed).keys(), backward = List<Size>()
  var dependents = Map.of(rest, index => (index, 0))  // How many of the rest rely on each.
  for index in rest {
    for earlier in reliances[index] { dependents[earlier] += 1 }
  }

  while rest.find_last_where(index => dependents[index] == 0) is some(position) {
    last = rest.remove(position)
    for earlier in reliances[last] { dependents[earlier] -= 1 }
    backward.push(last)
  }

  backward.reversed()
}

pub fn procedure_of(
  cargo: Cargo,
  scenario: Scenario,
  all: [Step],
  reliances: [List<Size>],
  names: Names,
) -> Procedure {
  proved require all.size == scenario.approvals.size and names.list.size == all.size
  proved require every index, approval in scenario.approvals {
    is_step_of(all[index], approval, scenario.offices) and names.list[index] == approval.name
  }

  claim if succeeds { is_procedure_of(result.steps, cargo, scenario) }

  owner = "cargo '{cargo.name}'"
  required = cargo.approvals.map(name => names.index_of(name, owner))

  // The planner might have meant to require such an approval or to waive it, so neither is assumed.
  relied_on = required.flat_map(index => reliances[index])
  if relied_on.first_where(index => not required.has(index)) is some(missing) {
    message = "{owner} doesn't require '{all[missing].name}', which one of its approvals relies on"
    fail Problem { kind: :never_grantable, message }
  }

  // The order isn't proved, so it's checked, here and by Procedure's `where`.
  order = order_of(required, reliances)
  if not order.all(index => required.has(index)) or not required.all(index => order.has(index)) {
    panic("the order has just the cargo's approvals")
  }

  Procedure {
    steps: order.map(index => linked(all[index], index, scenario.approvals[index], order, names)),
  }
}

// The step, with the positions in `order` of the approvals that it relies on.
fn linked(step: Step, index: Size, approval: Approval, order: [Size], names: Names) -> Step {
  claim if succeeds {
    identical(result, Step { ..step, approval: result.approval, relies_on: result.relies_on })
      and result.approval == index
      and result.relies_on.size == approval.relies_on.size
      and every i, earlier in result.relies_on {
        earlier < order.size and names.list.get(order[earlier]) == approval.relies_on[i]
      }
  }

  relies_on: List<Size> = approval.relies_on.map(name => {
    order.find(names.index_of(name, "approval '{approval.name}'"))
      else panic("the order is complete")
  })

  Step { ..step, approval: proof_only(index), relies_on }
}
