// The checks that a report agrees with the model's run of the same scenario.

import /borderpost { run }
import /src/report { Blockage, Crossing, LaneUse, Link, Permit }
import /src/scenario { Filing, Scenario }
import ./model { Model, first_minute }
import ./model_chain { Subject, subjects }

pub fn expect_same_run(scenario: Scenario) {
  report = run(scenario)
  model = Model.after(scenario)
  expect report.crossings.size == scenario.trucks.size
  for index, crossing in report.crossings {
    expect_same_crossing(crossing, model, index)
    expect_true_expiries(crossing, model, index)
    expect_connected_chain(crossing, model, index)
    for link in crossing.chain { expect_true_link(link, model, index) }
    expect_same_subjects(crossing, model, index)
  }

  expect_one_heir_each(report.crossings)
  expect_no_priority_passed_over(model)
  expect report.blockages == blockages(model)
  expect report.lanes == lane_uses(model)
}

fn expect_same_crossing(crossing: Crossing, model: Model, index: Size) {
  vehicle = model.vehicles[index]
  expect (crossing.truck, crossing.arrived) == (vehicle.truck.name, vehicle.truck.arrives)
  expect (crossing.entered, crossing.departed) == (vehicle.entered, vehicle.departed)
  expect crossing.lane == vehicle.lane?.name and crossing.space_lane == vehicle.space
  expect crossing.events.map(event => event.at).is_sorted()
  expect crossing.missed_corrections == vehicle.missed

  cases = model.cases.filter(case => case.vehicle == index)
  expect crossing.events.size == cases.sum(case => case.events.size)
  for case in cases {
    name = case.approval.name
    events = crossing.events.filter(event => event.approval == name)
    expect events.map(event => (event.at, event.kind)) == case.events
  }

  expect crossing.permits == cases.filter_map(case => {
    granted = try case.granted
    expires = case.approval.valid_for.map(minutes => granted + minutes)
    Permit { approval: case.approval.name, granted, expires }
  })
}

// No space holds two trucks at once, so no two that parked got the same truck's space.
fn expect_one_heir_each(crossings: [Crossing]) {
  blamed = crossings.filter(each => each.entered != each.departed).filter_map(each => {
    copy each.chain.first_where(link => link.kind is :yard_full)?.subject
  })

  expect Set.of(blamed).size == blamed.size
}

// When an office starts ordinary work, any priority work that's left waiting for its officers is an
// inspection of a truck that was already undergoing another.
fn expect_no_priority_passed_over(model: Model) {
  for ordinary in model.cases.filter(case => not model.is_priority(case)) {
    for (minute, event) in ordinary.events {
      if event is not (:started | :started_jointly) { continue }
      for case in model.cases {
        if not model.is_priority(case) or case.office.name != ordinary.office.name { continue }
        if case.diary.get(minute) is not some((:officers_busy, _)) { continue }
        expect case.approval.is_inspection and model.cases.any(other => {
          other.vehicle == case.vehicle
            and other.diary.get(minute) is some((:inspection | :joint_inspection, _))
            and other.events.all(((at, _)) => at != minute)
        })
      }
    }
  }
}

fn expect_true_expiries(crossing: Crossing, model: Model, index: Size) {
  expect crossing.expiries.size == crossing.events.count(event => event.kind is :expired)
  for expiry in crossing.expiries {
    expect model.case_of(index, expiry.approval).events.has((expiry.at, :expired))
    expect expiry.still_deciding == model.cases.filter_map(case => {
      is_deciding = case.vehicle == index and case.diary.has(expiry.at - 1)
      if is_deciding { copy case.approval.name } else { none }
    })
  }
}

// What the link says was happening was happening in the model, in each of its minutes.
fn expect_true_link(link: Link, model: Model, index: Size) {
  vehicle = model.vehicles[index]
  match link.kind {
    :yard_full => {
      expect vehicle.is_on_road(link.from) and vehicle.is_on_road(link.to - 1)
      last_parked = model.vehicles.first_where(other => other.truck.name == link.subject)
      expect last_parked?.departed == vehicle.entered
      if last_parked is some(other) {
        expect other.entered != other.departed and other.space == vehicle.space
      }

      for minute in link.from..link.to { expect not model.has_space_for(vehicle, minute) }
    }
    :document_late => {
      expect vehicle.truck.lodged.any(
        paper => paper.document == link.subject and paper.at >= link.to
      )
    }
    :gate_closed => {
      expect link.subject == "" and link.office == "" and link.round is :first
      for minute in link.from..link.to { expect not model.is_gate_open(minute) }
    }
    else => {
      case = model.case_of(index, link.subject)
      expect link.office == case.office.name
      for minute in link.from..link.to {
        (kind, round) = case.diary.get(minute) else panic("the approval wasn't with its office")
        outcome = case.events.first_where(((at, _)) => at > minute).map(((_, event)) => event)
        is_work = kind is :review | :inspection | :joint_inspection
        expect link.kind == if is_work and outcome == :reopened { :abandoned_work } else { kind }
        expect link.round == round
      }
    }
  }
}

// In each minute, the chain follows what the model's does.
fn expect_same_subjects(crossing: Crossing, model: Model, index: Size) {
  expected = subjects(model, index)
  expect crossing.stay == expected.size
  for link in crossing.chain {
    subject: Subject = match link.kind {
      :yard_full => :yard
      :document_late => :document(link.subject)
      :gate_closed => :gate
      else => :approval(link.subject)
    }

    for minute in link.from..link.to { expect subject == expected[minute - crossing.arrived] }
  }
}

// The chain ends with what let the truck go, and only changes its subject for a reason.
fn expect_connected_chain(crossing: Crossing, model: Model, index: Size) {
  for position, link in crossing.chain {
    next = crossing.chain.get(position + 1) else {
      expect crossing.departed is none or is_settled_at_end(link, model, index)
      return
    }

    // One wait or one piece of work isn't split in two.
    if (next.kind, next.subject, next.round) == (link.kind, link.subject, link.round) {
      expect model.case_of(index, next.subject).events.has((link.to, :reopened))
    }

    if next.kind is :gate_closed {
      expect is_settled_at_end(link, model, index)
      continue
    }

    if next.subject == link.subject { continue }
    case = model.case_of(index, next.subject)
    was_lost = case.events.has((link.to, :expired)) or case.events.has((link.to, :reopened))
    was_needed = link.kind is :yard_full
      or case.approval.documents.has(link.subject)
      or case.approval.relies_on.has(link.subject)
    expect was_lost or (was_needed and is_settled_at_end(link, model, index))
  }
}

fn is_settled_at_end(link: Link, model: Model, index: Size) -> Bool {
  vehicle = model.vehicles[index]
  match link.kind {
    :yard_full => vehicle.entered == link.to
    :document_late => vehicle.truck.lodged.has(Filing { document: link.subject, at: link.to })
    :gate_closed => model.is_gate_open(link.to)
    else => model.case_of(index, link.subject).events.has((link.to, :granted))
  }
}

fn blockages(model: Model) -> List<Blockage> {
  var found = List<Blockage>(), from = first_minute(model.scenario)
  queue = List.filled_by(model.scenario.until - from, passed => {
    model.vehicles.count(vehicle => vehicle.is_on_road(from + passed))
  })

  for lengths in queue.chunks_by(length => length > 0) {
    to = from + lengths.size
    if lengths.max() is some(longest_queue) and longest_queue > 0 {
      found.push(Blockage { from, to, longest_queue })
    }

    from = to
  }

  found
}

fn lane_uses(model: Model) -> List<LaneUse> {
  model.scenario.lanes.map(lane => {
    var idle = 0
    for minute in first_minute(model.scenario)..model.scenario.until {
      if model.vehicles.any(vehicle => vehicle.is_on_road(minute)) {
        idle += lane.spaces - model.parked_in(lane.name, minute)
      }
    }

    LaneUse { lane: lane.name, idle }
  })
}
