// A slow, plain border post, written from README.md and NOTES.md. It looks at everything in every
// minute, keeps no queues or counters, and calls none of the library's code.

import /src/calendar { Shift }
import /src/report { EventKind, LinkKind, Round }
import /src/scenario { Approval, Cargo, Filing, Lane, Office, Scenario, Truck }

pub data Model { scenario: Scenario, vehicles: List<Vehicle>, cases: List<Case>, now: Int = 0 }

pub data Vehicle {
  truck: Truck,
  lane: Lane?,
  space: Text? = none,  // The lane whose space it took.
  entered: Int? = none,
  departed: Int? = none,
  missed: List<Filing>,  // The corrections that haven't reached it, so far.
}

// One approval for one vehicle.
pub data Case {
  vehicle: Size,
  approval: Approval,
  office: Office,
  round: Round = :first,
  ready_since: Int? = none,
  work_left: Int? = none,
  is_joint: Bool = false,
  granted: Int? = none,
  events: List<(Int, EventKind)> = [],
  // What was happening to it, in each minute that it was with its office.
  diary: Map<Int, (LinkKind, Round)> = Map(),
}

pub fn Model.after(scenario: Scenario) -> Model {
  var cases = List<Case>()
  for vehicle, truck in scenario.trucks {
    cargo = scenario.cargoes.first_where(each => each.name == truck.cargo) else panic("no cargo")
    for name in cargo.approvals { add_case(edit cases, scenario, vehicle, cargo, name) }
  }

  vehicles = scenario.trucks.map(truck => {
    lane = scenario.lanes.first_where(each => each.cargoes.has(truck.cargo))
    Vehicle { truck, lane, missed: truck.corrections }
  })

  var model = Model { scenario, vehicles, cases }
  for now in first_minute(scenario)..=scenario.until {
    model.now = now
    model.correct()
    model.grant_and_expire()
    model.move_vehicles()
    model.start_work()
    model.spend_minute()
  }

  // A truck that's still there hasn't missed what's yet to come.
  for edit vehicle in model.vehicles {
    if vehicle.departed is none { vehicle.missed.clear() }
  }

  model
}

// Nothing happens before the first truck arrives or files something.
pub fn first_minute(scenario: Scenario) -> Int {
  filings = scenario.trucks.flat_map(truck => truck.lodged + truck.corrections)
  minutes = scenario.trucks.map(truck => truck.arrives) + filings.map(filing => filing.at)
  minutes.min() else scenario.until
}

// What the approval relies on goes ahead of it, in the cargo's order.
fn add_case(edit cases: List<Case>, scenario: Scenario, vehicle: Size, cargo: Cargo, name: Str) {
  if cases.any(case => case.vehicle == vehicle and case.approval.name == name) { return }
  for other in cargo.approvals {
    if relies_on(scenario, name, other) { add_case(edit cases, scenario, vehicle, cargo, other) }
  }

  approval = approval_of(scenario, name)
  office =
    scenario.offices.first_where(each => each.name == approval.office) else panic("no office")
  cases.push(Case { vehicle, approval, office })
}

fn approval_of(scenario: Scenario, name: Str) -> read Approval {
  scenario.approvals.first_where(each => each.name == name) else panic("no approval")
}

// Directly, or through others.
fn relies_on(scenario: Scenario, name: Str, other: Str) -> Bool {
  for earlier in approval_of(scenario, name).relies_on {
    if earlier == other or relies_on(scenario, earlier, other) { return true }
  }

  false
}

pub fn Model.case_of(self, vehicle: Size, name: Str) -> read Case {
  @cases.first_where(case => case.vehicle == vehicle and case.approval.name == name)
    else panic("no case")
}

fn Model.depends_on(self, case: Case, document: Str) -> Bool {
  if case.approval.documents.has(document) { return true }
  for name in case.approval.relies_on {
    if @depends_on(@case_of(case.vehicle, name), document) { return true }
  }

  false
}

fn Model.correct(edit self) {
  for edit vehicle in @vehicles {
    if vehicle.departed is none { vehicle.missed.retain(correction => correction.at != @now) }
  }

  for index in 0..@cases.size {
    vehicle = @vehicles[@cases[index].vehicle]
    is_affected = vehicle.departed is none and vehicle.truck.corrections.any(correction => {
      correction.at == @now and @depends_on(@cases[index], correction.document)
    })

    edit case = @cases[index]
    has_begun = case.granted is not none or case.work_left is not none or case.round is :renewal
    if is_affected and has_begun {
      case = Case { ..case, round: :rework, ready_since: none, work_left: none, granted: none }
      case.events.push((@now, :reopened))
    }
  }
}

fn Model.grant_and_expire(edit self) {
  for edit case in @cases {
    if @vehicles[case.vehicle].departed is not none { continue }
    if case.work_left == 0 {
      case = Case { ..case, work_left: none, granted: @now }
      case.events.push((@now, :granted))
    } else if case.granted is some(at) and case.approval.valid_for == @now - at {
      case = Case { ..case, granted: none, round: :renewal }
      case.events.push((@now, :expired))
    }
  }
}

pub fn Model.is_gate_open(self, minute: Int) -> Bool {
  @scenario.gate_hours.is_empty() or is_open(@scenario.gate_hours, minute)
}

fn Model.move_vehicles(edit self) {
  can_leave = @is_gate_open(@now)
  loop {
    for index, edit vehicle in @vehicles {
      is_cleared = @cases.all(case => case.vehicle != index or case.granted is not none)
      if vehicle.is_parked() and is_cleared and can_leave { vehicle.departed = @now }
    }

    next = @vehicles.find_min_by(each => (not @can_enter(each), each.truck.arrives)) else return
    if not @can_enter(@vehicles[next]) { return }
    if @has_own_space(@vehicles[next], @now) { @vehicles[next].space = @vehicles[next].lane?.name }
    @vehicles[next].entered = @now
  }
}

fn Model.can_enter(self, vehicle: Vehicle) -> Bool {
  vehicle.is_on_road(@now) and @has_space_for(vehicle, @now)
}

pub fn Model.has_space_for(self, vehicle: Vehicle, minute: Int) -> Bool {
  unreserved = @scenario.yard_spaces - @scenario.lanes.sum(lane => lane.spaces)
  @has_own_space(vehicle, minute) or @parked_in(none, minute) < unreserved
}

fn Model.has_own_space(self, vehicle: Vehicle, minute: Int) -> Bool {
  vehicle.lane is some(lane) and @parked_in(lane.name, minute) < lane.spaces
}

pub fn Model.parked_in(self, space: Text?, minute: Int) -> Int {
  @vehicles.count(each => {
    has_left = each.departed is some(left) and left <= minute
    each.space == space and each.entered is some(at) and at <= minute and not has_left
  })
}

fn Vehicle.is_parked(self) -> Bool { @entered is not none and @departed is none }

pub fn Vehicle.is_on_road(self, minute: Int) -> Bool {
  @truck.arrives <= minute and not (@entered is some(at) and at <= minute)
}

fn Model.is_ready(self, case: Case) -> Bool {
  vehicle = @vehicles[case.vehicle]
  truck = vehicle.truck
  if case.granted is not none or case.work_left is not none { return false }
  if case.approval.is_inspection and vehicle.entered is none { return false }
  if @now < truck.arrives
      and (case.round is :renewal or truck.lodged.all(paper => paper.at > @now)) {
    return false
  }

  for document in case.approval.documents {
    handed_in =
      truck.lodged.first_where(paper => paper.document == document)?.at else vehicle.entered
    if not (handed_in is some(at) and at <= @now) { return false }
  }

  case.approval.relies_on.all(name => @case_of(case.vehicle, name).granted is not none)
}

fn Case.minutes(self) -> Int {
  if @round is :renewal and @approval.renewal_minutes is some(minutes) { return minutes }
  @approval.minutes
}

fn is_open(hours: [Shift], minute: Int) -> Bool {
  hours.any(shift => (minute - shift.opens).floor_mod(10_080) < shift.closes - shift.opens)
}

// Why a case that's ready can't start. An inspection may ignore one that it's joining.
fn Model.reason_to_wait(self, case: Case, is_joining: Bool = false) -> LinkKind? {
  is_inspection = case.approval.is_inspection
  if not is_open(case.office.hours, @now) { return :office_closed }
  if is_inspection
      and any minute in @now..@now + case.minutes() { not is_open(case.office.hours, minute) } {
    return :closing_soon
  }

  busy =
    @cases.count(other => other.work_left is not none and other.office.name == case.office.name)
  if busy == case.office.officers { return :officers_busy }

  is_occupied = @cases.any(other => other.work_left is not none and other.inspects(case.vehicle))
  if is_inspection and is_occupied and not is_joining { :other_inspection } else { none }
}

fn Case.inspects(self, vehicle: Size) -> Bool { @vehicle == vehicle and @approval.is_inspection }

fn Model.start_work(edit self) {
  var waiting = List<(Int, Int, Size)>()
  for index in 0..@cases.size {
    since = @cases[index].ready_since else @now
    is_ready = @is_ready(@cases[index])
    @cases[index].ready_since = if is_ready { since } else { none }
    if is_ready {
      waiting.push((since, @vehicles[@cases[index].vehicle].truck.arrives, index))
    }
  }

  waiting.sort()
  @start_in_turn(waiting.filter(((_, _, index)) => @is_priority(@cases[index])))
  @start_in_turn(waiting.filter(((_, _, index)) => not @is_priority(@cases[index])))
}

pub fn Model.is_priority(self, case: Case) -> Bool {
  @vehicles[case.vehicle].lane is some(lane) and lane.is_priority
}

fn Model.start_in_turn(edit self, waiting: [(Int, Int, Size)]) {
  for (_, _, lead) in waiting {
    if not @try_to_start(lead, is_joining: false) { continue }
    if not @cases[lead].approval.is_inspection { continue }
    for (_, _, other) in waiting {
      if not @cases[other].inspects(@cases[lead].vehicle) { continue }
      if @try_to_start(other, is_joining: true) { @cases[lead].is_joint = true }
    }
  }
}

fn Model.try_to_start(edit self, index: Size, is_joining: Bool) -> Bool {
  if @cases[index].ready_since is none { return false }
  if @reason_to_wait(@cases[index], is_joining) is not none { return false }

  edit case = @cases[index]
  case = Case { ..case, ready_since: none, work_left: case.minutes(), is_joint: is_joining }
  true
}

fn Model.spend_minute(edit self) {
  for index in 0..@cases.size {
    var doing: LinkKind? = none
    if @cases[index].ready_since is not none { doing = @reason_to_wait(@cases[index]) }

    edit case = @cases[index]
    if case.work_left is some(left) {
      if left == case.minutes() {
        case.events.push((@now, if case.is_joint { :started_jointly } else { :started }))
      }

      doing = if case.approval.is_inspection { :inspection } else { :review }
      if case.is_joint { doing = :joint_inspection }
      if is_open(case.office.hours, @now) {
        case.work_left = left - 1
      } else {
        doing = :office_closed
      }
    }

    if doing is some(kind) { case.diary[@now] = (kind, case.round) }
  }
}
