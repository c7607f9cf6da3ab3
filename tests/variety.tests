// Comparing a run with the model's shows little if nothing happens in it. These count what does, in
// scenarios that against_model.tests compares.

import /borderpost { run }
import /src/calendar { week }
import /src/report { Crossing, EventKind, LinkKind, Round }
import ./invented { invented_scenario, lengthy_scenario, with_gate, with_lanes }

test "plain scenarios have every kind of link but the gate's, and trucks that do and don't leave" {
  crossings =
    List.filled_by(300, seed => run(invented_scenario(seed))).flat_map(each => each.crossings)
  links = crossings.flat_map(crossing => crossing.chain)
  for kind in LinkKind.all {
    count = links.count(link => link.kind == kind)
    expect if kind is :gate_closed { count == 0 } else { count >= 10 }
  }

  for round in Round.all { expect links.count(link => link.round == round) >= 10 }
  expect crossings.count(crossing => not crossing.missed_corrections.is_empty()) >= 10
  expect 10 <= crossings.count(crossing => crossing.departed is none) <= crossings.size / 2
}

test "lengthy scenarios have stays of over a week, and permits that expire after the first" {
  crossings =
    List.filled_by(60, seed => run(lengthy_scenario(seed))).flat_map(each => each.crossings)
  expect crossings.count(crossing => crossing.departed is not none and crossing.stay > week) >= 10
  expect crossings.count(crossing => crossing.expiries.any(expiry => expiry.at > week)) >= 10
}

test "scenarios with lanes have trucks that pass others, spill over, and wait for a lane's space" {
  scenarios = List.filled_by(300, seed => with_lanes(invented_scenario(seed), seed))
  expect scenarios.count(each => each.yard_spaces == each.lanes.sum(lane => lane.spaces)) >= 10

  runs = scenarios.map(scenario => run(scenario).crossings)
  expect runs.count(all => all.any(ahead => all.any(behind => passes(behind, ahead)))) >= 10

  waited = runs.flat_map(all => all.filter(each => each.entered is some(at) and at > each.arrived))
  expect waited.count(each => each.lane is not none and each.space_lane is none) >= 10
  expect waited.count(each => each.space_lane is not none and each.entered != each.departed) >= 10
  expect waited.count(each => each.space_lane is not none and each.entered == each.departed) >= 10
}

fn passes(behind: Crossing, ahead: Crossing) -> Bool {
  ahead.arrived < behind.arrived
    and behind.entered is some(minute)
    and minute < (ahead.entered else Int.max_value())
}

test "scenarios with gate hours have every kind of link, and trucks that lose permits at the gate" {
  crossings = List
    .filled_by(400, seed => run(with_gate(invented_scenario(seed), seed)))
    .flat_map(each => each.crossings)
  links = crossings.flat_map(crossing => crossing.chain)
  for kind in LinkKind.all { expect links.count(link => link.kind == kind) >= 10 }

  held = crossings.filter(each => each.chain.last()?.kind == :gate_closed)
  expect 10 <= held.count(each => each.departed is none) <= held.size - 10
  for loss in [EventKind.expired, EventKind.reopened] {
    expect crossings.count(each => ends_wait_for_gate(each, loss)) >= 10
  }
}

fn ends_wait_for_gate(crossing: Crossing, kind: EventKind) -> Bool {
  crossing.chain.any(link => {
    link.kind is :gate_closed
      and crossing.events.any(event => event.at == link.to and event.kind == kind)
  })
}
