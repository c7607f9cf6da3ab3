import /borderpost { run }
import /src/calendar { Shift, week }
import /src/report { Blockage, Expiry, LaneUse, Link }
import /src/scenario { Lane, Scenario }
import ./invented { invented_scenario, with_lanes }
import ./samples { filing, mixed_post }
import ./summaries { chain, passages }

// The run lasts two days, and the gate is open from 06:00 to 18:00 on both.
fn gate_post(arrivals: [(Str, Int)], yard_spaces: Int = 2) -> Scenario {
  gate_hours: List<Shift> = [
    Shift { opens: 360, closes: 1080 },
    Shift { opens: 1800, closes: 2520 },
  ]
  Scenario { ..mixed_post(arrivals), yard_spaces, until: 2880, gate_hours }
}

test "a truck that's cleared at night leaves when the gate opens" {
  crossing = run(gate_post([("T1", 1060)])).crossings[0]
  expect crossing.departed == 1800
  expect crossing.chain == [
    Link { kind: :review, from: 1060, to: 1090, subject: "entry", office: "customs" },
    Link { kind: :gate_closed, from: 1090, to: 1800, subject: "", office: "" },
  ]
}

test "the gate is open in its opening minute, and shut in its closing minute" {
  expect passages(gate_post([("T1", 1049)])) == ["T1 1049-1079 shared"]
  expect passages(gate_post([("T1", 1050)])) == ["T1 1050-1800 shared"]
  expect passages(gate_post([("T1", 330)])) == ["T1 330-360 shared"]
  expect chain(gate_post([("T1", 330)]), "T1") == ["330-360 review entry"]
}

test "a truck that waits for the gate keeps its space" {
  scenario = gate_post([("T1", 1060), ("T2", 1100)], yard_spaces: 1)
  expect passages(scenario) == ["T1 1060-1800 shared", "T2 1800-1830 shared"]
  expect chain(scenario, "T2") == ["1100-1800 yard_full T1", "1800-1830 review entry"]
  expect run(scenario).blockages == [Blockage { from: 1100, to: 1800, longest_queue: 1 }]
}

test "a truck that needs nothing enters at any hour, but only drives through an open gate" {
  scenario = gate_post([("E1", 100), ("E2", 200)], yard_spaces: 1)
  expect passages(scenario) == ["E1 100-360 shared", "E2 360-360 shared"]
  expect chain(scenario, "E1") == ["100-360 gate_closed"]
  expect chain(scenario, "E2") == ["200-360 yard_full E1"]
}

test "every lane uses the same gate, and any number leave in a minute" {
  var scenario = gate_post([("T1", 100), ("F1", 110), ("T2", 120)])
  scenario.lanes = [Lane { name: "green", cargoes: ["fuel"], spaces: 1, is_priority: true }]
  expect passages(scenario) == ["T1 100-360 shared", "F1 110-360 green", "T2 360-390 shared"]
  expect run(scenario).lanes == [LaneUse { lane: "green", idle: 0 }]
}

test "a run may end with a truck at the gate" {
  scenario = Scenario { ..gate_post([("T1", 1060)]), until: 1440 }
  expect passages(scenario) == ["T1 still in shared since 1060"]
  expect run(scenario).crossings[0].stay == 380
  expect chain(scenario, "T1") == ["1060-1090 review entry", "1090-1440 gate_closed"]
  expect passages(Scenario { ..scenario, until: 1800 }) == ["T1 1060-1800 shared"]
}

test "a gate shift may run on into Monday" {
  var scenario = Scenario { ..gate_post([("T1", 0), ("T2", 100)]), until: week }
  scenario.gate_hours = [Shift { opens: 10_020, closes: 10_200 }]
  expect passages(scenario) == ["T1 0-30 shared", "T2 100-10020 shared"]
}

test "a gate with no shifts, or with no gap between them, is always open" {
  gate_hours: List<Shift> = each([], [Shift { opens: 600, closes: 600 + week }])
  expect passages(Scenario { ..gate_post([("T1", 1060)]), gate_hours }) == ["T1 1060-1090 shared"]
}

test "a permit that expires at the gate is renewed, and the gate isn't blamed for that time" {
  var scenario = gate_post([("T1", 1060)])
  scenario.approvals[0].valid_for = 400
  expect chain(scenario, "T1") == [
    "1060-1090 review entry",
    "1090-1490 gate_closed",
    "1490-1520 review entry renewal",
    "1520-1800 gate_closed",
  ]
  expect run(scenario).crossings[0].expiries
    == [Expiry { approval: "entry", at: 1490, still_deciding: [] }]
}

test "an expiry or a correction in the minute that the gate opens stops the truck" {
  var scenario = gate_post([("T1", 1060)])
  round = each("renewal", "rework")
  if round == "renewal" {
    scenario.approvals[0].valid_for = 710
  } else {
    scenario.trucks[0].corrections = [filing("invoice", 1800)]
  }

  expect passages(scenario) == ["T1 1060-1830 shared"]
  expect chain(scenario, "T1")
    == ["1060-1090 review entry", "1090-1800 gate_closed", "1800-1830 review entry {round}"]
}

test "a truck whose permit is only ever valid at night never leaves" {
  var scenario = gate_post([("T1", 0)])
  scenario.offices[0].hours = [Shift { opens: 0, closes: 60 }]
  scenario.approvals[0].valid_for = 100
  expect chain(scenario, "T1")
    == ["0-30 review entry", "30-130 gate_closed", "130-2880 office_closed entry renewal"]
}

test "a gate that only shuts after the run has ended changes nothing" (seed: u32) {
  scenario = with_lanes(invented_scenario(seed), seed)
  gate_hours: List<Shift> = [Shift { opens: 0, closes: scenario.until + 1 }]
  expect run(Scenario { ..scenario, gate_hours }) == run(scenario)
}
