import /borderpost { run }
import /src/calendar { Shift }
import /src/report { Blockage, Crossing, LaneUse }
import /src/scenario { Lane, Scenario }
import ./invented { invented_scenario }
import ./samples { filing, inspection, mixed_post }
import ./summaries { chain, departures, passages, refusal, story }

// One of the two spaces is for fuel, and the run lasts a day.
fn lane_post(arrivals: [(Str, Int)]) -> Scenario {
  Scenario { ..mixed_post(arrivals), until: 1440, lanes: [lane("green", "fuel", 1)] }
}

fn lane(name: Str, cargo: Str, spaces: Int) -> Lane { Lane { name, cargoes: [cargo], spaces } }

fn maize_and_fuel() -> Scenario { lane_post([("M1", 0), ("M2", 10), ("F1", 20)]) }

fn idle_times(scenario: Scenario) -> List<Int> { run(scenario).lanes.map(each => each.idle) }

fn refusal_of(lanes: [Lane]) -> Text { refusal(Scenario { ..maize_and_fuel(), lanes }) }

test "a truck belongs to its cargo's lane, which may list that twice" {
  var scenario = lane_post([("T1", 0), ("M1", 0), ("F1", 0)])
  scenario.lanes.push(Lane { name: "blue", cargoes: ["tea", "empty", "tea"], spaces: 0 })
  expect run(scenario).crossings.map(crossing => crossing.lane) == ["blue", none, "green"]
}

test "a lane needs a name of its own, and known cargoes that no other lane has" {
  green = lane("green", "fuel", 1)
  expect refusal_of([green, lane("", "tea", 0)]) == "out_of_range: the name of lane 2 is empty"
  expect refusal_of([green, lane("green", "tea", 0)])
    == "duplicate_name: more than one lane is called 'green'"
  expect refusal_of([lane("green", "feul", 1)])
    == "unknown_name: lane 'green' names an unknown cargo, 'feul'"
  expect refusal_of([green, lane("blue", "fuel", 0)])
    == "duplicate_name: cargo 'fuel' is in two lanes, 'green' and 'blue'"
  expect refusal_of([Lane { ..green, cargoes: [] }]) == "accepted"
}

test "reserved spaces can't be negative, or more than the yard has" {
  expect refusal_of([lane("green", "fuel", -1)])
    == "out_of_range: the number of spaces of lane 'green' is -1, and has to be at least 0"
  expect refusal_of([lane("green", "fuel", 3)])
    == "out_of_range: with lane 'green', more spaces are reserved than the yard's 2"
  expect refusal_of([lane("green", "fuel", 1), lane("blue", "maize", each(2, Int.max_value()))])
    == "out_of_range: with lane 'blue', more spaces are reserved than the yard's 2"
  expect refusal_of([lane("green", "fuel", 1), lane("blue", "maize", 1)]) == "accepted"
}

test "all the spaces can be reserved, so long as each truck may use one" {
  green = lane("green", "fuel", 2)
  stranded = "out_of_range: truck 'M1' could use no space, since all are reserved for other cargoes"
  expect refusal_of([green]) == stranded
  expect refusal_of([green, lane("blue", "maize", 0)]) == stranded
  expect refusal(Scenario { ..lane_post([("F1", 20)]), lanes: [green] }) == "accepted"
}

test "fuel passes the maize that's waiting, into its lane's space" {
  scenario = maize_and_fuel()
  report = run(scenario)
  expect passages(scenario) == ["M1 0-300 shared", "M2 300-600 shared", "F1 20-50 green"]
  expect chain(scenario, "M2") == ["10-300 yard_full M1", "300-600 review test"]
  expect report.blockages == [Blockage { from: 10, to: 300, longest_queue: 1 }]
  expect report.lanes == [LaneUse { lane: "green", idle: 260 }]
  expect run(Scenario { ..scenario, lanes: [] }).crossings[2].departed == 330
}

test "a truck takes a shared space if its lane's are taken, and keeps it" {
  scenario = lane_post([("F1", 0), ("F2", 5), ("T1", 10), ("F3", 15)])
  expect passages(scenario)
    == ["F1 0-30 green", "F2 5-60 shared", "T1 60-120 shared", "F3 30-90 green"]
  expect run(scenario).crossings[1].lane == "green"
  expect chain(scenario, "T1")[0] == "10-60 yard_full F2"
  expect chain(scenario, "F3")[0] == "15-30 yard_full F1"
  expect idle_times(scenario) == [0]
}

test "when both kinds of space come free, a lane's first truck takes the lane's" {
  var scenario = lane_post([("T1", 0), ("F1", 0), ("F2", 5), ("F3", 6), ("T2", 7)])
  scenario.offices[0].officers = 2
  expect passages(scenario)[2..] == ["F2 30-60 green", "F3 30-60 shared", "T2 60-90 shared"]
}

test "driving straight through takes a space that the truck may use" {
  var scenario = lane_post([("M1", 0), ("M2", 10), ("E1", 20)])
  expect passages(scenario)[2] == "E1 600-600 shared" and idle_times(scenario) == [590]
  scenario.lanes[0].cargoes.push("empty")
  expect passages(scenario)[2] == "E1 20-20 green" and idle_times(scenario) == [290]
}

test "a truck that never entered took no lane's space" {
  crossing =
    run(Scenario { ..lane_post([("F1", 0), ("F2", 0), ("F3", 0)]), until: 29 }).crossings[2]
  expect crossing.entered is none and crossing.lane == "green" and crossing.space_lane is none
}

test "each of a lane's spaces counts toward its idle time, up to the end of the run" {
  var scenario = Scenario { ..maize_and_fuel(), until: 200 }
  scenario.lanes.push(lane("blue", "tea", 0))
  expect passages(scenario)[1] == "M2 never entered"
  expect idle_times(scenario) == [160, 0]
  scenario.yard_spaces = 5
  scenario.lanes[1].spaces = 3
  expect idle_times(scenario) == [160, 570]
}

test "an idle time is exact for as long as it fits, and is refused after that" {
  spaces = 1 << 40
  var scenario = Scenario { ..lane_post([("M1", 0), ("M2", 0)]), yard_spaces: spaces + 1 }
  scenario.lanes[0].spaces = spaces
  scenario.approvals[1].minutes = 1_000_000_000
  scenario.until = (1 << 23) - 1
  expect idle_times(scenario) == [Int.max_value() - spaces + 1]
  scenario.until += 1
  expect refusal(scenario)
    == "out_of_range: the idle time of lane 'green' is 9223372036854775808, which is too large to report"
}

fn with_priority(take scenario: Scenario, yard_spaces: Int) -> Scenario {
  var changed = Scenario { ..scenario, yard_spaces }
  changed.lanes[0].is_priority = true
  changed
}

test "priority counts for nothing on the road" {
  var scenario = with_priority(lane_post([("T1", 0), ("T2", 5), ("F1", 10)]), yard_spaces: 1)
  scenario.lanes[0].spaces = 0
  expect run(scenario).crossings.map(crossing => crossing.entered) == [0, 30, 60]
}

test "priority work goes ahead of older work, without interrupting any, and so does its rework" {
  var scenario =
    with_priority(lane_post([("T1", 0), ("T2", 5), ("F1", 10), ("F2", 40)]), yard_spaces: 4)
  expect departures(scenario) == [30, 120, 60, 90]
  expect chain(scenario, "T2") == ["5-90 officers_busy entry", "90-120 review entry"]
  scenario.trucks[2].corrections = [filing("invoice", 45)]
  expect departures(scenario) == [30, 135, 105, 75]
}

test "papers that are lodged ahead have priority, but no officer is kept for those that are late" {
  var scenario = with_priority(lane_post([("T1", 0), ("T2", 5), ("F1", 200)]), yard_spaces: 4)
  scenario.trucks[2].lodged = [filing("invoice", 30)]
  expect departures(scenario) == [30, 90, 200]
  scenario.trucks[2].arrives = 10
  scenario.trucks[2].lodged = [filing("invoice", 31)]
  expect departures(scenario) == [30, 60, 90]
}

test "all priority lanes are equal" {
  var scenario =
    with_priority(lane_post([("F1", 0), ("T1", 5), ("F2", 6), ("T2", 7)]), yard_spaces: 4)
  scenario.lanes.push(Lane { ..lane("blue", "tea", 0), is_priority: true })
  expect departures(scenario) == [30, 60, 90, 120]
}

test "an ordinary inspection joins another only with an officer that's left over" {
  var scenario = lane_post([("M1", 0), ("F1", 10)])
  for edit office in scenario.offices { office.hours = [Shift { opens: 480, closes: 1440 }] }
  scenario.approvals += [
    inspection("search", "customs", 30),
    inspection("sampling", "standards", 20),
  ]
  scenario.cargoes[0].approvals = ["search"]
  scenario.cargoes[2].approvals = ["sampling", "search"]
  expect departures(scenario) == [510, 540]
  expect chain(scenario, "M1")[1] == "480-510 joint_inspection search"

  scenario = with_priority(scenario, yard_spaces: 2)
  expect departures(scenario) == [540, 510]
  expect story(scenario, "M1")
    == ["480 sampling started", "500 sampling granted", "510 search started", "540 search granted"]
}

test "lanes that reserve nothing, and all have the same rank, change no truck's crossing" (
  seed: u32,
) {
  scenario = invented_scenario(seed)
  is_priority = each(false, true)
  lanes = scenario.cargoes.map(cargo => Lane { ..lane(cargo.name, cargo.name, 0), is_priority })
  expect run(Scenario { ..scenario, lanes }).crossings.map(each => Crossing { ..each, lane: none })
    == run(scenario).crossings
}
