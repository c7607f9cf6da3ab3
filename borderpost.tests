import ./src/calendar { Shift, week }
import ./src/report { Blockage, Crossing, Expiry, Permit }
import ./src/scenario { Approval, Filing, Truck }
import ./tests/samples { filing, inspection, post_with, review, truck }
import ./tests/summaries { departures, story }

expect run(post_with([], [])) == Report { crossings: [], blockages: [] }
expect departures(post_with([], [truck("A", 7)])) == [7]

test "an office serves whoever has waited longest, and then goes by the list" {
  var scenario =
    post_with([review("entry", "customs", 10)], [truck("A", 5), truck("B", 0), truck("C", 0)])

  expect departures(scenario) == [30, 10, 20]
  scenario.offices[0].officers = 2
  expect departures(scenario) == [20, 10, 10]
}

test "a tie between one truck's approvals goes by its cargo's list, and by no other" {
  relies_on: List<Text> = each(["entry", "bond"], ["bond", "entry"])
  release = Approval { ..review("release", "health", 10), relies_on }
  approvals = [release, review("entry", "customs", 10), review("bond", "customs", 10)]
  expect story(post_with(approvals, [truck("A", 0)]), "A")[0] == "0 entry started"
}

test "papers move ahead of their truck, or behind it" {
  entry = Approval { ..review("entry", "customs", 10), documents: ["invoice"] }
  early = Truck { ..truck("early", 100), lodged: [filing("invoice", 0)] }
  late = Truck { ..truck("late", 100), lodged: [filing("invoice", 500)] }
  expect departures(post_with([entry], [early, late, truck("carried", 100)])) == [100, 510, 110]
}

test "a truck that waits for a paper blocks the yard, even for one that's cleared" {
  entry = Approval { ..review("entry", "customs", 10), documents: ["invoice"] }
  late = Truck { ..truck("late", 0), lodged: [filing("invoice", 500)] }
  cleared = Truck { ..truck("cleared", 100), lodged: [filing("invoice", 0)] }
  scenario = Scenario { ..post_with([entry], [late, cleared]), yard_spaces: 1 }
  expect departures(scenario) == [510, 510]
  expect run(scenario).blockages == [Blockage { from: 100, to: 510, longest_queue: 1 }]
}

test "a review pauses at closing time, and an inspection waits for an opening that it fits" {
  var scenario = post_with([review("entry", "customs", 30)], [truck("A", 71)])
  scenario.offices[0].hours = [Shift { opens: 0, closes: 100 }]
  expect departures(scenario) == [week + 1]
  scenario.approvals[0].is_inspection = true
  expect departures(scenario) == [week + 30]
  scenario.trucks[0].arrives = 70
  expect departures(scenario) == [100]
}

test "a permit that expires in the minute that the last approval is granted has to be renewed" {
  licence = Approval { ..review("licence", "health", 10), valid_for: 90, renewal_minutes: 5 }
  scenario = post_with([licence, review("assay", "standards", 100)], [truck("A", 0)])
  crossing = run(scenario).crossings[0]
  expect crossing.departed == 105
  expect crossing.permits == [
    Permit { approval: "licence", granted: 105, expires: 195 },
    Permit { approval: "assay", granted: 100, expires: none },
  ]
}

test "an expiry names the approvals that were being decided, and not those waiting on them" {
  licence = Approval { ..review("licence", "health", 10), valid_for: 90 }
  release = Approval { ..review("release", "customs", 10), relies_on: ["assay"] }
  scenario = post_with([licence, review("assay", "standards", 100), release], [truck("A", 0)])
  expect run(scenario).crossings[0].expiries
    == [Expiry { approval: "licence", at: 100, still_deciding: ["assay"] }]
}

test "an approval leaves its queue when one that it relies on expires" {
  licence = Approval { ..review("licence", "health", 10), valid_for: 85 }
  release = Approval { ..review("release", "customs", 10), relies_on: ["licence"] }
  var scenario = post_with([licence, release], [truck("A", 0)])
  scenario.offices[0].hours = [Shift { opens: 100, closes: 200 }]
  expect story(scenario, "A") == [
    "0 licence started",
    "10 licence granted",
    "95 licence expired",
    "95 licence started",
    "105 licence granted",
    "105 release started",
    "115 release granted",
  ]
}

test "a truck whose permits are never valid together is still there when the run ends" {
  day = Approval { ..review("day", "customs", 10), valid_for: 100 }
  night = Approval { ..review("night", "health", 10), valid_for: 100 }
  var scenario = post_with([day, night], [truck("A", 0)])
  scenario.offices[0].hours = [Shift { opens: 0, closes: 60 }]
  scenario.offices[1].hours = [Shift { opens: 600, closes: 660 }]
  crossing = run(scenario).crossings[0]
  expect crossing.departed is none and crossing.stay == scenario.until
}

test "a truck can leave in the run's last minute" {
  scenario = post_with([review("entry", "customs", 10)], [truck("A", 0)])
  expect departures(Scenario { ..scenario, until: 10 }) == [10]
  expect run(Scenario { ..scenario, until: 9 }).crossings[0].departed is none
}

test "inspections are combined when their officers are free together" {
  approvals = [inspection("search", "customs", 30), inspection("sample", "health", 20)]
  scenario = post_with(approvals, [truck("A", 0)])
  expect departures(scenario) == [30]
  expect story(scenario, "A")[..2] == ["0 search started_jointly", "0 sample started_jointly"]
}

test "an officer who comes a minute late has to inspect afterward" {
  approvals = [inspection("search", "customs", 30), inspection("sample", "health", 20)]
  var scenario = post_with(approvals, [truck("A", 0)])
  scenario.offices[1].hours = [Shift { opens: 1, closes: 100 }]
  expect departures(scenario) == [50]
}

test "one office needs two officers to combine two inspections" {
  approvals = [inspection("search", "customs", 30), inspection("seals", "customs", 20)]
  var scenario = post_with(approvals, [truck("A", 0)])
  expect departures(scenario) == [50]
  scenario.offices[0].officers = 2
  expect departures(scenario) == [30]
}

test "an officer joins an inspection ahead of older work" {
  approvals = [
    inspection("search", "customs", 30),
    Approval { ..review("licence", "health", 10), documents: ["invoice"] },
    Approval { ..inspection("sample", "health", 20), documents: ["certificate"] },
  ]

  lodged: List<Filing> = [filing("invoice", 5), filing("certificate", 8)]
  var scenario = post_with(approvals, [Truck { ..truck("A", 0), lodged }])
  for edit office in scenario.offices { office.hours = [Shift { opens: 10, closes: 100 }] }
  expect story(scenario, "A")[..2] == ["10 search started_jointly", "10 sample started_jointly"]
}

// Uncorrected, the licence is granted at 10, the release at 20 and the assay at 100.
fn corrected(document: Str, at: Int) -> Crossing {
  approvals = [
    Approval { ..review("licence", "health", 10), documents: ["invoice"], renewal_minutes: 1 },
    Approval { ..review("release", "customs", 10), relies_on: ["licence"], documents: ["bond"] },
    Approval { ..review("assay", "standards", 100), documents: ["certificate"] },
  ]

  lorry = Truck { ..truck("A", 0), corrections: [filing(document, at)] }
  run(post_with(approvals, [lorry])).crossings[0]
}

fn reopened(crossing: Crossing) -> List<Text> {
  crossing.events.filter(event => event.kind is :reopened).map(event => event.approval)
}

test "a correction reopens what reads the document and what relies on that, and nothing else" {
  expect reopened(corrected("invoice", 95)) == ["licence", "release"]
  expect reopened(corrected("bond", 95)) == ["release"]
  expect reopened(corrected("bond", 5)).is_empty()
  expect corrected("invoice", 95).permits.map(permit => permit.granted) == [105, 115, 100]
}

test "a correction abandons work, up to the minute that the truck would have left" {
  expect corrected("certificate", 50).departed == 150
  expect corrected("certificate", 100).departed == 200
  expect corrected("certificate", 100).missed_corrections.is_empty()
  expect corrected("certificate", 101).departed == 100
  expect corrected("certificate", 101).missed_corrections == [filing("certificate", 101)]
}

test "correcting a document that the driver still has starts no work" {
  entry = Approval { ..review("entry", "customs", 10), documents: ["invoice"] }
  lorry = Truck { ..truck("A", 100), corrections: [filing("invoice", 0)] }
  expect departures(post_with([entry, review("visa", "health", 50)], [lorry])) == [150]
}
