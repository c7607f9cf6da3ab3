import ./calendar { Shift, week }
import ./scenario { Approval }
import /tests/samples { filing, inspection, post_with, review, truck }
import /tests/summaries { refusal }

fn sample() -> Scenario {
  release = Approval { ..review("release", "customs", 10), relies_on: ["search"] }
  search = Approval { ..inspection("search", "health", 30), documents: ["invoice"] }
  post_with([release, search], [truck("A", 0)])
}

// What the sample is refused with after a change.
fn refusal_after(change: fn(edit Scenario)) -> Text {
  var changed = sample()
  change(edit changed)
  refusal(changed)
}

test "a step comes after those that it relies on" {
  steps = Plan.of(sample()).trips[0].procedure.steps
  expect steps.map(step => step.name) == ["search", "release"]
  expect steps[1].relies_on == [0] and steps[0].office == 1
}

test "a name has to be unique" {
  expect refusal_after((edit s) => s.trucks.push(truck("A", 5)))
    == "duplicate_name: more than one truck is called 'A'"
  expect refusal_after((edit s) => {
    s.trucks[0].lodged = [filing("invoice", 1), filing("invoice", 2)]
  }) == "duplicate_name: more than one lodged document of truck 'A' is called 'invoice'"
}

test "a name has to be known" {
  expect refusal_after((edit s) => { s.trucks[0].cargo = "tee" })
    == "unknown_name: truck 'A' names an unknown cargo, 'tee'"
  expect refusal_after((edit s) => { s.approvals[0].office = "police" })
    == "unknown_name: approval 'release' names an unknown office, 'police'"
  expect refusal_after((edit s) => s.approvals[0].relies_on.push("visa"))
    == "unknown_name: approval 'release' names an unknown approval, 'visa'"
  expect refusal_after((edit s) => s.trucks[0].corrections.push(filing("invoce", 0)))
    == "unknown_name: truck 'A' files 'invoce', which no approval reads"
  expect refusal_after((edit s) => s.trucks[0].lodged.push(filing("invoce", 0)))
    == "unknown_name: truck 'A' files 'invoce', which no approval reads"
}

test "an approval that could never be granted is refused" {
  expect refusal_after((edit s) => s.approvals[1].relies_on.push("release"))
    == "never_grantable: approvals rely on each other: release, search"
  expect refusal_after((edit s) => s.approvals[1].relies_on.push("search"))
    == "never_grantable: approvals rely on each other: search"
  expect refusal_after((edit s) => { s.cargoes[0].approvals = ["release"] })
    == "never_grantable: cargo 'tea' doesn't require 'search', which one of its approvals relies on"
  expect refusal_after((edit s) => s.offices[0].hours.clear())
    == "never_grantable: office 'customs' never opens"
  expect refusal_after((edit s) => { s.offices[1].hours = [Shift { opens: 0, closes: 29 }] })
    .starts_with("never_grantable: approval 'search' is an inspection")
  expect refusal_after((edit s) => { s.offices[1].hours = [Shift { opens: 0, closes: 30 }] })
    == "accepted"
}

test "every number has a range" {
  number = each(Int.min_value(), -1, Int.max_value())
  field = each(0..10)
  answer = refusal_after((edit s) => match field {
    0 => s.until = number
    1 => s.yard_spaces = number
    2 => s.offices[0].officers = number
    3 => s.offices[0].hours[0].opens = number
    4 => s.offices[0].hours[0].closes = number
    5 => s.approvals[0].minutes = number
    6 => s.approvals[0].valid_for = number
    7 => s.approvals[0].renewal_minutes = number
    8 => s.trucks[0].arrives = number
    else => s.trucks[0].lodged = [filing("invoice", number)]
  })

  expect answer.starts_with("out_of_range: ") and answer.contains(" is {number}, ")
}

// Expects a number to be accepted at both ends of its range, and refused just beyond them.
fn expect_range(least: Int, most: Int, set: fn(edit Scenario, Int)) {
  for number in [least, most] {
    expect refusal_after((edit s) => set(edit s, number)) == "accepted"
  }

  for number in [least - 1, most + 1] {
    answer = refusal_after((edit s) => set(edit s, number))
    expect answer.starts_with("out_of_range: ") and answer.contains(" is {number}, ")
  }
}

test "each time is accepted up to the very ends of its range" {
  billion = 1_000_000_000
  expect_range(0, billion, (edit s, n) => { s.until = n })
  expect_range(0, 20_160, (edit s, n) => { s.trucks[0].arrives = n })
  expect_range(0, billion, (edit s, n) => { s.trucks[0].lodged = [filing("invoice", n)] })
  expect_range(0, billion, (edit s, n) => { s.trucks[0].corrections = [filing("invoice", n)] })
  expect_range(1, billion, (edit s, n) => {
    s.approvals[0].minutes = n
    s.approvals[0].renewal_minutes = 1  // Otherwise the renewal would be refused too.
  })

  expect_range(1, billion, (edit s, n) => { s.approvals[0].renewal_minutes = n })
  expect_range(1, billion, (edit s, n) => { s.approvals[0].valid_for = n })
  expect_range(0, 10_079, (edit s, n) => {
    s.offices[0].hours = [Shift { opens: n, closes: n + 1 }]
  })

  expect_range(6, 10_085, (edit s, n) => { s.offices[0].hours = [Shift { opens: 5, closes: n }] })
}

test "a yard needs a space, and a truck has to arrive before the run ends" {
  expect refusal_after((edit s) => { s.yard_spaces = 0 })
    == "out_of_range: the number of yard spaces is 0, and has to be at least 1"
  expect refusal_after((edit s) => { s.trucks[0].arrives = 20_161 })
    == "out_of_range: the arrival of truck 'A' is 20161, and has to be at most 20160"
}

test "a ring of approvals is refused even if no cargo requires them" {
  expect refusal_after((edit s) => {
    s.approvals[1].relies_on.push("release")
    s.cargoes[0].approvals.clear()
  }) == "never_grantable: approvals rely on each other: release, search"
}

test "an inspection's renewal has to fit an opening only if the permit can expire" {
  (valid_for, expected) = each((some(60), "never_grantable: approval 'search'"), (none, "accepted"))
  answer = refusal_after((edit s) => {
    s.offices[1].hours = [Shift { opens: 0, closes: 30 }]
    s.approvals[1].renewal_minutes = 31
    s.approvals[1].valid_for = valid_for
  })

  expect answer.starts_with(expected)
}

test "the gate keeps its shifts each week, and is always open if it has none" {
  minutes = [359, 360, 1079, 1080, week + 360]
  var scenario = sample()
  expect minutes.all(minute => Plan.of(scenario).gate.is_open(minute))
  scenario.gate_hours = [Shift { opens: 360, closes: 1080 }]
  expect minutes.filter(minute => Plan.of(scenario).gate.is_open(minute)) == [360, 1079, week + 360]
}

test "a gate shift is refused as an office's is, naming the gate" {
  expect refusal_after((edit s) => { s.gate_hours = [Shift { opens: 600, closes: 600 }] })
    == "out_of_range: a closing time of the gate is 600, and has to be at least 601"

  opens = each(Int.min_value(), -1, 0, 600, week - 1, week, Int.max_value())
  closes = each(Int.min_value(), 0, 601, week, week + 600, week + 601, Int.max_value())
  shifts: List<Shift> = [Shift { opens: 0, closes: 60 }, Shift { opens, closes }]
  expect refusal_after((edit s) => { s.gate_hours = shifts })
    == refusal_after((edit s) => { s.offices[0].hours = shifts })
      .replace("office 'customs'", "the gate")
}
