import /borderpost { run }
import /src/calendar { Shift }
import /src/scenario { Approval, Scenario, Truck }
import ./samples { filing, inspection, post_with, review, truck }
import ./summaries { chain }

expect chain(post_with([], [truck("A", 5)]), "A").is_empty()

test "work that ran alongside something slower is left out" {
  release = Approval { ..review("release", "customs", 5), relies_on: ["licence", "assay"] }
  approvals = [review("licence", "health", 10), review("assay", "standards", 40), release]
  expect chain(post_with(approvals, [truck("A", 0), truck("B", 3)]), "B")
    == ["3-40 officers_busy assay", "40-80 review assay", "80-85 review release"]
}

test "work that was done before the truck came is left out" {
  entry = Approval { ..review("entry", "customs", 30), documents: ["invoice"] }
  lorry = Truck { ..truck("A", 20), lodged: [filing("invoice", 0)] }
  expect chain(post_with([entry], [lorry]), "A") == ["20-30 review entry"]
}

test "a pause in a review is a wait, and not work" {
  var scenario = post_with([review("entry", "customs", 30)], [truck("A", 0)])
  scenario.offices[0].hours = [Shift { opens: 0, closes: 20 }, Shift { opens: 100, closes: 200 }]
  expect chain(scenario, "A")
    == ["0-20 review entry", "20-100 office_closed entry", "100-110 review entry"]
}

test "the yard is to blame only if a paper wasn't later still" {
  search = Approval { ..inspection("search", "customs", 30), documents: ["invoice"] }
  second = Truck { ..truck("B", 10), lodged: [filing("invoice", 29)] }
  var scenario = Scenario { ..post_with([search], [truck("A", 0), second]), yard_spaces: 1 }
  expect chain(scenario, "B") == ["10-30 yard_full A", "30-60 inspection search"]
  scenario.trucks[1].lodged[0].at = 31
  expect chain(scenario, "B") == ["10-31 document_late invoice", "31-61 inspection search"]
}

test "a truck that drives straight through isn't blamed for the full yard" {
  entry = Approval { ..review("entry", "customs", 10), documents: ["invoice"] }
  late = Truck { ..truck("late", 0), lodged: [filing("invoice", 90)] }
  cleared = Truck { ..truck("cleared", 20), lodged: [filing("invoice", 0)] }
  scenario = Scenario { ..post_with([entry], [late, cleared, truck("C", 30)]), yard_spaces: 1 }
  expect chain(scenario, "C") == ["30-100 yard_full late", "100-110 review entry"]
}

test "trucks that leave together are each blamed for one space" {
  trucks = [truck("A", 0), truck("B", 0), truck("C", 5), truck("D", 5)]
  var scenario = Scenario { ..post_with([review("entry", "customs", 10)], trucks), yard_spaces: 2 }
  scenario.approvals[0].documents = ["invoice"]
  scenario.offices[0].officers = 2
  expect run(scenario).crossings[2..].map(crossing => crossing.chain[0].subject) == ["A", "B"]
}

test "a renewal follows the office that was deciding when the permit expired" {
  licence = Approval { ..review("licence", "health", 10), valid_for: 80, renewal_minutes: 5 }
  var scenario = post_with([licence, review("assay", "standards", 100)], [truck("A", 0)])
  scenario.offices[1].hours = [Shift { opens: 0, closes: 60 }, Shift { opens: 200, closes: 260 }]
  expect chain(scenario, "A") == [
    "0-90 review assay",
    "90-200 office_closed licence renewal",
    "200-205 review licence renewal",
  ]
}

test "of two offices that were deciding when a permit expired, the slower is followed" {
  licence = Approval { ..review("licence", "health", 10), valid_for: 80, renewal_minutes: 50 }
  (assay, entry, slower) = each((100, 101, "entry"), (101, 100, "assay"), (100, 100, "assay"))
  approvals = [licence, review("assay", "standards", assay), review("entry", "customs", entry)]
  expect chain(post_with(approvals, [truck("A", 0)]), "A")
    == ["0-90 review {slower}", "90-140 review licence renewal"]
}

test "a renewal that cost no time is left out" {
  licence = Approval { ..review("licence", "health", 10), valid_for: 80, renewal_minutes: 5 }
  expect chain(post_with([licence, review("assay", "standards", 100)], [truck("A", 0)]), "A")
    == ["0-100 review assay"]
}

test "a correction shows as abandoned work and rework" {
  entry = Approval { ..review("entry", "customs", 30), documents: ["invoice"] }
  lorry = Truck { ..truck("A", 0), corrections: [filing("invoice", 20)] }
  expect chain(post_with([entry], [lorry]), "A")
    == ["0-20 abandoned_work entry", "20-50 review entry rework"]
}

test "a wait in one queue is split by its reasons" {
  approvals = [inspection("search", "customs", 30), inspection("sample", "health", 20)]
  var scenario = post_with(approvals, [truck("A", 0)])
  scenario.offices[1].hours = [Shift { opens: 5, closes: 40 }, Shift { opens: 100, closes: 200 }]
  expect chain(scenario, "A") == [
    "0-5 office_closed sample",
    "5-21 other_inspection sample",
    "21-40 closing_soon sample",
    "40-100 office_closed sample",
    "100-120 inspection sample",
  ]
}

test "a truck that hasn't left has a chain up to the end of the run" {
  var scenario = post_with([review("entry", "customs", 30)], [truck("A", 0)])
  scenario.until = 20
  expect chain(scenario, "A") == ["0-20 review entry"]
  scenario.yard_spaces = 1
  scenario.trucks.push(truck("B", 5))
  expect chain(scenario, "B") == ["5-20 yard_full"]
}

test "a document that's due after the run ends ties with all else that was never settled" {
  release = Approval {
    ..review("release", "customs", 5),
    documents: ["invoice", "bond"],
    relies_on: ["assay"],
  }

  bond = each(100, 101, 500)
  lorry = Truck { ..truck("A", 0), lodged: [filing("invoice", 101), filing("bond", bond)] }
  var scenario = post_with([review("assay", "standards", 10), release], [lorry])
  scenario.until = 100
  expect chain(scenario, "A") == ["0-100 document_late invoice"]
}

test "a document that's lodged in the run's last minute was settled, and doesn't tie" {
  release = Approval { ..review("release", "customs", 5), documents: ["invoice", "bond"] }
  lorry = Truck { ..truck("A", 0), lodged: [filing("invoice", 100), filing("bond", 101)] }
  expect chain(Scenario { ..post_with([release], [lorry]), until: 100 }, "A")
    == ["0-100 document_late bond"]
}
