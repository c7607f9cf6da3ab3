import ./plan { Plan }
import ./scenario { Approval, Truck }
import /tests/samples { filing, inspection, post_with, review, truck }

const licence = 0
const search = 1
const release = 2

// A truck that arrives at 100, and whose invoice is lodged at 20.
fn sample() -> Dossier {
  approvals = [
    Approval { ..review("licence", "standards", 10), documents: ["invoice"], valid_for: 50 },
    Approval { ..inspection("search", "health", 10), documents: ["manifest"] },
    Approval { ..review("release", "customs", 10), relies_on: ["licence"] },
  ]

  lorry = Truck { ..truck("A", 100), lodged: [filing("invoice", 20)] }
  Dossier.new(Plan.of(post_with(approvals, [lorry])).trips[0])
}

fn Dossier.grant(edit self, index: Size, now: Int) {
  @move_to(index, :working(Work { ends: now }))
  expect not @grant_if_done(index, now - 1)
  expect @grant_if_done(index, now)
}

test "a step waits for its documents, the truck and the approvals that it relies on" {
  var dossier = sample()
  expect not dossier.is_ready(licence, 19) and dossier.is_ready(licence, 20)
  expect not dossier.is_ready(search, 100) and not dossier.is_ready(release, 100)

  dossier.enter_yard(100)
  dossier.grant(licence, 100)
  expect dossier.is_ready(search, 100)
  expect dossier.is_ready(release, 149) and not dossier.is_ready(release, 150)
}

test "a truck can leave in a permit's last minute, and not in the next" {
  var dossier = sample()
  dossier.enter_yard(100)
  for index in [licence, search, release] {
    expect not dossier.close_if_cleared(100)
    dossier.grant(index, 100)
  }

  now = each(149, 150)
  expect dossier.close_if_cleared(now) == (now == 149)
}

test "a cleared truck still has to pass through the yard" {
  var dossier = sample()
  for index in [licence, search, release] { dossier.grant(index, 100) }
  expect not dossier.close_if_cleared(100)
}

test "a permit that expires before its truck arrives is renewed on arrival" {
  var dossier = sample()
  dossier.grant(licence, 30)
  expect not dossier.expire_if_due(licence, 79)
  expect dossier.expire_if_due(licence, 80)
  expect dossier.progress[licence] == Progress { stage: :blocked, round: :renewal }
  expect not dossier.is_ready(licence, 99) and dossier.is_ready(licence, 100)
}
