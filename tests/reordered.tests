import random
import /borderpost { run }
import /src/report { Crossing }
import /src/scenario { Scenario }
import ./invented { invented_scenario }

// Shuffles each list whose order doesn't decide who is served first, which is all but the trucks
// and each cargo's approvals.
fn reordered(take scenario: Scenario, seed: Int) -> Scenario {
  var rng = random.new(seed), other = scenario
  rng.shuffle(edit other.offices)
  rng.shuffle(edit other.approvals)
  rng.shuffle(edit other.cargoes)
  for edit office in other.offices { rng.shuffle(edit office.hours) }
  for edit approval in other.approvals {
    rng.shuffle(edit approval.documents)
    rng.shuffle(edit approval.relies_on)
  }

  for edit truck in other.trucks {
    rng.shuffle(edit truck.lodged)
    rng.shuffle(edit truck.corrections)
  }

  other
}

// Leaves out the chain, whose ties do go by an approval's own lists, and any order that just
// follows the corrections'.
fn outcome(crossing: Crossing) -> Crossing {
  Crossing {
    ..crossing,
    chain: [],
    events: crossing.events.sorted_by(event => event.approval[..]),
    missed_corrections: crossing.missed_corrections.sorted_by(each => (each.at, each.document[..])),
  }
}

test "only the order of the trucks, and of a cargo's approvals, changes what happens" {
  set_time_limit(120s)
  for seed in 0..1500 {
    scenario = invented_scenario(seed)
    expect run(reordered(scenario, seed)).crossings.map(outcome)
      == run(scenario).crossings.map(outcome)
  }
}
