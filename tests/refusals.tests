import random
import /src/calendar { Shift, week }
import /src/scenario { Approval, Scenario }
import ./model { Model }
import ./samples { post_with, review, truck }
import ./summaries { refusal }

// One truck needs a search, from an office whose openings are about as long as that. Another office
// keeps the truck until the run ends, so a search that expires is due for renewal.
fn lone_search(seed: Int) -> Scenario {
  var rng = random.new(seed)
  search = Approval {
    name: "search",
    office: "customs",
    minutes: 1 + rng.below(8),
    is_inspection: rng.below(4) > 0,
    valid_for: if rng.below(2) == 0 { none } else { 1 + rng.below(20) },
    renewal_minutes: if rng.below(3) == 0 { none } else { 1 + rng.below(12) },
  }

  var scenario = post_with([search, review("assay", "standards", 4 * week)], [truck("A", 0)])
  scenario.until = 3 * week
  scenario.offices[0].hours = List.filled_by(1 + rng.below(3), _ => {
    opens = (rng.below(16) - 8).floor_mod(week)
    Shift { opens, closes: opens + 1 + rng.below(6) }
  })

  scenario
}

// Hours repeat, so what has had an office to itself for over a week will never be started.
fn waits_for_good(scenario: Scenario) -> Bool {
  Model.after(scenario).case_of(0, "search").ready_since is some(since)
    and scenario.until - since > week
}

test "an approval is refused for its office's hours just if a truck would wait for it for good" {
  set_time_limit(120s)
  var refusals = 0
  for seed in 0..200 {
    scenario = lone_search(seed)
    if waits_for_good(scenario) {
      expect refusal(scenario).starts_with("never_grantable: ")
      refusals += 1
    } else {
      expect refusal(scenario) == "accepted"
    }
  }

  expect 40 <= refusals <= 160
}
