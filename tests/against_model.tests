// Runs invented scenarios through both the library and the model. comparison.tests says what has to
// agree, and variety.tests shows that these scenarios have enough going on.

import /src/calendar { week }
import /src/scenario { Scenario }
import ./comparison { expect_same_run }
import ./invented {
  delayed, hurried_scenario, invented_scenario, lengthy_scenario, with_gate, with_lanes,
}

// What's added to an invented scenario.
type Extras = plain | lanes | gate | lanes_and_gate

fn Extras.added_to(self, take scenario: Scenario, seed: Int) -> Scenario {
  match self {
    :plain => scenario
    :lanes => with_lanes(scenario, seed)
    :gate => with_gate(scenario, seed)
    :lanes_and_gate => with_gate(with_lanes(scenario, seed), seed)
  }
}

test "a scenario from any seed runs as it does in the model" (seed: u32) {
  for extras in Extras.all {
    expect_same_run(extras.added_to(invented_scenario(seed), seed))
  }
}

test "a fixed set of ordinary scenarios runs as it does in the model" {
  set_time_limit(120s)
  (extras, count): (Extras, Int) =
    each((:plain, 1500), (:lanes, 750), (:gate, 400), (:lanes_and_gate, 400))
  for seed in 0..count {
    expect_same_run(extras.added_to(invented_scenario(seed), seed))
  }
}

test "a rush, a run that's cut short and names that are listed twice go as they do in the model" {
  set_time_limit(120s)
  (extras, count): (Extras, Int) =
    each((:plain, 1000), (:lanes, 750), (:gate, 400), (:lanes_and_gate, 400))
  for seed in 0..count {
    expect_same_run(extras.added_to(hurried_scenario(seed), seed))
  }
}

test "a run in which a week ends goes as it does in the model, however late that is" {
  set_time_limit(120s)
  (extras, weeks): (Extras, Int) = each((:plain, 1), (:plain, 2), (:plain, 99_000), (:gate, 99_000))
  for seed in 0..300 {
    scenario = extras.added_to(invented_scenario(seed), seed)
    expect_same_run(delayed(scenario, weeks * week - seed % 100))
  }
}

test "stays, reviews and permits that last for weeks go as they do in the model" {
  set_time_limit(120s)
  (extras, count): (Extras, Int) = each((:plain, 60), (:gate, 20))
  for seed in 0..count {
    expect_same_run(extras.added_to(lengthy_scenario(seed), seed))
  }
}
