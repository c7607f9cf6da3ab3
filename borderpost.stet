// Simulates trucks and their papers at a border post that two countries share.

import ./src/crossing { accounts_for_stay, crossing_of }
import ./src/plan { Plan }
import ./src/post { Post }
import ./src/report { Report }
import ./src/scenario { Problem, Scenario }

// Runs a scenario to its end. The same scenario always gives the same report.
export fn run(scenario: Scenario) -> Report fails Problem {
  // The waits and work in each truck's chain add up to its whole stay.
  claim if succeeds {
    every crossing in result.crossings { accounts_for_stay(crossing, scenario.until) }
  }

  plan = Plan.of(scenario)
  post = Post.after(plan)
  Report {
    crossings: post.visits.map(visit => crossing_of(post, visit, scenario.until)),
    blockages: post.yard.blockages(scenario.until),
  }
}
