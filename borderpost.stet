// Simulates trucks and their papers at a border post that two countries share.

import ./src/crossing { crossing_of }
import ./src/plan { Plan }
import ./src/post { Post }
import ./src/report { Report }
import ./src/scenario { Problem, Scenario }

// Runs a scenario to its end. The same scenario always gives the same report.
export fn run(scenario: Scenario) -> Report fails Problem {
  plan = Plan.of(scenario)
  post = Post.after(plan)
  Report {
    crossings: post.visits.map(visit => crossing_of(post, visit, scenario.until)),
    blockages: post.yard.blockages(scenario.until),
  }
}
