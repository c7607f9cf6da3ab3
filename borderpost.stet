// Simulates trucks and their papers at a border post that two countries share.

import ./src/crossing { accounts_for_stay, crossing_of }
import ./src/plan { Plan }
import ./src/post { Post }
import ./src/report { Report }
import ./src/rules { has_known_cargo, is_required, left_with }
import ./src/scenario { Problem, Scenario }

// Runs a scenario to its end. The same scenario always gives the same report.
export fn run(scenario: Scenario) -> Report fails Problem {
  // Each truck has its crossing, in the scenario's order.
  claim if succeeds {
    result.crossings.size == scenario.trucks.size and every index, truck in scenario.trucks {
      result.crossings[index].truck == truck.name
        and result.crossings[index].arrived == truck.arrives
    }
  }

  // A truck leaves only when every approval required for its cargo is valid at that moment.
  claim if succeeds {
    every index, truck in scenario.trucks {
      has_known_cargo(scenario, truck) and every approval in scenario.approvals {
        if is_required(scenario, truck, approval) { left_with(result.crossings[index], approval) }
      }
    }
  }

  // The waits and work in each truck's chain add up to its whole stay.
  claim if succeeds {
    every crossing in result.crossings { accounts_for_stay(crossing, scenario.until) }
  }

  plan = Plan.of(scenario)
  post = Post.after(plan)
  Report {
    crossings: post.visits.map(visit => crossing_of(post, visit, scenario.until)),
    blockages: post.yard.blockages(scenario.until),
  }
}
