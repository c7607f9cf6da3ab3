// Simulates trucks and their papers at a border post that two countries share.

import ./src/bridge
import ./src/crossing { accounts_for_stay, crossing_of }
import ./src/plan { Plan }
import ./src/post { Post }
import ./src/report { Report }
import ./src/rules {
  has_known_cargo, is_required, left_with, keeps_corrections, lists_missed_corrections,
}
import ./src/scenario { Problem, Scenario }

// Runs a scenario to its end. The same scenario always gives the same report.
export fn run(scenario: Scenario) -> Report fails Problem {
  // Each truck has its crossing, in the scenario's order.
  claim if succeeds {
    result.crossings.size == scenario.trucks.size and every index, truck in scenario.trucks {
      result.crossings[index].truck == truck.name
        and result.crossings[index].arrived == truck.arrives
    }
  }

  // A truck leaves only when every approval required for its cargo is valid at that moment.
  claim if succeeds {
    every index, truck in scenario.trucks {
      has_known_cargo(scenario, truck) and every approval in scenario.approvals {
        if is_required(scenario, truck, approval) { left_with(result.crossings[index], approval) }
      }
    }
  }

  // Correcting a document reopens exactly the approvals that depend on it, in that minute. No truck
  // ends its stay with a permit that rests on a document as it was before.
  claim if succeeds {
    every index, truck in scenario.trucks {
      keeps_corrections(scenario, truck, result.crossings[index])
    }
  }

  // A correction is reported as missed if, and only if, it came after the truck had left.
  claim if succeeds {
    every index, truck in scenario.trucks {
      lists_missed_corrections(truck, result.crossings[index])
    }
  }

  // The waits and work in each truck's chain add up to its whole stay.
  claim if succeeds {
    every crossing in result.crossings { accounts_for_stay(crossing, scenario.until) }
  }

  plan = Plan.of(scenario)
  post = Post.after(plan)
  crossings = post.visits.map(visit => crossing_of(post, visit, scenario.until))
  prove every index, truck in scenario.trucks {
    keeps_corrections(scenario, truck, crossings[index])
  } by {
    bridge.corrections_are_kept(crossings[index], post.visits[index], truck, scenario)
  }

  Report { crossings, blockages: post.yard.blockages(scenario.until) }
}
