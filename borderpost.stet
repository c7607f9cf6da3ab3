// Simulates trucks and their papers at a border post that two countries share.

import ./src/crossing { crossing_of }
import ./src/idle { lane_uses }
import ./src/plan { Plan }
import ./src/post { Post }
import ./src/proofs/bridge { staff_is_kept, trucks_keep_rules }
import ./src/proofs/lanes { lanes_are_kept, yard_is_kept }
import ./src/report { Report }
import ./src/rules
import ./src/scenario { Problem, Scenario }

// Runs a scenario to its end. The same scenario always gives the same report.
export fn run(scenario: Scenario) -> Report fails Problem {
  // Each truck has its crossing, in the scenario's order.
  claim if succeeds {
    result.crossings.size == scenario.trucks.size and every index, truck in scenario.trucks {
      result.crossings[index].truck == truck.name
        and result.crossings[index].arrived == truck.arrives
    }
  }

  // A truck leaves only when every approval required for its cargo is valid at that moment.
  claim if succeeds {
    every index, truck in scenario.trucks {
      rules.has_known_cargo(scenario, truck) and every approval in scenario.approvals {
        if rules.is_required(scenario, truck, approval) {
          rules.left_with(result.crossings[index], approval)
        }
      }
    }
  }

  // Each permit comes from work that's in the events, and an approval that's granted is only done
  // again if it's reopened or runs out.
  claim if succeeds {
    every crossing in result.crossings { rules.earns_permits(scenario, crossing) }
  }

  // Correcting a document reopens exactly the approvals that depend on it, in that minute. No truck
  // ends its stay with a permit that rests on a document as it was before.
  claim if succeeds {
    every index, truck in scenario.trucks {
      rules.keeps_corrections(scenario, truck, result.crossings[index])
    }
  }

  // A correction is reported as missed if, and only if, it came after the truck had left.
  claim if succeeds {
    every index, truck in scenario.trucks {
      rules.lists_missed_corrections(truck, result.crossings[index])
    }
  }

  // The waits and work in each truck's chain add up to its whole stay.
  claim if succeeds {
    every crossing in result.crossings { rules.accounts_for_stay(crossing, scenario.until) }
  }

  // Each truck belongs to its cargo's lane, and a reserved space holds only its own lane's trucks.
  claim if succeeds {
    every index, truck in scenario.trucks {
      rules.names_lane(scenario, truck, result.crossings[index])
        and rules.parks_in_lane(result.crossings[index])
    }
  }

  // Neither the yard nor any part of it holds more trucks than it has spaces. A space that a
  // waiting truck may use never stands empty, or goes to a truck behind it.
  claim if succeeds {
    rules.fills_yard(scenario, result.crossings)
      and rules.enters_in_turn(result.crossings)
      and every crossing in result.crossings { rules.passes_through_yard(crossing, scenario.until) }
  }

  // No office has more approvals in hand than it has officers.
  claim if succeeds {
    every office in scenario.offices { rules.is_within_staff(scenario, result.crossings, office) }
  }

  // No office works while it's closed.
  claim if succeeds {
    every crossing in result.crossings { rules.works_in_hours(scenario, crossing) }
  }

  // A chain says that an office was closed in just the minutes that it was, and so shows no work
  // then.
  claim if succeeds {
    every crossing in result.crossings {
      every link in crossing.chain { rules.shows_hours(link, scenario.offices) }
    }
  }

  // No truck leaves while the gate is shut.
  claim if succeeds {
    every crossing in result.crossings {
      rules.left_by_open_gate(crossing.departed, scenario.gate_hours)
    }
  }

  // A chain only blames the gate for minutes when it was shut, and the truck was in the yard.
  claim if succeeds {
    every crossing in result.crossings {
      every link in crossing.chain {
        rules.shows_gate(link, crossing.entered, scenario.gate_hours)
      }
    }
  }

  plan = Plan.of(scenario)
  post = Post.after(plan)
  crossings = post.visits.map(visit => crossing_of(post, visit, plan.areas, scenario.until))
  blockages = post.yard.blockages(scenario.until)
  lanes = lane_uses(plan, post.visits, blockages)

  // These carry what's proved of the post over to the claims above.
  proof trucks_keep_rules(crossings, post.visits, scenario)
  proof lanes_are_kept(crossings, post.visits, plan.areas, scenario)
  proof yard_is_kept(crossings, post.visits, plan.areas, scenario)
  proof post.stays_staffed(scenario.until + 1)
  proof staff_is_kept(crossings, post.visits, post.desks, scenario)
  Report { crossings, blockages, lanes }
}
