// Adds up how long each lane's spaces stood empty while trucks were on the road.

import ./plan { Plan }
import ./report { Blockage, LaneUse }
import ./scenario { Problem }
import ./visit { Visit }

// Each space was idle throughout the blockages, except while a truck was parked in it.
pub fn lane_uses(plan: Plan, visits: [Visit], blockages: [Blockage]) -> List<LaneUse>
    fails Problem {
  if plan.areas.all(area => area.lane_name is none) { return [] }

  blocked = BlockedTime.of(blockages)
  var idle = plan.areas.map(area => i128(area.spaces) * blocked.before(plan.until))
  for visit in visits {
    entered = visit.dossier.entered else continue
    left = visit.dossier.departed else plan.until
    idle[visit.area] -= blocked.before(left) - blocked.before(entered)
  }

  var uses = List<LaneUse>()
  for index, area in plan.areas {
    lane = area.lane_name else continue
    minutes = Int.of(idle[index]) else {
      message = "the idle time of lane '{lane}' is {idle[index]}, which is too large to report"
      fail Problem { kind: :out_of_range, message }
    }

    uses.push(LaneUse { lane, idle: minutes })
  }

  uses
}

// `totals[n]` is how long the first n blockages lasted.
type BlockedTime { blockages: [Blockage], totals: List<Int> }

fn BlockedTime.of(blockages: [Blockage]) -> BlockedTime {
  var totals: List<Int> = [0]
  for index, blockage in blockages { totals.push(totals[index] + blockage.to - blockage.from) }
  BlockedTime { blockages, totals }
}

// How many of the minutes before this one were in a blockage.
fn BlockedTime.before(self, minute: Int) -> Int {
  ended = @blockages.partition_point(blockage => blockage.to <= minute)
  current = @blockages.get(ended) else return @totals[ended]
  @totals[ended] + max(minute - current.from, 0)
}
