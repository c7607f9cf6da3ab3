// Turns a finished visit into what the planner is told about it.

import ./areas { Area }
import ./chain { chain_of, follows_hours }
import ./dossier { Dossier, is_permit_for }
import ./post { Post }
import ./procedure { Step }
import ./report { Crossing, Permit }
import ./rules { accounts_for_stay, shows_gate }
import ./visit { Visit }

// There's a permit for each step, and all are valid at `moment`.
spec fn clears(permits: [Permit], steps: [Step], moment: Int) -> Bool {
  permits.size == steps.size
    and every index, step in steps { is_permit_for(permits[index], step, moment) }
}

// Each permit is one that the dossier shows as granted.
spec fn are_granted(permits: [Permit], dossier: Dossier) -> Bool {
  every permit in permits {
    any index, step in dossier.trip.procedure.steps {
      step.name == permit.approval
        and dossier.progress[index].stage is :granted(at)
        and at == permit.granted
    }
  }
}

// The crossing has the visit's own times, events and permits.
pub spec fn reports(crossing: Crossing, visit: Visit) -> Bool {
  dossier = visit.dossier
  crossing.truck == dossier.trip.truck
    and crossing.arrived == dossier.trip.arrives
    and crossing.entered == dossier.entered
    and crossing.departed == dossier.departed
    and crossing.events == visit.events
    and are_granted(crossing.permits, dossier)
    and if crossing.departed is some(moment) {
      clears(crossing.permits, dossier.trip.procedure.steps, moment)
    }
}

pub spec fn reports_lanes(crossing: Crossing, visit: Visit, areas: [Area]) -> Bool {
  visit.dossier.trip.own_area < areas.size
    and visit.area < areas.size
    and crossing.lane == areas[visit.dossier.trip.own_area].lane_name
    and crossing.space_lane == areas[visit.area].lane_name
}

pub fn crossing_of(post: Post, visit: Visit, areas: [Area], until: Int) -> Crossing {
  claim accounts_for_stay(result, until)
  claim reports(result, visit) and reports_lanes(result, visit, areas)
  claim every link in result.chain { follows_hours(link, post.desks) }
  claim every link in result.chain { shows_gate(link, result.entered, post.gate.hours) }

  dossier = visit.dossier
  end = dossier.departed else until
  Crossing {
    truck: dossier.trip.truck,
    lane: areas[dossier.trip.own_area].lane_name,
    space_lane: areas[visit.area].lane_name,
    arrived: dossier.trip.arrives,
    entered: dossier.entered,
    departed: dossier.departed,
    stay: end - dossier.trip.arrives,
    chain: chain_of(post, visit, end),
    permits: valid_permits(dossier, end),
    expiries: visit.expiries(),
    events: visit.events,
    missed_corrections: dossier.trip.corrections.filter(correction => {
      dossier.departed is some(moment) and correction.at > moment
    }),
  }
}

fn valid_permits(dossier: Dossier, moment: Int) -> List<Permit> {
  claim if dossier.departed == moment { clears(result, dossier.steps(), moment) }
  claim are_granted(result, dossier)

  var permits = List<Permit>()
  for index in 0..dossier.progress.size {
    if dossier.permit(index, moment) is some(permit) { permits.push(permit) }
  }

  permits
}
