// Turns a finished visit into what the planner is told about it.

import ./chain { chain_of, covers }
import ./dossier { Dossier, is_permit_for }
import ./plan { Step }
import ./post { Post }
import ./report { Crossing, Permit }
import ./visit { Visit }

// The chain runs from the truck's arrival to the end of its stay, and adds up to that stay.
pub spec fn accounts_for_stay(crossing: Crossing, until: Int) -> Bool {
  end = crossing.departed else until
  covers(crossing.chain, crossing.arrived, end)
    and crossing.stay == end - crossing.arrived
    and crossing.chain.sum(link => link.to - link.from) == crossing.stay
}

// There's a permit for each step, and all are valid at `moment`.
spec fn clears(permits: [Permit], steps: [Step], moment: Int) -> Bool {
  permits.size == steps.size
    and every index, step in steps { is_permit_for(permits[index], step, moment) }
}

pub fn crossing_of(post: Post, visit: Visit, until: Int) -> Crossing {
  claim accounts_for_stay(result, until)
  claim result.departed == visit.dossier.departed
  claim if result.departed is some(moment) { clears(result.permits, visit.dossier.steps(), moment) }

  dossier = visit.dossier
  end = dossier.departed else until
  Crossing {
    truck: dossier.trip.truck,
    arrived: dossier.trip.arrives,
    entered: dossier.entered,
    departed: dossier.departed,
    stay: end - dossier.trip.arrives,
    chain: chain_of(post, visit, end),
    permits: valid_permits(dossier, end),
    expiries: visit.expiries(),
    events: visit.events,
    missed_corrections: dossier.trip.corrections.filter(correction => {
      dossier.departed is some(moment) and correction.at > moment
    }),
  }
}

fn valid_permits(dossier: Dossier, moment: Int) -> List<Permit> {
  claim if dossier.departed == moment { clears(result, dossier.steps(), moment) }

  var permits = List<Permit>()
  for index in 0..dossier.progress.size {
    if dossier.permit(index, moment) is some(permit) { permits.push(permit) }
  }

  permits
}
