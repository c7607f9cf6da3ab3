// Turns a finished visit into what the planner is told about it.

import ./chain { chain_of }
import ./post { Post }
import ./report { Crossing, Permit }
import ./visit { Visit }

pub fn crossing_of(post: Post, visit: Visit, until: Int) -> Crossing {
  dossier = visit.dossier
  end = dossier.departed else until
  var permits = List<Permit>()
  for index in 0..dossier.progress.size {
    if dossier.permit(index, end) is some(permit) { permits.push(permit) }
  }

  Crossing {
    truck: dossier.trip.truck,
    arrived: dossier.trip.arrives,
    entered: dossier.entered,
    departed: dossier.departed,
    stay: end - dossier.trip.arrives,
    chain: chain_of(post, visit, end),
    permits,
    expiries: visit.expiries(),
    events: visit.events,
    missed_corrections: dossier.trip.corrections.filter(correction => {
      dossier.departed is some(moment) and correction.at > moment
    }),
  }
}
