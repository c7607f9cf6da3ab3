// The terms that Post's claims are stated in.

part of post

// No truck is ahead of the time or of its entries in the agenda, which has all that it's due.
spec fn is_on_time(visits: [Visit], agenda: Agenda, now: Int) -> Bool {
  (every minute: Int, truck: Size {
    if agenda.has(minute, truck) {
      minute >= now and truck < visits.size and visits[truck].clock < minute
    }
  })
    and every truck, visit in visits {
      visit.clock <= now
        and (visit.dossier.departed is not none
          or every correction in visit.dossier.trip.corrections {
            correction.at <= visit.clock or agenda.has(correction.at, truck)
          })
    }
}

// The agenda has nothing left up to that minute.
spec fn Post.is_done_with(self, last: Int) -> Bool {
  every minute: Int, truck: Size {
    if @agenda.has(minute, truck) { minute > last }
  }
}

// The agenda has the end of all the work that's under way, but for what `truck` has just finished.
spec fn Post.is_scheduled(self, truck: Size?) -> Bool {
  every index, visit in @visits {
    every progress in visit.dossier.progress {
      if progress.stage is :working(work) {
        @agenda.has(work.ends, index) or (truck == index and work.ends == @now)
      }
    }
  }
}

// The truck is the one that's being dealt with.
spec fn Post.is_at(self, truck: Size) -> Bool {
  truck < @visits.size and @visits[truck].clock == @now
}

spec fn Post.steps_of(self, truck: Size) -> [Step] {
  if truck < @visits.size { @visits[truck].dossier.trip.procedure.steps } else { [] }
}

// The ticket's work could start now without running into closed hours.
spec fn Post.has_time_for(self, ticket: Ticket) -> Bool {
  dossier = @visits.get(ticket.truck)?.dossier else return false
  step = dossier.trip.procedure.steps.get(ticket.step) else return false
  fits_hours(step, dossier.progress[ticket.step].round, @now)
}

pub spec fn Post.follows(self, plan: Plan) -> Bool {
  @visits.size == plan.trips.size
    and @gate.hours == plan.gate.hours
    and @yard.areas.size == plan.areas.size
    and (every area, parking in @yard.areas { parking.spaces == plan.areas[area].spaces })
    and @desks.size == plan.offices.size
    and (every office, desk in @desks { identical(desk.office, plan.offices[office]) })
    and every truck, visit in @visits { identical(visit.dossier.trip, plan.trips[truck]) }
}

spec fn are_same_offices(desks: [Desk], before: [Desk]) -> Bool {
  desks.size == before.size
    and every index, desk in desks { identical(desk.office, before[index].office) }
}

// It has the same trucks, offices and gate, at the same time, and the agenda has only gained what's
// yet to come.
spec fn Post.continues(self, before: Post) -> Bool {
  @now == before.now
    and @gate.hours == before.gate.hours
    and @yard.has_layout_of(before.yard)
    and (not before.is_scheduled(none) or @is_scheduled(none))
    and are_same_offices(@desks, before.desks)
    and @visits.size == before.visits.size
    and (every truck, visit in @visits {
      identical(visit.dossier.trip, before.visits[truck].dossier.trip)
    })
    and every minute: Int, truck: Size {
      if @agenda.has(minute, truck) { minute > @now or before.agenda.has(minute, truck) }
    }
}

spec fn is_agenda_of(agenda: Agenda, trips: [Trip]) -> Bool {
  (every minute: Int, truck: Size {
    if agenda.has(minute, truck) { minute >= 0 and truck < trips.size }
  })
    and every truck, trip in trips {
      agenda.has(trip.arrives, truck)
        and every correction in trip.corrections { agenda.has(correction.at, truck) }
    }
}

pub proof fn Post.stays_staffed(self, later: Int) {
  claim is_staffed(@visits, @desks, later)

  staffing_lasts(@visits, @desks, @now, later)
}
