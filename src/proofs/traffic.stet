// Ties the yard's queue and its count to the trucks themselves. It's all for proofs, and none of it
// runs.

import /src/agenda { Agenda }
import /src/rules { has_passed }
import /src/visit { Visit }
import /src/yard { Yard, may_use }

// All that the yard has to do with one truck.
pub spec data Passage { arrives: Int, own_area: Int, area: Int, entered: Int?, departed: Int? }

pub spec fn passages(visits: [Visit]) -> [Passage] { visits.map(visit => passage_of(visit)) }

pub spec fn passage_of(visit: Visit) -> Passage {
  Passage {
    arrives: visit.dossier.trip.arrives,
    own_area: visit.dossier.trip.own_area,
    area: visit.area,
    entered: visit.dossier.entered,
    departed: visit.dossier.departed,
  }
}

pub spec fn is_parked(passage: Passage, minute: Int) -> Bool {
  has_passed(passage.entered, minute) and not has_passed(passage.departed, minute)
}

pub spec fn parked(trucks: [Passage], area: Int, minute: Int) -> Int {
  trucks.count(truck => truck.area == area and is_parked(truck, minute))
}

// The area was within its limit, and was full if any truck that may use it was on the road.
pub spec fn was_filled(trucks: [Passage], area: Int, spaces: Int, minute: Int) -> Bool {
  parked(trucks, area, minute) <= spaces and every truck in trucks {
    if may_use(truck.own_area, area)
        and truck.arrives <= minute
        and not has_passed(truck.entered, minute) {
      parked(trucks, area, minute) == spaces
    }
  }
}

// Each area's count is of the trucks that are in it, and every earlier minute kept the rule.
pub spec fn is_counted(trucks: [Passage], yard: Yard, now: Int) -> Bool {
  opaque

  (every truck in trucks {
    (truck.entered else now) <= now and (truck.departed else now) <= now
  })
    and every area, parking in yard.areas {
      parking.parked() == parked(trucks, area, now)
        and every minute in 0..now { was_filled(trucks, area, parking.spaces, minute) }
    }
}

pub spec fn is_before(minute: Int, truck: Int, other_minute: Int, other: Int) -> Bool {
  minute < other_minute or (minute == other_minute and truck < other)
}

// Each truck that hasn't entered is on the road or is yet to arrive, and no other is on the road.
pub spec fn is_queued(trucks: [Passage], yard: Yard, agenda: Agenda, now: Int) -> Bool {
  opaque

  (every arrived: Int, truck: Size {
    if yard.is_waiting(arrived, truck) {
      truck < trucks.size
        and trucks[truck].entered is none
        and trucks[truck].arrives == arrived
        and arrived <= now
    }
  })
    and every index, truck in trucks {
      if truck.entered is none {
        yard.is_waiting(truck.arrives, index) or agenda.has(truck.arrives, index)
      }
    }
}

pub spec fn is_fair(trucks: [Passage]) -> Bool {
  opaque

  every i, ahead in trucks {
    every j, behind in trucks {
      if is_before(ahead.arrives, i, behind.arrives, j) and behind.entered is some(minute) {
        has_passed(ahead.entered, minute) or not may_use(ahead.own_area, behind.area)
      }
    }
  }
}

pub spec fn is_in_order(trucks: [Passage], yard: Yard, agenda: Agenda, now: Int) -> Bool {
  yard.own_areas.size == trucks.size
    and (every index, truck in trucks { yard.own_areas[index] == truck.own_area })
    and is_counted(trucks, yard, now)
    and is_queued(trucks, yard, agenda, now)
    and is_fair(trucks)
}

// Time passes, with nothing on the agenda before `later`.
pub proof fn order_lasts(trucks: [Passage], yard: Yard, agenda: Agenda, now: Int, later: Int) {
  require is_in_order(trucks, yard, agenda, now), now < later, yard.is_settled()
  require every minute: Int, truck: Size {
    if agenda.has(minute, truck) { minute >= later }
  }

  claim is_in_order(trucks, yard, agenda, later)

  prove every area in 0..yard.areas.size {
    every minute in now..=later { parked(trucks, area, minute) == parked(trucks, area, now) }
  }
}

// One truck enters or leaves in this minute, which changes no earlier one.
pub proof fn counts_move(
  trucks: [Passage],
  before: Yard,
  after: Yard,
  now: Int,
  index: Int,
  moved: Passage,
) {
  require is_counted(trucks, before, now), 0 <= index < trucks.size

  spec truck = trucks[index]

  require truck.departed is none, moved.arrives == truck.arrives, moved.own_area == truck.own_area
  require if truck.entered is none {
    moved.entered == now and moved.departed is none
  } else {
    moved.entered == truck.entered and moved.departed == now and moved.area == truck.area
  }

  require after.has_gained(before, moved.area, if truck.entered is none { 1 } else { -1 })

  claim is_counted(trucks.with_item_at(index, moved), after, now)
}

// The agenda gains entries for later minutes.
pub proof fn stays_queued(trucks: [Passage], yard: Yard, before: Agenda, after: Agenda, now: Int) {
  require is_queued(trucks, yard, before, now)
  require every minute: Int, truck: Size {
    if before.has(minute, truck) {
      after.has(minute, truck)
    } else {
      minute > now or not after.has(minute, truck)
    }
  }

  claim is_queued(trucks, yard, after, now)
}
