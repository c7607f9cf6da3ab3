// Ties the yard's queue and its count to the trucks themselves. It's all for proofs, and none of it
// runs.

import /src/agenda { Agenda }
import /src/rules { has_passed }
import /src/visit { Visit }
import /src/yard { Yard }

// All that the yard has to do with one truck.
pub spec data Passage { arrives: Int, entered: Int?, departed: Int? }

pub spec fn passages(visits: [Visit]) -> [Passage] { visits.map(visit => passage_of(visit)) }

pub spec fn passage_of(visit: Visit) -> Passage {
  Passage {
    arrives: visit.dossier.trip.arrives,
    entered: visit.dossier.entered,
    departed: visit.dossier.departed,
  }
}

pub spec fn is_parked(passage: Passage, minute: Int) -> Bool {
  has_passed(passage.entered, minute) and not has_passed(passage.departed, minute)
}

pub spec fn parked(trucks: [Passage], minute: Int) -> Int {
  trucks.count(truck => is_parked(truck, minute))
}

// The yard was within its limit, and was full if any truck was on the road.
pub spec fn was_filled(trucks: [Passage], spaces: Int, minute: Int) -> Bool {
  parked(trucks, minute) <= spaces and every truck in trucks {
    if truck.arrives <= minute and not has_passed(truck.entered, minute) {
      parked(trucks, minute) == spaces
    }
  }
}

// The yard's count is of the trucks that are in it, and every earlier minute kept the rule.
pub spec fn is_counted(trucks: [Passage], spaces: Int, count: Int, now: Int) -> Bool {
  opaque

  (every truck in trucks {
    (truck.entered else now) <= now and (truck.departed else now) <= now
  })
    and count == parked(trucks, now)
    and every minute in 0..now { was_filled(trucks, spaces, minute) }
}

pub spec fn is_before(minute: Int, truck: Int, other_minute: Int, other: Int) -> Bool {
  minute < other_minute or (minute == other_minute and truck < other)
}

// Each truck that hasn't entered is in the queue or is yet to arrive, and the queue is in order.
pub spec fn is_queued(trucks: [Passage], waiting: [Size], agenda: Agenda, now: Int) -> Bool {
  opaque

  (every truck in waiting {
    truck < trucks.size and trucks[truck].entered is none and trucks[truck].arrives <= now
  })
    and (every j in 0..waiting.size {
      every i in 0..j {
        is_before(trucks[waiting[i]].arrives, waiting[i], trucks[waiting[j]].arrives, waiting[j])
      }
    })
    and (every truck in waiting {
      every minute: Int, other: Size {
        if agenda.has(minute, other) { is_before(trucks[truck].arrives, truck, minute, other) }
      }
    })
    and every index, truck in trucks {
      if truck.entered is none { waiting.has(index) or agenda.has(truck.arrives, index) }
    }
}

pub spec fn is_fair(trucks: [Passage]) -> Bool {
  opaque

  every i, ahead in trucks {
    every j, behind in trucks {
      if is_before(ahead.arrives, i, behind.arrives, j) and behind.entered is some(minute) {
        has_passed(ahead.entered, minute)
      }
    }
  }
}

pub spec fn is_in_order(trucks: [Passage], yard: Yard, agenda: Agenda, now: Int) -> Bool {
  is_counted(trucks, yard.spaces, yard.parked(), now)
    and is_queued(trucks, yard.waiting(), agenda, now)
    and is_fair(trucks)
}

// Time passes, with nothing on the agenda before `later`.
pub proof fn order_lasts(trucks: [Passage], yard: Yard, agenda: Agenda, now: Int, later: Int) {
  require is_in_order(trucks, yard, agenda, now), now < later, yard.is_settled()
  require every minute: Int, truck: Size {
    if agenda.has(minute, truck) { minute >= later }
  }

  claim is_in_order(trucks, yard, agenda, later)
}

// One truck enters or leaves in this minute, which changes no earlier one.
pub proof fn counts_move(
  trucks: [Passage],
  spaces: Int,
  count: Int,
  now: Int,
  index: Int,
  moved: Passage,
) {
  require is_counted(trucks, spaces, count, now), 0 <= index < trucks.size

  spec truck = trucks[index]

  require truck.departed is none, moved.arrives == truck.arrives
  require if truck.entered is none {
    moved.entered == now and moved.departed is none
  } else {
    moved.entered == truck.entered and moved.departed == now
  }

  claim is_counted(
    trucks.with_item_at(index, moved),
    spaces,
    count + if truck.entered is none { 1 } else { -1 },
    now,
  )
}

// The agenda gains entries for later minutes.
pub proof fn stays_queued(
  trucks: [Passage],
  waiting: [Size],
  before: Agenda,
  after: Agenda,
  now: Int,
) {
  require is_queued(trucks, waiting, before, now)
  require every minute: Int, truck: Size {
    if before.has(minute, truck) {
      after.has(minute, truck)
    } else {
      minute > now or not after.has(minute, truck)
    }
  }

  claim is_queued(trucks, waiting, after, now)
}
