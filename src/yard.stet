// The yard, and the queue on the road outside it. A truck is an index into the plan's trips, and an
// area is an index into its areas. A truck may use its own area, which is its lane's, and the
// shared one. For a truck that's in no lane, those are the same.

import ./areas { shared_area }
import ./parking { Parking }
import ./report { Blockage }
import ./timeline { Timeline }

pub type Yard {
  pub readonly areas: List<Parking>,
  pub readonly own_areas: List<Size>,  // For each truck.
  // The reserved areas that may have both a free space and a truck waiting, so the rest needn't be
  // searched.
  unsettled: List<Size> = [],
  queue_length: Timeline<Int> = Timeline.new(0),
} where areas.size > shared_area
  // Each area's queue has just the trucks on the road that may use it.
  claim are_queues_in_step(@areas, @own_areas)
  claim every area in 1..@areas.size { @areas[area].is_settled() or @unsettled.has(area) }
  claim not @unsettled.has(shared_area)

// `last_parked` is the last truck to have parked in the space, if any has.
pub data Admission { truck: Size, arrived: Int, area: Size, last_parked: Size? }

pub spec fn may_use(own_area: Int, area: Int) -> Bool { area == shared_area or area == own_area }

// The truck is on the road, and arrived in that minute.
pub spec fn Yard.is_waiting(self, arrived: Int, truck: Size) -> Bool {
  @areas[shared_area].queue.has(arrived, truck)
}

spec fn are_queues_in_step(areas: [Parking], own_areas: [Size]) -> Bool {
  every area, parking in areas {
    every arrived: Int, truck: Size {
      parking.queue.has(arrived, truck)
        == (areas[shared_area].queue.has(arrived, truck)
          and truck < own_areas.size
          and may_use(own_areas[truck], area))
    }
  }
}

// Nobody is waiting for a space that's free.
pub spec fn Yard.is_settled(self) -> Bool {
  opaque

  every area, parking in @areas {
    every arrived: Int, truck: Size {
      if @is_waiting(arrived, truck)
          and truck < @own_areas.size
          and may_use(@own_areas[truck], area) {
        parking.parked() == parking.spaces
      }
    }
  }
}

// One area has `change` more trucks parked in it than it had before, and the rest have as many.
pub spec fn Yard.has_gained(self, before: Yard, changed: Int, change: Int) -> Bool {
  @has_layout_of(before) and every area, parking in @areas {
    parking.parked() == before.areas[area].parked() + if area == changed { change } else { 0 }
  }
}

// No truck that may use the area is ahead of this one on the road.
pub spec fn Yard.is_first_for(self, area: Int, arrived: Int, truck: Size) -> Bool {
  truck < @own_areas.size
    and may_use(@own_areas[truck], area)
    and @is_waiting(arrived, truck)
    and every minute: Int, other: Size {
      if @is_waiting(minute, other)
          and other < @own_areas.size
          and may_use(@own_areas[other], area) {
        arrived < minute or (arrived == minute and truck <= other)
      }
    }
}

pub spec fn Yard.has_layout_of(self, other: Yard) -> Bool {
  @own_areas == other.own_areas
    and @areas.size == other.areas.size
    and every area, parking in @areas { parking.spaces == other.areas[area].spaces }
}

pub fn Yard.new(spaces: [Size], take own_areas: List<Size>) -> Yard {
  claim result.is_settled() and result.own_areas == own_areas and result.areas.size == spaces.size
  claim every area, parking in result.areas {
    parking.spaces == spaces[area] and parking.parked() == 0
  }

  claim every arrived: Int, truck: Size { not result.is_waiting(arrived, truck) }

  Yard { areas: spaces.map(Parking.new), own_areas }
}

pub fn Yard.arrive(edit self, truck: Size, now: Int) {
  claim @has_gained(old self, shared_area, 0)
  claim every arrived: Int, other: Size {
    @is_waiting(arrived, other)
      == ((old self).is_waiting(arrived, other) or (arrived == now and other == truck))
  }

  @areas[shared_area].queue.add(now, truck)
  own_area = @own_areas[truck]
  if own_area != shared_area {
    @areas[own_area].queue.add(now, truck)
    @unsettled.push(own_area)
  }

  @queue_length.set(now, @areas[shared_area].queue.size())
}

// Lets in a truck, if there's one waiting that may use a free space.
//
// Reserved spaces are filled before shared ones. Each truck still gets the space that it would if
// they went in strictly by turn, since only a lane's own trucks compete for its spaces.
pub fn Yard.admit(edit self, now: Int) -> Admission? {
  claim if result is none {
    @is_settled() and @has_gained(old self, shared_area, 0) and every arrived: Int, truck: Size {
      @is_waiting(arrived, truck) == (old self).is_waiting(arrived, truck)
    }
  }

  claim if result is some(admission) {
    @has_gained(old self, admission.area, 1)
      and admission.area < @areas.size
      and (old self).is_first_for(admission.area, admission.arrived, admission.truck)
      and every arrived: Int, truck: Size {
        @is_waiting(arrived, truck)
          == ((old self).is_waiting(arrived, truck)
            and (arrived != admission.arrived or truck != admission.truck))
      }
  }

  area = @area_to_fill()
  (arrived, truck) = try @areas[area].next()
  last_parked = @areas[area].occupy()
  @areas[shared_area].queue.remove(arrived, truck)
  own_area = @own_areas[truck]
  if own_area != shared_area { @areas[own_area].queue.remove(arrived, truck) }
  @queue_length.set(now, @areas[shared_area].queue.size())
  Admission { truck, arrived, area, last_parked }
}

// A reserved area that has both a free space and a truck waiting, or else the shared area.
fn Yard.area_to_fill(edit self) -> Size {
  claim identical(@areas, old @areas) and @own_areas == old @own_areas
  claim if result == shared_area {
    every area in 1..@areas.size { @areas[area].is_settled() }
  } else {
    result < @areas.size and not @areas[result].is_settled()
  }

  while @unsettled.last() is some(reserved) {
    invariant every area in 1..@areas.size { @areas[area].is_settled() or @unsettled.has(area) }

    if @areas[reserved].next() is not none { return reserved }
    _ = @unsettled.pop()
  }

  shared_area
}

pub fn Yard.vacate(edit self, area: Size, last_parked: Size?) {
  claim @has_gained(old self, area, -1)
  claim every arrived: Int, truck: Size {
    @is_waiting(arrived, truck) == (old self).is_waiting(arrived, truck)
  }

  @areas[area].vacate(last_parked)
  if area != shared_area { @unsettled.push(area) }
}

// A blockage that hasn't cleared is reported up to `until`.
pub fn Yard.blockages(self, until: Int) -> List<Blockage> {
  var blockages = List<Blockage>()
  for span in @queue_length.spans() {
    to = span.to else until
    if span.value == 0 or span.from == to { continue }
    if edit blockages.last() is some(blockage) and blockage.to == span.from {
      blockage.to = to
      blockage.longest_queue = max(blockage.longest_queue, span.value)
    } else {
      blockages.push(Blockage { from: span.from, to, longest_queue: span.value })
    }
  }

  blockages
}
