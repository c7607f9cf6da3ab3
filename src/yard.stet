// The yard, and the queue on the road outside it. A truck is an index into the plan's trips, and a
// lane or an area is an index into its areas.

import ./parking { Parking }
import ./plan { shared_area }
import ./report { Blockage }
import ./timeline { Timeline }

pub type Yard {
  pub readonly areas: List<Parking>,
  pub readonly lanes: List<Size>,  // For each truck.
  // The lanes that may have both a free space and a truck waiting, so the rest needn't be searched.
  unsettled: List<Size> = [],
  queue_length: Timeline<Int> = Timeline.new(0),
} where areas.size > shared_area

// `replaces` is the last truck to have parked in the space, if any has.
pub data Admission { truck: Size, area: Size, replaces: Size? }

pub spec fn may_use(lane: Int, area: Int) -> Bool { area == shared_area or area == lane }

// The truck is on the road, and arrived in that minute.
pub spec fn Yard.is_waiting(self, arrived: Int, truck: Size) -> Bool {
  @areas[shared_area].queue.has(arrived, truck)
}

// Nobody is waiting for a space that's free.
pub spec fn Yard.is_settled(self) -> Bool {
  every parking in @areas { parking.next() is none }
}

pub spec fn Yard.has_layout_of(self, other: Yard) -> Bool {
  @lanes == other.lanes
    and @areas.size == other.areas.size
    and every area, parking in @areas { parking.spaces == other.areas[area].spaces }
}

pub fn Yard.new(spaces: [Size], take lanes: List<Size>) -> Yard {
  Yard { areas: spaces.map(Parking.new), lanes }
}

pub fn Yard.arrive(edit self, truck: Size, now: Int) {
  @areas[shared_area].queue.add(now, truck)
  lane = @lanes[truck]
  if lane != shared_area {
    @areas[lane].queue.add(now, truck)
    @unsettled.push(lane)
  }

  @queue_length.set(now, @areas[shared_area].queue.size())
}

// Lets in a truck, if there's one waiting that may use a free space.
//
// Reserved spaces are filled before shared ones. Each truck still gets the space that it would if
// they went in strictly by turn, since only a lane's own trucks compete for its spaces.
pub fn Yard.admit(edit self, now: Int) -> Admission? {
  area = @area_to_fill()
  (arrived, truck) = try @areas[area].next()
  replaces = @areas[area].occupy()
  @areas[shared_area].queue.remove(arrived, truck)
  lane = @lanes[truck]
  if lane != shared_area { @areas[lane].queue.remove(arrived, truck) }
  @queue_length.set(now, @areas[shared_area].queue.size())
  Admission { truck, area, replaces }
}

// A lane that has both a free space and a truck waiting, or else the shared area.
fn Yard.area_to_fill(edit self) -> Size {
  while @unsettled.last() is some(lane) {
    if @areas[lane].next() is not none { return lane }
    _ = @unsettled.pop()
  }

  shared_area
}

pub fn Yard.vacate(edit self, area: Size, last_parked: Size?) {
  @areas[area].vacate(last_parked)
  if area != shared_area { @unsettled.push(area) }
}

// A blockage that hasn't cleared is reported up to `until`.
pub fn Yard.blockages(self, until: Int) -> List<Blockage> {
  var blockages = List<Blockage>()
  for span in @queue_length.spans() {
    to = span.to else until
    if span.value == 0 or span.from == to { continue }
    if edit blockages.last() is some(blockage) and blockage.to == span.from {
      blockage.to = to
      blockage.longest_queue = max(blockage.longest_queue, span.value)
    } else {
      blockages.push(Blockage { from: span.from, to, longest_queue: span.value })
    }
  }

  blockages
}
