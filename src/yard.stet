// The yard, and the queue on the road outside it. A truck is an index into the plan's trips.

import ./report { Blockage }
import ./timeline { Timeline }

pub type Yard {
  pub readonly spaces: Size,
  arrivals: List<Size> = [],
  admitted: Size = 0,  // This many of the arrivals have been let in, and the rest are on the road.
  vacated: List<Size?> = [],  // For each departure, the last truck to have parked in that space.
  queue_length: Timeline<Int> = Timeline.new(0),
} where vacated.size <= admitted <= arrivals.size
  // The yard never holds more trucks than it has spaces.
  claim @admitted - @vacated.size <= @spaces

// `replaces` is the last truck to have parked in the space, if any has.
pub data Admission { truck: Size, replaces: Size? }

// The trucks on the road, with the first to arrive first.
pub spec fn Yard.waiting(self) -> [Size] { @arrivals[@admitted..] }

pub spec fn Yard.parked(self) -> Int { @admitted - @vacated.size }

// Nobody is waiting for a space that's free.
pub spec fn Yard.is_settled(self) -> Bool { @waiting().size == 0 or @parked() == @spaces }

pub fn Yard.new(spaces: Size) -> Yard { Yard { spaces } }

pub fn Yard.arrive(edit self, truck: Size, now: Int) {
  claim @arrivals == old @arrivals + [truck] and @admitted == old @admitted

  @arrivals.push(truck)
  @queue_length.set(now, @arrivals.size - @admitted)
}

// Lets in the truck that has waited longest, if there's one waiting and a space for it.
pub fn Yard.admit(edit self, now: Int) -> Admission? {
  claim (result is none)
    == old (@admitted == @arrivals.size or @admitted - @vacated.size == @spaces)
  claim if result is some(admission) {
    admission.truck == @arrivals[old @admitted] and @admitted == old @admitted + 1
  }

  truck = try @arrivals.get(@admitted)
  if @admitted - @vacated.size >= @spaces { return none }

  replaces = if @admitted < @spaces { none } else { @vacated[@admitted - @spaces] }
  @admitted += 1
  @queue_length.set(now, @arrivals.size - @admitted)
  Admission { truck, replaces }
}

pub fn Yard.vacate(edit self, last_parked: Size?) { @vacated.push(last_parked) }

// A blockage that hasn't cleared is reported up to `until`.
pub fn Yard.blockages(self, until: Int) -> List<Blockage> {
  var blockages = List<Blockage>()
  for span in @queue_length.spans() {
    to = span.to else until
    if span.value == 0 or span.from == to { continue }
    if edit blockages.last() is some(blockage) and blockage.to == span.from {
      blockage.to = to
      blockage.longest_queue = max(blockage.longest_queue, span.value)
    } else {
      blockages.push(Blockage { from: span.from, to, longest_queue: span.value })
    }
  }

  blockages
}
