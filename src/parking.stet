// One area of the yard during a run: which of its spaces are taken, and who is waiting for one.

import ./agenda { Agenda }

pub type Parking {
  pub readonly spaces: Size,
  pub queue: Agenda = Agenda.new(),  // The trucks on the road that may use it, by their arrivals.
  admitted: Size = 0,
  vacated: List<Size?> = [],  // For each departure, the last truck to have parked in that space.
} where vacated.size <= admitted
  // An area never holds more trucks than it has spaces.
  claim @admitted - @vacated.size <= @spaces

pub spec fn Parking.parked(self) -> Int { @admitted - @vacated.size }

// It's full, or nobody is waiting for it.
pub spec fn Parking.is_settled(self) -> Bool {
  @parked() == @spaces or every arrived: Int, truck: Size { not @queue.has(arrived, truck) }
}

pub fn Parking.new(spaces: Size) -> Parking { Parking { spaces } }

// The arrival and the truck that's next in turn, if there's one waiting and a space for it.
pub fn Parking.next(self) -> (Int, Size)? {
  claim (result is none) == @is_settled()

  if @admitted - @vacated.size < @spaces { @queue.first() } else { none }
}

// Takes the space that has been free for longest, and returns the last truck to have parked in it.
pub fn Parking.occupy(edit self) -> Size? {
  proved require @parked() < @spaces

  last_parked = if @admitted < @spaces { none } else { @vacated[@admitted - @spaces] }
  @admitted += 1
  last_parked
}

pub fn Parking.vacate(edit self, last_parked: Size?) { @vacated.push(last_parked) }
