// How open minutes repeat and add up, which Calendar's claims rest on. It's all for proofs, and
// none of it runs.

import /src/calendar { Shift }
import /src/hours { is_open, open_minutes }

pub proof fn repeats_weekly(hours: [Shift], minute: Int) {
  claim is_open(hours, minute) == is_open(hours, minute.floor_mod(10_080))
}

pub proof fn open_minutes_add(hours: [Shift], from: Int, middle: Int, to: Int) {
  require from <= middle <= to
  claim open_minutes(hours, from, to)
    == open_minutes(hours, from, middle) + open_minutes(hours, middle, to)
}

pub proof fn steady_minutes(hours: [Shift], from: Int, to: Int) {
  require from <= to, every minute in from..to { is_open(hours, minute) == is_open(hours, from) }
  claim open_minutes(hours, from, to) == if is_open(hours, from) { to - from } else { 0 }
}

// Every week has as many open minutes, wherever it starts.
proof fn any_week(hours: [Shift], from: Int) {
  claim open_minutes(hours, from, from + 10_080) == open_minutes(hours, 0, 10_080)
  decreases from.abs()

  if from == 0 { return }
  earlier = if from > 0 { from - 1 } else { from }
  any_week(hours, if from > 0 { from - 1 } else { from + 1 })
  open_minutes_add(hours, earlier, earlier + 1, earlier + 10_081)
}

pub proof fn whole_weeks_minutes(hours: [Shift], from: Int, weeks: Int) {
  require weeks >= 0
  claim open_minutes(hours, from, from + weeks * 10_080) == weeks * open_minutes(hours, 0, 10_080)
  decreases weeks

  if weeks == 0 { return }
  middle = from + (weeks - 1) * 10_080
  whole_weeks_minutes(hours, from, weeks - 1)
  any_week(hours, middle)
  open_minutes_add(hours, from, middle, middle + 10_080)
}
