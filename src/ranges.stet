// Refuses a scenario's numbers if they're out of range. In each, `what` or `owner` is how the
// refusal names the thing at fault.

import ./calendar { Shift, week }
import ./scenario { Problem }

// About 1,900 years, which keeps every sum of times far from overflowing.
const max_minutes = 1_000_000_000

pub fn check_shifts(shifts: [Shift], owner: Str) {
  for shift in shifts {
    check_range(shift.opens, 0, week - 1, "an opening time of {owner}")
    check_range(shift.closes, shift.opens + 1, shift.opens + week, "a closing time of {owner}")
  }
}

pub fn check_minutes(minutes: Int, least: Int, what: Str) {
  check_range(minutes, least, max_minutes, what)
}

pub fn checked_count(count: Int, what: Str) -> Size {
  check_range(count, 1, Size.max_items(), what)
  count
}

pub fn check_range(number: Int, least: Int, most: Int, what: Str) {
  if not least <= number <= most {
    bound = if number < least { "at least {least}" } else { "at most {most}" }
    fail Problem { kind: :out_of_range, message: "{what} is {number}, and has to be {bound}" }
  }
}
