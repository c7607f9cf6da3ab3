fn calendar_of(shifts: [(Int, Int)]) -> Calendar {
  Calendar.of(shifts.map(((opens, closes)) => Shift { opens, closes })) else panic("no hours")
}

expect Calendar.of([]) is none

test "work pauses overnight, and may end just as the office closes" {
  calendar = calendar_of([(480, 1020), (1920, 2460)])
  expect calendar.finish(1000, 20) == 1020
  expect calendar.finish(1000, 21) == 1921
  expect calendar.finish(480, 3 * 1080) == 2 * week + 2460
}

test "shifts that touch are one opening, even across the end of the week" {
  calendar = calendar_of([(60, 120), (week - 60, week + 60)])
  expect calendar.stays_open(week - 60, 180)
  expect calendar.ever_stays_open(180) and not calendar.ever_stays_open(181)
  expect calendar.next_opening(0) == week - 60
  expect calendar.last_change(0) == -60
}

test "an office may never close" {
  calendar = calendar_of([(0, week)])
  expect calendar.next_opening(5) is none and calendar.last_change(5) is none
  expect calendar.finish(5, 3 * week) == 3 * week + 5
}

type MinuteOfWeek = Int where 0 <= it < week
type Length = Int where 300 <= it <= 3000
type Drawn = (MinuteOfWeek, Length)

test "agrees with counting the minutes" (first: Drawn, second: Drawn, start: u16, work: Length) {
  calendar = calendar_of([first, second].map(((opens, length)) => (opens, opens + length)))
  var now = Int(start), left: Int = work
  while left > 0 {
    is_open = [first, second].any(((opens, length)) => (now - opens).floor_mod(week) < length)
    expect calendar.is_open(now) == is_open

    has_changed = is_open != calendar.is_open(now - 1)
    expect (calendar.next_change(now - 1) == now) == has_changed
    expect calendar.last_change(now)
      == if has_changed { now } else { calendar.last_change(now - 1) }
    if is_open { left -= 1 }
    now += 1
  }

  expect calendar.finish(start, work) == now
  expect calendar.stays_open(start, work) == (now == Int(start) + work)
}
