// The kingdom's time. A day runs from 8 am to 7 pm, and the night takes no time at all.

// The number of hours since the first morning.
pub type Time = Int where it >= 0

pub const hours_per_day = 12
const first_hour = 8

pub fn day(time: Time) -> Int { time / hours_per_day + 1 }

pub fn hours_since_dawn(time: Time) -> Int { time % hours_per_day }

// On a 24-hour clock.
pub fn hour(time: Time) -> Int { first_hour + hours_since_dawn(time) }

pub fn is_dawn(time: Time) -> Bool { hours_since_dawn(time) == 0 }

pub fn is_evening(time: Time) -> Bool { hours_since_dawn(time) == hours_per_day - 1 }

pub fn clock(time: Time) -> Text {
  match hour(time) {
    12 => "noon"
    0..=11 => "{hour(time)} am"
    else => "{hour(time) - 12} pm"
  }
}

// Words a time for a reader who is in the same day as `now`.
pub fn relative(time: Time, now: Time) -> Text {
  match day(time) - day(now) {
    -1 => "{clock(time)} yesterday"
    0 => clock(time)
    1 => "{clock(time)} tomorrow"
    else => stamp(time)
  }
}

pub fn stamp(time: Time) -> Text { "day {day(time)}, {clock(time)}" }

expect stamp(0) == "day 1, 8 am" and stamp(4) == "day 1, noon" and stamp(12) == "day 2, 8 am"
expect stamp(11) == "day 1, 7 pm" and is_evening(11) and is_dawn(12)
expect relative(11, 6) == "7 pm" and relative(13, 6) == "9 am tomorrow"
expect relative(11, 12) == "7 pm yesterday" and relative(24, 11) == "day 3, 8 am"
