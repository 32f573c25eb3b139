// Times in a schedule that repeats every day, in one time zone.

pub const minutes_per_day = 1440

// A length of time that's less than a day.
pub type Minutes = Int where 0 <= it < minutes_per_day

pub data ClockTime { since_midnight: Minutes }

pub ClockTime is Shown {
  fn text(self) -> Text {
    "{(@since_midnight / 60).zero_pad(2)}:{(@since_midnight % 60).zero_pad(2)}"
  }
}

pub ClockTime is FromText {
  misfit = "must be a time of day, such as 06:45"

  // 24:00 is another name for 00:00.
  fn read(text: Str) -> ClockTime? {
    (hour_digits, some(minute_digits)) = text.cut(':') else return none
    if hour_digits.size > 2 or minute_digits.size != 2 { return none }
    hour = Int(try hour_digits.parse_digits(10))
    minute = Int(try minute_digits.parse_digits(10))
    if hour == 24 and minute == 0 { return ClockTime { since_midnight: 0 } }
    if hour >= 24 or minute >= 60 { return none }
    ClockTime { since_midnight: hour * 60 + minute }
  }
}

pub fn ClockTime.plus(self, minutes: Int) -> ClockTime {
  ClockTime { since_midnight: (@since_midnight + minutes).floor_mod(minutes_per_day) }
}

// Returns how long it is until the clock next shows `later`, which may be tomorrow.
pub fn ClockTime.until(self, later: ClockTime) -> Minutes {
  claim @plus(result) == later

  minutes = later.since_midnight - @since_midnight
  if minutes < 0 { minutes + minutes_per_day } else { minutes }
}
