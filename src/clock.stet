// Times of the night. They're counted from the noon before it, so they keep their order across
// midnight.
import time

pub const minutes_per_day = 1440

// Minutes since noon. A timetable covers the first day, and late running can reach the second.
pub type Minute = Int where 0 <= it < 2 * minutes_per_day

// A minute that's later than any call.
pub const end_of_night = 2 * minutes_per_day

// A length of time.
pub type Minutes = Int where 0 <= it <= minutes_per_day
pub type PositiveMinutes = Int where 1 <= it <= minutes_per_day

// A time as people write it. 12:00 to 23:59 is on the night's date, and 00:00 to 11:59 is on the
// morning after.
pub data ClockTime { minute: Minute } where minute < minutes_per_day

// What a clock shows at this many minutes after noon.
pub fn ClockTime.new(minute: Int) -> ClockTime {
  ClockTime { minute: minute.floor_mod(minutes_per_day) }
}

pub spec fn ClockTime.shows(self, minute: Int) -> Bool { @minute == minute % minutes_per_day }

pub ClockTime is Shown {
  fn text(self) -> Text {
    "{((@minute / 60 + 12) % 24).zero_pad(2)}:{(@minute % 60).zero_pad(2)}"
  }
}

pub ClockTime is FromText {
  misfit = "must be a time such as 01:30"

  fn read(text: Str) -> ClockTime? {
    if text.size != "HH:MM".size { return none }
    parsed = try time.TimeOfDay.parse(text)
    ClockTime((parsed.hour + 12) * 60 + parsed.minute)
  }
}

// The moment from which the times of the night that begins on `date` are counted.
pub fn noon(date: time.Date, utc_offset_minutes: time.Offset) -> Moment {
  date.start_of_day() + 12h - 1m * utc_offset_minutes
}

// The minute that's under way at `now`. It may be long before the night, or long after it.
pub fn minute_at(now: Moment, noon_of_night: Moment) -> Int {
  (now - noon_of_night).seconds().floor_div(60)
}
