// Times on the beach's own clock. A day's work is counted in minutes after midnight.
import time
import zone

pub const minutes_per_day = 1440

pub type Minute = Int where 0 <= it < minutes_per_day

// The minutes from `start` up to `end`. Another period may start as this one ends.
pub data Period { start: Minute, end: Minute } where start < end

pub fn Period.has(self, minute: Int) -> Bool { @start <= minute < @end }

pub fn Period.overlaps(self, other: Period) -> Bool { @start < other.end and other.start < @end }

pub fn Period.until(self, end: Int) -> Period {
  require end > @start

  Period { start: @start, end: min(@end, end) }
}

// A minute as requests and replies write it, such as "09:30".
pub data ClockTime { minute: Minute }

pub ClockTime is Shown {
  fn text(self) -> Text { "{(@minute / 60).zero_pad(2)}:{(@minute % 60).zero_pad(2)}" }
}

pub ClockTime is FromText {
  misfit = "must be a time such as 09:30"

  fn read(text: Str) -> ClockTime? {
    if text.size != 5 { return none }
    parsed = try time.TimeOfDay.parse(text)
    ClockTime { minute: parsed.hour * 60 + parsed.minute }
  }
}

const bulgaria = zone.parse_posix("EET-2EEST,M3.5.0/3,M10.5.0/4") else panic("that's a time zone")

pub data Now { date: time.Date, minute: Minute }

pub fn Now.at(moment: Moment) -> Now {
  local = bulgaria.to_local(moment)
  Now { date: local.date, minute: local.time.hour * 60 + local.time.minute }
}

pub fn Now.has_reached(self, date: time.Date, minute: Int) -> Bool {
  date < @date or (date == @date and minute <= @minute)
}

test "the beach keeps Bulgarian time, in winter and in summer" {
  (utc, local) = each(
    ("2027-01-09T10:00:59Z", "2027-01-09 12:00"),
    ("2027-07-01T10:00:00Z", "2027-07-01 13:00"),
    ("2027-07-01T21:30:00Z", "2027-07-02 00:30"),
  )
  now = Now.at(time.parse(utc) else panic("that's a time"))
  expect "{now.date} {ClockTime { minute: now.minute }}" == local
}

test "a time reads back as it was written" (given: ClockTime) {
  expect ClockTime.read("{given}") == given
}

expect ClockTime.read("09:30") == ClockTime { minute: 570 }
expect ClockTime.read(each("24:00", "9:30", "09:60", "09:30:15", "")) is none
