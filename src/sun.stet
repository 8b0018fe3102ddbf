// The librarian's table of the sun's direction.
import ./clock { Minute }

// Degrees clockwise from north, so the sun is at 90 when it's due east.
pub type Azimuth = F64 where 0.0 <= it <= 360.0

// Degrees above the horizon.
pub type Elevation = F64 where -90.0 <= it <= 90.0

pub data Reading { minute: Minute, azimuth: Azimuth, elevation: Elevation }

// One date's part of the table, earliest first.
pub data SunDay { readings: List<Reading> = [] }
  where every i in 1..readings.size { readings[i - 1].minute < readings[i].minute }

// Returns none if two readings are for the same minute.
pub fn SunDay.from_unsorted(take readings: List<Reading>) -> SunDay? {
  readings.sort_by(reading => reading.minute)
  for i in 1..readings.size {
    if readings[i - 1].minute >= readings[i].minute { return none }
  }

  SunDay { readings }
}
