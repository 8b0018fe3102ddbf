// The routes for the table of the sun's direction.
import error
import json { Json }
import time
import server/http { Request, Response, SignedIn, Staff }
import server/verbs { Verbs }
import ./clock { ClockTime, Now }
import ./refusals
import ./spoiled
import ./state { database, State }
import ./sun { Azimuth, Elevation, Reading, SunDay }

pub fn add_routes(edit router: http.Router<Text>) {
  router.read("GET /days/:date/sun", show_date)

  // This is room for a year's readings at five-minute steps, and time to try them against every
  // booking.
  router.with(http.Options { max_body: 10 << 20, cpu: 60s, time_limit: 120s }, group => {
    group.write("PUT /sun", replace_dates)
  })
}

data SunRow is Json { date: time.Date, time: ClockTime, azimuth: Azimuth, elevation: Elevation }
data SunTable is Json { readings: List<SunRow> }

fn show_date(_: SignedIn<Text>, request: Request, date: time.Date) -> SunTable {
  day = database.read(request, state => error.found(state.sun.get(date)))
  readings = day.readings.map((Reading { minute, azimuth, elevation }) => {
    SunRow { date, time: ClockTime { minute }, azimuth, elevation }
  })

  SunTable { readings }
}

// Replaces the readings of each date that the table mentions, and leaves other dates alone.
fn replace_dates(librarian: Staff<Text>, request: Request, sent: SunTable) -> Response {
  days = by_date(sent)
  database.write(request, librarian, (state, tx) => {
    put_days(edit state, days, Now.at(tx.now))
    http.empty(204)
  })
}

fn put_days(edit state: State, days: [(time.Date, SunDay)], now: Now) {
  claim if succeeds and (old state).is_good(now) { state.is_good(now) }

  for (date, day) in days {
    invariant every other: time.Date {
      days.any(((changed, _)) => changed == other)
        or identical(state.sun.row(other), (old state).sun.row(other))
    }

    state.sun.put(date, day)
  }

  found = spoiled.first(state, now, date => days.any(((changed, _)) => changed == date))
  if found is some(it) { fail it.refusal() }
}

fn by_date(sent: SunTable) -> List<(time.Date, SunDay)> {
  var readings = Map<time.Date, List<Reading>>()
  for row in sent.readings {
    reading = Reading { minute: row.time.minute, azimuth: row.azimuth, elevation: row.elevation }
    readings.get_or_insert(row.date, []).push(reading)
  }

  readings.map((date, of_date) => {
    day = SunDay.from_unsorted(of_date) else {
      refusal = error.bad_request(code: "repeated_time")
      fail refusals.explained(refusal, "{date} has two readings for one time")
    }

    (date, day)
  })
}
