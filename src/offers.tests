import ./beach { Beach }
import ./samples { add_booking, between, closing, july_1, small_beach }
import ./sun { Reading, SunDay }

// The sun is due south at 45 degrees, all day and all night.
fn endless_day() -> SunDay {
  SunDay {
    readings: List.filled_by(clock.minutes_per_day, minute => {
      Reading { minute, azimuth: 180.0, elevation: 45.0 }
    }),
  }
}

fn wanted_at(date: time.Date, start: clock.Minute) -> Wanted {
  Wanted {
    date,
    start: ClockTime { minute: start },
    end: ClockTime { minute: start + 1 },
    people: 3,
  }
}

fn add_minutes(edit state: State, plan: Plan, count: Int) {
  for start in 700..700 + count {
    add_booking(edit state, "{start}", "bo", Plan { ..plan, period: between(start, start + 1) })
  }
}

type Meanwhile =
  | nothing
  | one_left
  | taken
  | closed
  | day_filled
  | awning_gone
  | sun_gone
  | set_up_begun

test "an offer is open until something that it counted on changes" {
  (role, most) = each((0, 180), (access.librarian_role, 200))
  var state = State { beach: small_beach() }, now = Now { date: july_1, minute: 594 }
  state.sun.put(july_1, endless_day())
  plan = find(state, now, role, wanted_at(july_1, 600))

  meanwhile = each(Meanwhile.all)
  match meanwhile {
    :nothing => {}
    :taken => add_booking(edit state, "1", "bo", plan)
    :closed => state.closures.put("1", closing(plan.places))
    :one_left => add_minutes(edit state, plan, most - 1)
    :day_filled => add_minutes(edit state, plan, most)
    :awning_gone => state.beach.awnings.clear()
    :sun_gone => state.sun.remove(july_1)
    :set_up_begun => now.minute += 1
  }

  expect is_open(state, now, role, july_1, plan) == (meanwhile is :nothing | :one_left)
}

// The other two dates are those on which the clocks go forward and back.
test "whatever is offered has five real minutes of set-up, and once begun or over it stays so" {
  date = each(
    july_1,
    time.Date { year: 2027, month: 3, day: 28 },
    time.Date { year: 2027, month: 10, day: 31 },
  )
  var state = State { beach: Beach { ..small_beach(), awnings: [] } }
  state.sun.put(date, endless_day())

  // What the beach's clock shows at each real minute, from the evening before.
  evening = (time.parse("{date}T00:00:00Z") else panic("that's a time")) - 6h
  nows = List.filled_by(2_000, i => Now.at(evening + 1m * i))
  for start in 0..clock.minutes_per_day - 1 {
    plan = find(state, nows[0], 0, wanted_at(date, start)) catch _ {
      expect start < 5 * 60  // Nowhere in Bulgaria does the sun rise that early.
      continue
    }

    expect plan.stands[0].period.start == start - 5
    expect nows.count(now => plan.has_begun(date, now) and not now.has_reached(date, start)) == 5
    expect nows.map(now => plan.has_begun(date, now)).is_sorted()
    expect nows.map(now => plan.has_ended(date, now)).is_sorted()
  }
}
