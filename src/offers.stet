// Answers a request for a time and a group size, from what's stored.
import error
import time
import server/http
import ./access
import ./clock { ClockTime, Now, Period }
import ./closure
import ./faults
import ./plan { People, Plan, earliest_start, set_up_minutes }
import ./planner
import ./state { State }

pub data Wanted is http.Query { date: time.Date, start: ClockTime, end: ClockTime, people: People }

// Returns the plan that a booking made now by someone in this role would get, or fails with the
// reason that there's none.
pub fn find(state: State, now: Now, role: Int, wanted: Wanted) -> Plan {
  spec is_full = state.schedule(wanted.date).bookings.size
    >= if role >= access.librarian_role { 200 } else { 180 }

  claim if succeeds {
    faults.is_good(state.beach, state.sky(wanted.date), result)
      and state.schedule(wanted.date).has_room_for(result)
      and closure.allow(state.closures_in_force(wanted.date, now), result)
      and result.people == wanted.people
      and result.period.start == wanted.start.minute
      and result.period.end == wanted.end.minute
      and result.is_in_time(wanted.date, now)
      and not is_full
  }

  // A request that's in time and in sunlight, on a day that isn't full, succeeds if awnings would
  // do.
  claim every period: Period {
    if period.start == wanted.start.minute
        and period.end == wanted.end.minute
        and period.start >= 4 * 60 + 5
        and not now.has_reached(wanted.date, period.start - 5)
        and not is_full
        and state.beach.has_separate_places()
        and not state.sky(wanted.date).rays[period.start..=period.end].has(none)
        and planner.awnings_would_do(
          state.beach,
          state.sky(wanted.date),
          state.schedule(wanted.date),
          state.closures_in_force(wanted.date, now),
          period,
          wanted.people,
        ) {
      succeeds
    }
  }

  (start, end) = (wanted.start.minute, wanted.end.minute)
  if end <= start {
    fail error.bad_request("a gathering ends after it starts", code: "bad_times")
  }

  if now.has_reached(wanted.date, start - set_up_minutes) {
    fail error.conflict("book more than {set_up_minutes} minutes ahead", code: "too_late")
  }

  sky = state.sky(wanted.date)
  if sky.rays[start..=end].has(none) {
    fail error.conflict(
      "the sun's table doesn't cover that time, or the sun is too low",
      code: "no_sun",
    )
  }

  if start < earliest_start {
    fail error.conflict("that's before dawn, whatever the sun's table says", code: "no_sun")
  }

  schedule = state.schedule(wanted.date)
  limit = access.day_limit(role)
  if schedule.bookings.size >= limit {
    if access.is_librarian(role) {
      fail error.conflict("a day can have {limit} bookings", code: "day_full")
    }

    fail error.conflict(
      "organizers can't book a day that has {limit} bookings or more",
      code: "day_full",
    )
  }

  period = Period { start, end }
  planner.find_plan(
    state.beach,
    sky,
    schedule,
    state.closures_in_force(wanted.date, now),
    period,
    wanted.people,
  ) else fail error.conflict("no adjoining places were found that stay shaded", code: "no_shade")
}

// Whether a plan that was found a moment ago can still be booked. `find` claims each of these, so a
// second search only follows a change to what's stored, or to the time.
pub fn is_open(state: State, now: Now, role: Int, date: time.Date, plan: Plan) -> Bool {
  schedule = state.schedule(date)
  plan.is_in_time(date, now)
    and schedule.bookings.size < access.day_limit(role)
    and schedule.has_room_for(plan)
    and closure.allow(state.closures_in_force(date, now), plan)
    and faults.find(state.beach, state.sky(date), plan) is none
}
