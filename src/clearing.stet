// Decides what becomes of the bookings that a new closure hits.
part clearing_proofs

import time
import ./clock { Now }
import ./closure { Closure }
import ./plan { Plan }
import ./promises { Change }
import ./report { Entry, Report }
import ./schedule { Booking, Schedule }
import ./state { State }

pub type Fate = reseated(Plan) | ended(Plan) | cancelled

// `booking` is as it was before the closure.
pub data Hit { date: time.Date, booking: Booking, fate: Fate }

pub fn Hit.is_stranded(self) -> Bool { @fate is not :reseated(_) }

// Puts the closure in force, deals with each booking that it hits, as `force` would, and saves its
// report. Returns the hits date by date, in the order that they were booked. `find` is given a
// date, its other bookings and a group's old plan, and returns a new one if there is any.
pub fn put_in_force<E>(
  edit state: State,
  id: Str,
  closure: Closure,
  now: Now,
  find: fn(time.Date, Schedule, Plan) -> Plan? fails E,
) -> List<Hit> {
  require not state.closures.has(id)
  claim identical(state.beach, (old state).beach) and identical(state.sun, (old state).sun)
  claim every other: Text {
    other == id
      or state.closures.row(other) is none
      or identical(state.closures.row(other), (old state).closures.row(other))
  }

  claim every other: Text {
    if (old state).closures.row(other) is some(it) and now.date <= it.last_date {
      state.closures.row(other) == it
    }
  }

  claim state.closures.row(id) == closure
  claim if succeeds {
    every date: time.Date { is_cleared_on(old state, state, date, closure, now) }
  }

  claim if succeeds and (old state).respects_closures(now) { state.respects_closures(now) }
  claim if succeeds {
    state.reports.row(id) is some(report) and state.is_reported(old state, report)
  }

  claim every other: Text { other == id or is_kept_or_forgotten(old state, state, other) }

  forget_unlisted(edit state, now)
  state.closures.put(id, closure)
  var hits = List<Hit>()
  dates = state.schedules.all().keys()
  for done, date in dates {
    invariant every day: time.Date {
      if dates[..done].has(day) {
        is_cleared_on(old state, state, day, closure, now)
      } else {
        identical(state.schedules.row(day), (old state).schedules.row(day))
      }
    }

    invariant every other_id: Text, day: time.Date {
      if (old state).respects_closures(now)
          and other_id != id
          and state.closures.row(other_id) is some(other) {
        state.respects_on(day, other, now)
      }
    }

    invariant every day: time.Date {
      if (old state).schedules.row(day) is some(was) {
        state.schedules.row(day) is some(left)
          and every booking in was.bookings { is_accounted_for(hits, day, booking, left) }
      }
    }

    if not closure.is_in_force(date, now) {
      proof unchanged_day_keeps_promises(
        state.schedule(date),
        date,
        state.closures_in_force(date, now),
        closure,
        now,
      )
      continue
    }

    var schedule = state.schedule(date)
    in_force = state.closures_in_force(date, now)
    of_day = clear_day(edit schedule, date, closure, in_force, now, find)
    proof cleared_day_keeps_promises(
      Change { date, now, before: state.schedule(date), after: schedule, closures: in_force },
      closure,
    )
    proof cleared_day_respects_others(state.schedule(date), schedule, date, closure, in_force, now)
    if of_day.is_empty() { continue }
    state.schedules.put(date, schedule)
    hits.append(of_day)
  }

  state.reports.put(id, Frozen.of(report_of(hits)))
  hits
}

fn report_of(hits: [Hit]) -> Report {
  claim every hit in hits { hit.is_in(result) }

  var lists = Report {}
  for Hit { date, booking, fate } in hits {
    match fate {
      :reseated(plan) => lists.reseated.push(Entry { date, booking: Booking { ..booking, plan } })
      :ended(plan) => lists.ended.push(Entry { date, booking: Booking { ..booking, plan } })
      :cancelled => lists.cancelled.push(Entry { date, booking })
    }
  }

  lists
}

// Every offer reads all the closures, so they mustn't pile up.
fn forget_unlisted(edit state: State, now: Now) {
  claim every id: Text {
    state.closures.row(id) is none
      or identical(state.closures.row(id), (old state).closures.row(id))
  }

  claim every id: Text {
    if (old state).closures.row(id) is some(it) and now.date <= it.last_date {
      state.closures.row(id) == it
    }
  }

  claim every id: Text { is_kept_or_forgotten(old state, state, id) }

  for (id, closure) in state.closures.all().to_list() {
    if not closure.is_listed(now) { state.remove_closure(id) }
  }
}

// `in_force` has the closures that are in force on the date, including the new one.
fn clear_day<E>(
  edit schedule: Schedule,
  date: time.Date,
  new: Closure,
  in_force: [Closure],
  now: Now,
  find: fn(time.Date, Schedule, Plan) -> Plan? fails E,
) -> List<Hit> {
  claim if succeeds { is_cleared(old schedule, schedule, date, new, in_force, now) }
  claim if succeeds and result.is_empty() { schedule == old schedule }
  claim if succeeds {
    every was in (old schedule).bookings { is_accounted_for(result, date, was, schedule) }
  }

  var hits = List<Hit>()
  booked = copy schedule.bookings
  for done, booking in booked {
    invariant not hits.is_empty() or schedule == old schedule
    invariant every i in done..booked.size { schedule.bookings.has(booked[i]) }
    invariant every i in 0..done { is_accounted_for(hits, date, booked[i], schedule) }
    invariant every i in 0..done {
      may_cancel(booked[i], date, new, now)
        or any kept in schedule.bookings { kept.id == booked[i].id }
    }

    invariant every kept in schedule.bookings {
      any i in 0..booked.size {
        if i < done {
          may_become(booked[i], kept, date, new, in_force, now)
        } else {
          kept == booked[i]
        }
      }
    }

    was = booking.plan
    first = new.first_hit(date, now, was) else continue
    spec (earlier, before) = (hits, schedule)
    if was.has_begun(date, now) {
      shorter = schedule.shorten(booking.id, max(first, was.period.start + 1))
      hits.push(Hit { date, booking, fate: :ended(shorter.plan) })
      proof hit_is_accounted_for(earlier, hits, date, booking, before, schedule)
      continue
    }

    turn = schedule.bookings.find_where(it => it.id == booking.id) else panic("it's still there")
    schedule.remove(booking.id)
    if was.is_in_time(date, now) and find(date, schedule, was) is some(found) {
      plan = Plan { ..was, places: found.places, stands: found.stands }
      if not closure.allow(in_force, plan) { panic("the search proposed something that's closed") }
      if not schedule.insert(turn, Booking { ..booking, plan }) {
        panic("the search proposed a plan that clashes")
      }

      hits.push(Hit { date, booking, fate: :reseated(plan) })
    } else {
      hits.push(Hit { date, booking, fate: :cancelled })
    }

    proof hit_is_accounted_for(earlier, hits, date, booking, before, schedule)
  }

  hits
}
