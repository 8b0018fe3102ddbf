// Plans, bookings, moves and closures as replies show them.
import format
import json { Json }
import time
import server/members { Members }
import ./beach { Beach, Name, Spot }
import ./clock { ClockTime }
import ./closure { Closure }
import ./moves { Move }
import ./plan { Plan }
import ./report { Report }
import ./schedule { Booking }

data StandView { umbrella: Name, x: Int, y: Int, from: ClockTime, until: ClockTime }

pub data PlanView is Json {
  date: time.Date,
  start: ClockTime,
  end: ClockTime,
  people: Int,
  places: List<Name>,
  umbrellas: List<StandView>,
}

pub fn of_plan(date: time.Date, plan: Plan) -> PlanView {
  umbrellas = plan.stands.map(stand => StandView {
    umbrella: stand.umbrella,
    x: stand.spot.x,
    y: stand.spot.y,
    from: ClockTime { minute: stand.period.start },
    until: ClockTime { minute: stand.period.end },
  })

  PlanView {
    date,
    start: ClockTime { minute: plan.period.start },
    end: ClockTime { minute: plan.period.end },
    people: plan.people,
    places: plan.places,
    umbrellas,
  }
}

pub data BookingView is Json { id: Text, organizer: Text, title: Text, plan: format.Flat<PlanView> }

// This names the organizer, so it's only for them and the librarian. Read `accounts` after the
// booking, since its organizer may have only just signed up.
pub fn of_booking(accounts: Members, date: time.Date, booking: Booking) -> BookingView {
  organizer = accounts.get(booking.organizer) else panic("no account is ever closed")
  BookingView {
    id: booking.id,
    organizer: organizer.name,
    title: booking.title,
    plan: format.Flat { value: of_plan(date, booking.plan) },
  }
}

type Action = put_up | put_away

// `to` is left out only for an umbrella that has since been taken off the beach, and has no home.
pub data MoveView is Json { time: ClockTime, umbrella: Name, action: Action, to: Spot? }

pub fn of_move(beach: Beach, move: Move) -> MoveView {
  MoveView {
    time: ClockTime { minute: move.minute },
    umbrella: move.umbrella,
    action: if move.to is none { :put_away } else { :put_up },
    to: move.to else beach.umbrella(move.umbrella).map(umbrella => umbrella.home()),
  }
}

pub data ClosureView is Json {
  id: Text,
  things: List<Name>,
  first_date: time.Date,
  last_date: time.Date,
  start: ClockTime?,
  end: ClockTime?,
  reason: Text?,
  reseated: List<BookingView>,
  ended: List<BookingView>,
  cancelled: List<BookingView>,
}

// This shows all of `report`, so pass only what the caller may see.
pub fn of_closure(accounts: Members, id: Str, closure: Closure, report: Report) -> ClosureView {
  ClosureView {
    id,
    things: closure.things,
    first_date: closure.first_date,
    last_date: closure.last_date,
    start: closure.hours.map(hours => ClockTime { minute: hours.start }),
    end: closure.hours.map(hours => ClockTime { minute: hours.end }),
    reason: closure.reason,
    reseated: report.reseated.map(it => of_booking(accounts, it.date, it.booking)),
    ended: report.ended.map(it => of_booking(accounts, it.date, it.booking)),
    cancelled: report.cancelled.map(it => of_booking(accounts, it.date, it.booking)),
  }
}
