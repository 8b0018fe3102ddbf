// Plans and bookings as replies show them.
import format
import json { Json }
import time
import ./beach { Name }
import ./clock { ClockTime }
import ./plan { Plan }
import ./schedule { Booking }

data StandView { umbrella: Name, x: Int, y: Int, from: ClockTime, until: ClockTime }

pub data PlanView is Json {
  date: time.Date,
  start: ClockTime,
  end: ClockTime,
  people: Int,
  places: List<Name>,
  umbrellas: List<StandView>,
}

pub fn of_plan(date: time.Date, plan: Plan) -> PlanView {
  umbrellas = plan.stands.map(stand => StandView {
    umbrella: stand.umbrella,
    x: stand.spot.x,
    y: stand.spot.y,
    from: ClockTime { minute: stand.period.start },
    until: ClockTime { minute: stand.period.end },
  })

  PlanView {
    date,
    start: ClockTime { minute: plan.period.start },
    end: ClockTime { minute: plan.period.end },
    people: plan.people,
    places: plan.places,
    umbrellas,
  }
}

pub data BookingView is Json { id: Text, title: Text, plan: format.Flat<PlanView> }

pub fn of_booking(date: time.Date, booking: Booking) -> BookingView {
  BookingView {
    id: booking.id,
    title: booking.title,
    plan: format.Flat { value: of_plan(date, booking.plan) },
  }
}
