// The routes by which organizers find and book places.
import error
import json { Json }
import time
import server/http { Created, Reply, Request, Response, SignedIn }
import server/verbs { Verbs }
import ./access
import ./clock { ClockTime, Now }
import ./offers { Wanted }
import ./plan { People }
import ./schedule { Booking, Title }
import ./state { database, State }
import ./views { BookingView, PlanView }

pub fn add_routes(edit router: http.Router<Text>) {
  router.read("GET /offer", show_offer)
  router.write("POST /bookings", book)
  router.read("GET /bookings/:id", show)
}

// An offer reserves nothing.
fn show_offer(_: SignedIn<Text>, request: Request, wanted: Wanted) -> PlanView {
  now = Now.at(Clock.now())
  views.of_plan(wanted.date, database.read(request, state => offers.find(state, now, wanted)))
}

data NewBooking is Json {
  date: time.Date,
  start: ClockTime,
  end: ClockTime,
  people: People,
  title: Title = "",
}

// The search runs inside the change, so two organizers who ask at once get different places.
fn book(caller: SignedIn<Text>, request: Request, new: NewBooking) -> Response {
  NewBooking { date, start, end, people, title } = new
  database.write(request, caller, (state, tx) => {
    plan = offers.find(state, Now.at(tx.now), Wanted { date, start, end, people })
    booking = Booking { id: tx.new_id(), organizer: tx.user_id, title, plan }
    var schedule = state.schedule(date)
    if not schedule.add(booking) { panic("the schedule has room for what's offered") }
    state.schedules.put(date, schedule)
    Created(views.of_booking(date, booking)).respond()
  })
}

fn show(caller: SignedIn<Text>, request: Request, id: Str) -> BookingView {
  database.read(request, state => {
    (date, booking) = find_booking(state, caller.id, caller.role, id)
    views.of_booking(date, booking)
  })
}

// Someone else's booking gets 404, as if it didn't exist.
fn find_booking(state: State, member_id: Str, role: Int, id: Str) -> (time.Date, Booking) {
  (date, booking) = error.found(state.booking(id))
  if not access.may_manage(member_id, role, booking) { fail error.not_found() }
  (date, booking)
}
