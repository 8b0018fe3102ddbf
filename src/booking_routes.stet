// The routes by which organizers find and book places, and volunteers learn what to move.
import error
import json { Json }
import time
import server/http { Created, Reply, Request, Response, SignedIn, Staff }
import server/slots
import server/verbs { Verbs }
import ./access
import ./clock { ClockTime, Now }
import ./long_lists
import ./offers { Wanted }
import ./plan { People, Plan }
import ./replies { Moves }
import ./schedule { Booking, Schedule, Title }
import ./stale { Stale, write_time }
import ./state { database, State }
import ./views { BookingView, PlanView }

pub fn add_routes(edit router: http.Router<Text>) {
  // Most searches take milliseconds, but one that fills the largest beach all day takes seconds.
  // So may a very long list.
  router.with(http.Options { cpu: 20s }, group => {
    group.read("GET /offer", show_offer)
    group.write("POST /bookings", book)
    group.stream("GET /bookings", list_own)
  })

  router.read("GET /bookings/:id", show)
  router.write("DELETE /bookings/:id", cancel)
  router.write("POST /bookings/:id/end", end_early)
  router.read("GET /days/:date/bookings", list_day)
  router.read("GET /days/:date/moves", list_moves)
}

// An offer reserves nothing.
fn show_offer(caller: SignedIn<Text>, request: Request, wanted: Wanted) -> PlanView {
  now = Now.at(Clock.now())
  database.read(request, state => replies.offer(state, now, caller.role, wanted))
}

data NewBooking is Json {
  date: time.Date,
  start: ClockTime,
  end: ClockTime,
  people: People,
  title: Title = "",
}

fn book(caller: SignedIn<Text>, request: Request, new: NewBooking) -> Response {
  if try_to_book(caller, request, new, Now.at(Clock.now())) is some(response) { return response }

  // Groups that search at once find the same places. So those that lost take turns for the date.
  slots.run_when_free("{new.date}", () => 1, 20s, () => {
    loop {
      if try_to_book(caller, request, new, write_time()) is some(response) { return response }
    }
  }) else fail error.unavailable("many groups are booking one date")
}

// Other writes go on during the search. Returns none, and saves nothing, if what it found has gone.
fn try_to_book(caller: SignedIn<Text>, request: Request, new: NewBooking, now: Now) -> Response? {
  NewBooking { date, start, end, people, title } = new
  wanted = Wanted { date, start, end, people }
  plan = database.read(
    request,
    state => offers.find(state, now, caller.role, wanted),
  ) catch refusal {
    // A repeat may be refused for the places that it took itself. `write` knows its first reply.
    return database.write(request, caller, (_, _) => fail refusal)
  }

  confirm(caller, request, date, title, plan)
}

fn confirm(
  caller: SignedIn<Text>,
  request: Request,
  date: time.Date,
  title: Title,
  plan: Plan,
) -> Response? {
  stale.try_write(request, caller, (state, tx) => {
    now = Now.at(tx.now)

    // This comes first, so that a date that has just filled gives day_full to everyone.
    if not offers.is_open(state, now, tx.role, date, plan) { fail Stale {} }

    var schedule = state.schedule(date)
    check_organizer_limits(state, now, tx.user_id, tx.role, schedule)

    booking = Booking { id: tx.new_id(), organizer: tx.user_id, title, plan }
    if not schedule.add(booking) { panic("the schedule has room for an open offer") }
    state.schedules.put(date, schedule)
    Created(views.of_booking(tx.members, date, booking)).respond()
  })
}

// Fails if the member may have no more bookings, on the schedule's date or in all.
fn check_organizer_limits(state: State, now: Now, member_id: Str, role: Int, schedule: Schedule) {
  if not access.is_under_limit_on_date(member_id, role, schedule) {
    fail error.conflict(
      "you can have {access.most_on_date} bookings on one date, counting those that have ended",
      code: "too_many_bookings",
    )
  }

  upcoming = state.upcoming_counts(member_id, now).sum(((_, count)) => count)
  if not access.is_under_limit_of_upcoming(role, upcoming) {
    fail error.conflict(
      "you can hold {access.most_upcoming} bookings at once",
      code: "too_many_bookings",
    )
  }
}

fn show(caller: SignedIn<Text>, request: Request, id: Str) -> BookingView {
  (date, booking) = database.read(request, state => find_booking(state, caller.id, caller.role, id))
  views.of_booking(database.members(), date, booking)
}

// The librarian's list can outgrow a request's memory, so this writes one date at a time. They all
// come from one state, or a closure that's saved meanwhile could show as half done.
fn list_own(caller: SignedIn<Text>, edit out: http.Stream, request: Request) {
  now = Now.at(Clock.now())
  state = database.state()
  accounts = database.members()
  counts = request.compute(() => state.upcoming_counts(caller.id, now))
  long_lists.send(edit out, request, "bookings", counts, ((date, _)) => {
    state.upcoming_on(caller.id, date, now)
      .map(booking => views.of_booking(accounts, date, booking))
  })
}

data Bookings is Json { bookings: List<BookingView> }

fn list_day(_: Staff<Text>, request: Request, date: time.Date) -> Bookings {
  schedule = database.read(request, state => state.schedule(date))
  in_order = schedule.bookings.sorted_by(booking => booking.plan.period.start)
  accounts = database.members()
  Bookings { bookings: in_order.map(booking => views.of_booking(accounts, date, booking)) }
}

// Any member may volunteer, so the list says nothing of whose gathering a move is for.
fn list_moves(_: SignedIn<Text>, request: Request, date: time.Date) -> Moves {
  database.read(request, state => replies.day_moves(state, date))
}

// Once set-up has begun, umbrellas may be out, and the volunteers' list has to keep them.
fn cancel(caller: SignedIn<Text>, request: Request, id: Str) -> Response {
  database.write(request, caller, (state, tx) => {
    (date, booking) = find_booking(state, tx.user_id, tx.role, id)
    if booking.plan.has_begun(date, Now.at(tx.now)) {
      fail error.conflict("set-up has begun, so it can only be ended early", code: "begun")
    }

    var schedule = state.schedule(date)
    schedule.remove(id)
    state.schedules.put(date, schedule)
    http.empty(204)
  })
}

// Frees the places and umbrellas from the next minute, or after the gathering's first minute.
fn end_early(caller: SignedIn<Text>, request: Request, id: Str) -> Response {
  database.write(request, caller, (state, tx) => {
    (date, booking) = find_booking(state, tx.user_id, tx.role, id)
    now = Now.at(tx.now)
    if not booking.plan.has_begun(date, now) {
      fail error.conflict("this gathering hasn't begun, so cancel it instead", code: "not_begun")
    }

    if booking.plan.has_ended(date, now) {
      fail error.conflict("this gathering is over", code: "over")
    }

    end = max(now.minute, booking.plan.period.start) + 1
    var schedule = state.schedule(date)
    shorter = schedule.shorten(id, end)
    state.schedules.put(date, schedule)
    http.json_of(200, views.of_booking(tx.members, date, shorter))
  })
}

// Someone else's booking gets 404, as if it didn't exist.
fn find_booking(state: State, member_id: Str, role: Int, id: Str) -> (time.Date, Booking) {
  error.found(state.booking_for(member_id, role, id))
}
