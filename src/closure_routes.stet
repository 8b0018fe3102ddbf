// The routes by which the librarian closes things for a time, and members see what's closed.
import error
import json { Json }
import time
import server/http { Created, Reply, Request, Response, SignedIn, Staff }
import server/members { Members }
import server/verbs { Verbs }
import ./beach { Name }
import ./clearing { Hit }
import ./clock { ClockTime, Now, Period }
import ./closure { Closure, Reason }
import ./long_lists
import ./refusals
import ./searches { Searches }
import ./stale { write_time }
import ./state { database, State }
import ./views

const most_dates = 366
const most_closures = 200

pub fn add_routes(edit router: http.Router<Text>) {
  router.write("DELETE /closures/:id", lift)

  // This is room for every name on the fullest beach, however it's written, memory for a year of
  // full dates, and time to reseat a season's bookings.
  limits = http.Options { max_body: 1 << 20, memory: 1 << 30, cpu: 60s, time_limit: 120s }
  router.with(limits, group => group.write("POST /closures", close))

  // Showing a closure again can take as much memory as its first reply did.
  router.with(
    http.Options { memory: 1 << 30, cpu: 60s },
    group => group.stream("GET /closures", list),
  )
}

data NewClosure is Json {
  things: List<Name>,
  first_date: time.Date,
  last_date: time.Date,
  start: ClockTime? = none,
  end: ClockTime? = none,
  reason: Reason? = none,
  force: Bool = false,
}

fn NewClosure.checked(self) -> Closure {
  NewClosure { things, first_date, last_date, start, end, reason, .. } = self
  if things.is_empty() {
    fail error.bad_request("name something to close", code: "bad_things")
  }

  if not (0 <= last_date.day_number() - first_date.day_number() < most_dates) {
    fail error.bad_request("a closure covers 1 to {most_dates} dates", code: "bad_dates")
  }

  hours: Period? = match (start, end) {
    (none, none) => none
    (some(from), some(to)) if from.minute < to.minute => Period {
      start: from.minute,
      end: to.minute,
    }
    else => fail error.bad_request("give a start and a later end, or neither", code: "bad_times")
  }

  Closure { things: Set.of(things).keys(), first_date, last_date, hours, reason }
}

// The write comes first, so that a refusal, a repeat or a closure that hits nobody needs no search.
fn close(librarian: Staff<Text>, request: Request, new: NewClosure) -> Response {
  closure = new.checked()
  var made = Searches()
  loop {
    if confirm(librarian, request, closure, new.force, made) is some(response) { return response }
    now = write_time()
    made = database.read(request, state => made.completed(state, closure, now))
  }
}

// Returns none, and saves nothing, if the closure needs a search that hasn't been made.
fn confirm(
  librarian: Staff<Text>,
  request: Request,
  closure: Closure,
  force: Bool,
  made: Searches,
) -> Response? {
  stale.try_write(request, librarian, (state, tx) => {
    now = Now.at(tx.now)
    admit(state, now, closure)
    id = tx.new_id()
    hits = made.apply(edit state, id, closure, now)

    // The store discards the edits of a write that's refused.
    stranded = hits.filter(hit => hit.is_stranded())
    if not stranded.is_empty() and not force { return cannot_reseat(tx.members, stranded) }

    Created(views.of_closure(tx.members, id, closure, state.report(id))).respond()
  })
}

// Fails with the reason that the closure is refused, whatever is booked.
fn admit(state: State, now: Now, closure: Closure) {
  if closure.things.first_where(name => not state.beach.can_close(name)) is some(name) {
    refusal = error.bad_request(code: "bad_things")
    fail refusals.explained(refusal, "the beach has no mat, table or umbrella named {name}")
  }

  if closure.is_over(now) {
    fail error.conflict("that time is already over", code: "too_late")
  }

  if state.count_closures_in_force(now) >= most_closures {
    fail error.conflict(
      "there can be {most_closures} closures that aren't over",
      code: "too_many_closures",
    )
  }
}

fn cannot_reseat(accounts: Members, stranded: [Hit]) -> Response {
  bookings = stranded.map(hit => views.of_booking(accounts, hit.date, hit.booking))
  body = json.object()
    .put("error", "cannot_reseat")
    .put("message", "these bookings can't be reseated, so nothing was closed")
  http.json(409, body.put("bookings", bookings).finish())
}

// The reports together can outgrow a request's memory, so this writes one closure at a time.
fn list(caller: SignedIn<Text>, edit out: http.Stream, request: Request) {
  now = Now.at(Clock.now())
  listed = database.read(request, state => {
    state.listed_closures(now).map(((id, closure)) => (id, closure, state.report(id)))
  })

  accounts = database.members()
  long_lists.send(edit out, request, "closures", listed, ((id, closure, report)) => {
    [views.of_closure(accounts, id, closure, report.seen_by(caller.id, caller.role))]
  })
}

fn lift(librarian: Staff<Text>, request: Request, id: Str) -> Response {
  database.write(request, librarian, (state, tx) => {
    if not error.found(state.closures.get(id)).is_listed(Now.at(tx.now)) { fail error.not_found() }
    state.remove_closure(id)
    http.empty(204)
  })
}
