# Reading in the Shade

This is an HTTP service that books a beach library's mats and tables by where the shade will fall.
The librarian enters the beach and a table of the sun's direction. An organizer asks for a time and
a group size, and gets adjoining places that are fully shaded at every minute, with umbrellas
reserved where the awnings fall short. Volunteers get a list of when and where to move them.

This page shows how to [run it](#running-it) and use its [routes](#routes), gives its
[times and sizes](#times-and-sizes), and says [what's proved](#whats-proved-and-whats-tested).
NOTES.md has the finer rules, and AGENTS.md is for programmers.

## Running it

Build the server and start it:

    stet build
    LIBRARIAN_NAME=librarian LIBRARIAN_PASSWORD='a long password' tmp/main

The two `LIBRARIAN_` settings make the librarian's account on the first run. It listens on
127.0.0.1:8080 and keeps its data in data/, unless you set `HOST`, `PORT` or `DATA`.

In another shell, log in as the librarian, and enter a beach and the sun. Use a later date if this
one has passed.

    log_in() { curl -s 127.0.0.1:8080/$1 --json "{\"name\":\"$2\",\"password\":\"a long password\"}" |
      sed 's/.*"token":"\([^"]*\)".*/Authorization: Bearer \1/'; }
    librarian=$(log_in login librarian)

    curl -X PUT 127.0.0.1:8080/beach -H "$librarian" --json '{
      "width": 3000, "depth": 2000,
      "places": [
        {"name": "M1", "kind": "mat", "x": 600, "y": 700, "width": 180, "depth": 90, "seats": 3},
        {"name": "T1", "kind": "table", "x": 600, "y": 830, "width": 120, "depth": 80,
         "height": 75, "seats": 4}],
      "awnings": [{"name": "Big", "x": 700, "y": 400, "width": 600, "depth": 400, "height": 240}],
      "umbrellas": [{"name": "Red", "x": 100, "y": 100, "radius": 120, "height": 220}]}'

    curl -X PUT 127.0.0.1:8080/sun -H "$librarian" --json '{"readings": [
      {"date": "2028-07-01", "time": "09:00", "azimuth": 90.6, "elevation": 35.0},
      {"date": "2028-07-01", "time": "10:00", "azimuth": 101.6, "elevation": 45.8},
      {"date": "2028-07-01", "time": "11:00", "azimuth": 115.9, "elevation": 56.2}]}'

Then sign up as an organizer, and book a story hour for seven people:

    ann=$(log_in join ann)
    curl 127.0.0.1:8080/bookings -H "$ann" --json \
      '{"date": "2028-07-01", "start": "09:00", "end": "11:00", "people": 7, "title": "Story hour"}'

The group gets the mat and the table, and the umbrella for what the awning misses. The reply comes
on one line, and yours will have another `id`.

```json
{"id":"0664a8b634ae083d5db55f5bb0cd3290","organizer":"ann","title":"Story hour",
 "date":"2028-07-01","start":"09:00","end":"11:00","people":7,"places":["M1","T1"],
 "umbrellas":[{"umbrella":"Red","x":830,"y":850,"from":"08:55","until":"10:14"},
              {"umbrella":"Red","x":770,"y":830,"from":"10:14","until":"11:00"}]}
```

Any member can read the volunteers' list:

    curl 127.0.0.1:8080/days/2028-07-01/moves -H "$ann"

It has them put the umbrella up five minutes early, move it once to follow the sun, and put it away.

```json
{"moves":[{"time":"08:55","umbrella":"Red","action":"put_up","to":{"x":830,"y":850}},
          {"time":"10:14","umbrella":"Red","action":"put_up","to":{"x":770,"y":830}},
          {"time":"11:00","umbrella":"Red","action":"put_away","to":{"x":100,"y":100}}]}
```

## Routes

| Route | Who | What it does |
|-|-|-|
| `POST /join`, `/login` | anyone | Takes a `name` and a `password`, and returns a bearer `token` |
| `POST /logout` | a member | Ends the session |
| `PUT /beach` | the librarian | Replaces the whole beach |
| `PUT /sun` | the librarian | Replaces the readings of each date that it mentions |
| `GET /beach`, `/days/:date/sun` | a member | Shows what the librarian entered |
| `GET /offer?date=&start=&end=&people=` | a member | Shows what a booking would get, and reserves nothing |
| `POST /bookings` | a member | Finds places and umbrellas, and confirms them |
| `GET /bookings` | a member | Lists their bookings that haven't ended, by date and then by start |
| `GET /bookings/:id` | its organizer, or the librarian | Shows a booking |
| `DELETE /bookings/:id` | the same | Cancels it, until set-up begins five minutes before the start |
| `POST /bookings/:id/end` | the same | After that, ends it early |
| `GET /days/:date/bookings` | the librarian | Lists a day's bookings |
| `GET /days/:date/moves` | a member | Lists when and where to `put_up` and `put_away` each umbrella |
| `POST /closures` | the librarian | Closes mats, tables and umbrellas, and reseats their groups |
| `GET /closures` | a member | Lists the closures through their last dates, oldest first, with what each did |
| `DELETE /closures/:id` | the librarian | Lifts one. No booking goes back to what it had |
| `GET /healthz` | anyone | Says that the server is up |

A refusal has an `error` code and a `message`. A server that's too busy to search answers 503, and
the request can be sent again.

### The beach and the sun

Dates and times are Bulgarian local time. Lengths are whole centimetres, with x to the east and y to
the north of the beach's south-west corner. A *place* is a mat or a table. Places and awnings are
level rectangles along those axes, given by their south-west corners, and places can't overlap. An
umbrella is a level disc, and its x and y are its home. A beach can have 100 places, 30 awnings and
30 umbrellas.

Azimuth is in degrees clockwise from north, and elevation in degrees above the horizon. Give a
reading every ten minutes if you can, since the sun between them is an estimate.

A change to the beach or the sun gets 409 `spoils_booking`, and names the booking, if one that
hasn't ended would no longer be good.

### Bookings

A booking's *set-up* begins five minutes before its start. It has to be made before then, and can't
start before 04:05. A request for places may get 409 with `no_shade`, `no_sun`, `too_late`,
`day_full` or `too_many_bookings`. With umbrellas the search is greedy, so it may give `no_shade` to
a group that a cleverer arrangement would seat.

Every reply that shows a booking has its `organizer`, which is the name of the account that made it,
as it was signed up. Offers and the list of moves name nobody.

There are limits on bookings. Those that have ended count toward a date's, even if they ended early,
and cancelled ones don't.
- A date can have 200 bookings. Once it has 180, whoever made them, only the librarian can book it.
  A date that's full for the caller gets `day_full`, for an offer as for a booking.
- An organizer can have 10 bookings on one date, and 50 in all that haven't ended. One more gets
  `too_many_bookings`, unless the date is full too. An offer ignores these two limits, and the
  librarian has neither.
- Bookings that were saved before there was a limit all stay, and count toward it.

If the clock is set back by up to a minute, writes go by the time of the last one until the clock
catches up. So a booking at the edge of the five minutes' notice gets 409 `too_late`, though an
offer may still show places. A larger step back, or a restart, is followed at once.

### The volunteers' list

The list of moves changes with each booking, cancellation and closure, so volunteers should work
from a fresh one.

**A move within a gathering is given no time.** An umbrella gets five minutes to be put up at first,
but when it has to follow the sun, it's due at its new spot in the minute that it leaves the old.
The group may be in the sun while it's carried.

### Closing things

The librarian can take mats, tables and umbrellas out of use for a time:

    curl 127.0.0.1:8080/closures -H "$librarian" --json '{"things": ["M1", "Red"],
      "first_date": "2028-07-01", "last_date": "2028-07-03", "start": "12:00", "end": "14:00",
      "reason": "wind"}'

A closure names mats, tables and umbrellas on the beach, and covers up to 366 dates. `start` and
`end` apply on each date, so leave both out for whole days. `reason` is optional, has up to 200
characters, and is shown to every member. Anything else gets 400. A closure is over from its `end`
on its last date, and then closes nothing. A new one that's already over gets 409 `too_late`. There
can be 200 that aren't over, and one more gets 409 `too_many_closures`.

No offer or new booking has a thing while it's closed, and an umbrella's set-up counts. Closed
things stay on the beach, so poles still keep clear of them. Closures go by names, may overlap, and
never stop a change to the beach. **So renaming a closed thing opens it.** Close it again under its
new name.

A booking is hit if, from the next minute on, it has a thing while that's closed. Those are taken
date by date, in the order that they were booked:
- If its set-up hasn't begun, it's reseated on what an offer for its time and size would get, with
  its own places and umbrellas free. The limits on bookings don't apply.
- If nothing is found, or its set-up has begun, it's stranded. Then nothing changes, and the reply
  is 409 `cannot_reseat`, with every stranded one in `bookings`.
- With `"force": true`, a stranded booking is cancelled instead. If its set-up has begun, it's ended
  when it would first have a closed thing, but not before its own first minute is over.

Success is 201, with the closure and three lists of bookings: `reseated` and `ended` as they now
are, and `cancelled` as they were. The service sends their organizers no message.

**Looking it up later.** `GET /closures` has the same three lists under each closure. The librarian
sees every booking in them, and an organizer sees only their own. They're a record of that moment,
and don't follow later changes to the bookings or the beach. A closure is listed until midnight at
the end of its last date, even if it's over sooner or hit nobody. Until then it can be lifted, and
its lists go with it, so ring round first. After that, lifting it gets 404. A closure that was saved
before the lists were kept has three empty ones.

**While it searches,** other requests go on, bookings included. Its result is as if it had all been
done at the moment when it's saved. So it searches again for any group whose choices have changed
meanwhile, and starts over if the beach has changed, or the sun's table or the closures on its
dates.

**If it gets 503 or 413,** nothing has changed, so close fewer dates at a time. It gets 503 if it
runs out of time, which is after two minutes. It gets 413 if its three lists alone come to more than
64 MiB, or if it would save more than 128 MiB of bookings. That counts all those on each date that
it changes, and those in its lists again.

## Times and sizes

These were measured by hand. Unless they say otherwise, they're for the fullest beach.

**Offers and bookings.** Whether or not mats touch, a search takes a few milliseconds if the awnings
can seat the group. With umbrellas, an hour's gathering usually takes well under a second, and the
slowest of 800 on random beaches took 1.2 s. Filling the beach with umbrellas all day takes up to
three. Other requests go on meanwhile, and a booking searches again if one of them takes what it
found. A thousand closures that are over, but still listed, add about a millisecond to a booking.

**A new beach or sun's table** is tried against the bookings while other writes wait. That takes
about a tenth of a second for each day that's filled with umbrellas.

**A closure** makes one search for each booking that it tries to reseat, one after another.

| A closure that reseats | Takes | Holds up other writes for |
|-|-|-|
| A season of 345 one-hour gatherings, under awnings | under 1 s | about 0.1 s |
| The same season, with every place in need of umbrellas | about 5 s | under 0.5 s |
| 15 gatherings that each fill the beach with umbrellas all day | about 15 s | about 1.5 s |
| A year of 200 one-minute bookings a day, on a beach of two mats | up to 6.5 s | up to 3.5 s |

That year's closure saves about 11 MiB, with short titles and no umbrellas. Its lists take up to
60 MB of the server's memory, and add about 0.1 s to the librarian's `GET /closures`. They don't
slow offers or bookings, which never read them.

**A member's list of bookings** is never too long to send. It goes out a date at a time, and shows
them as they were when it was asked for. 13,500 bookings of 100 mats each are about 100 MB, and take
under a second.

## What's proved, and what's tested

`stet prove` checks the proofs, and `stet test --scripts` runs the tests. The numbers below are
those of the rules in NOTES.md. A booking's *plan* is its time, its places and where its umbrellas
stand. What's said of writes holds for every change that any route saves. What's *checked on every
call* isn't proved, but a mistake there fails the request and saves nothing.

The proofs trust the library's store and sign-in, and that the clock isn't set back. They don't say
that a request finishes in time, or without a panic.

### Shade and seats (1, 4)
- **It's proved** that a plan counts as shaded exactly when every square centimetre of its places is
  in the shadow of an awning or one of its own umbrellas, at every minute from its start through its
  end. Shadows are rounded to the nearest centimetre. A plan counts as *good* exactly when it's
  shaded, its places adjoin and seat everyone, and each pole has room. A pole has room at its home,
  or on the beach beside open sand and at least a metre from other umbrellas' homes.
- **It's only tested** that the sunlight's direction at each minute is worked out rightly from the
  sun's table. Three tests follow the volunteers' list through whole days, as groups book, cancel,
  leave early and are reseated, and trace the real sun with none of the server's code.

### The search (1, 3, 4, 8, 9)
- **It's proved** that the search never refuses a group that could sit together under the awnings
  alone, on places that are free and aren't closed. It never locks the store against other writes.
- **It's checked on every call** that the plan it finds is good, clashes with no booking and has
  nothing closed. It's proved that no plan is offered, booked or used to reseat unless it passes.
- **It's only tested** that its plans do pass, which of several wins, and that no umbrella is
  reserved while the awnings would do. It's compared with a plain search that tries umbrellas for
  every place and a pole at every spot, and its work is limited on large, crowded beaches.

### Clashes and the volunteers' list (2, 3)
- **It's proved** that no mat, table or umbrella is in two bookings at once, and that no write saves
  two places that overlap or share a name. No umbrella is at two spots at once, or is reserved
  before its booking's set-up or after its end. Open umbrellas' poles are at least a metre apart. A
  new booking only counts as a clash if it would break one of those.
- **It's proved** that the list brings each umbrella to wherever a booking needs it, and never takes
  it away while that booking still does. It's in time order, has no move that isn't needed, and
  leaves every umbrella put away. No write adds a move that's already due, or takes one off, though
  one that puts an umbrella away does show its home as it is now.
- **It's only tested** that the moves already made keep their order.

### Confirmed bookings (5, 9, 12)
- **It's proved** that no write makes, cancels or reseats a booking once its set-up has begun, or
  makes one that starts before 04:05. A booking only changes by ending early, or by getting other
  places and umbrellas because it had something closed. One that's ended early keeps its places,
  umbrellas and shade until its new end, and no other booking changes.
- **It's proved** that if all bookings are good, they stay good until they end or are cancelled,
  even through a closure, or a change to the beach or the sun's table.
- **It's checked on every call** that no write moves a booking to another date.
- **It's only tested** that bookings last through races, crashes and disk faults, and that the clock
  is read rightly in Bulgarian time. Every start is tried for five real minutes of set-up, over
  midnight and both changes of the clocks. Bookings and closures are tried after the clock is set
  back by 2 s to an hour.

### Who may see and change what (6)
- **It's proved** that only the librarian changes the beach, the sun's table or the closures, and
  that only its organizer or the librarian looks up or changes a booking. Offers, their refusals and
  the volunteers' list don't depend on any booking's organizer, title or id.
- **It's proved** that a date's part of a member's list has exactly their own bookings that haven't
  ended. An organizer's part of a closure's lists is all of their own bookings and no others, and
  the librarian's is all of them. Both keep the lists' order.
- **It's only tested** which account counts as the librarian's, that a member's list has every date
  in order, and that a reply shows only the caller's part. So is that no reply of the whole server
  tells an outsider a booking's organizer, title or id. How long a reply takes isn't compared.

### Limits on bookings (7)
- **It's proved** that nothing is offered on a date that's full for the caller. An organizer never
  adds a booking that leaves them with more than 10 on its date, or leaves the date with more than
  180. Nobody adds one that leaves a date with more than 200.
- **It's only tested** that an organizer has at most 50 bookings that haven't ended.

### Closures (8, 9, 10)
- **It's proved** that from the next minute on, no booking has a thing that a saved closure closes
  at that time. The exception is a gathering of just one minute whose set-up has begun.
- **It's proved** that a closure leaves alone each booking that it doesn't hit. If it hits one whose
  set-up has begun, that ends when it would first have a closed thing, but not before its own first
  minute is over. Any other that it hits is cancelled, or changes only its places and umbrellas.
- **It's only tested** that a closure is saved as it was asked for, keeps to its limits, strands
  nobody without `force`, and happens whole through races, crashes and disk faults. That it reseats
  groups when there's room, in order and on what an offer would give, is compared with a slow model.

### Looking up a closure (11)
- **It's proved** that a closure is saved together with its lists. Each booking that it changes is
  in `reseated` or `ended` as the closure left it, and each that it removes is in `cancelled` as it
  was. The lists never change while it's saved, and are removed with it.
- **It's proved** that a closure stays saved as it is until its last date has ended. Only a write of
  the librarian's that removes just that closure, and changes no other closure or booking, takes it
  away sooner. Those that are listed are exactly the saved ones whose last date hasn't ended.
- **It's only tested** that the lists have nothing else, whether a booking is in `reseated` or in
  `ended`, and that `GET /closures` shows them as they were in the closure's first reply.

### Requests, replies and older data
All of this is only tested. Valid requests are accepted, up to the fullest beach and to each limit.
Refusals have the right code and say why in words, and a booking is shown with its organizer's name.
Data opens from before there were limits, closures or their lists. Each route also works with 27,000
large bookings, which slow/many_bookings.stet tries. That takes minutes, and is run by hand.
