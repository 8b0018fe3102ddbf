// Proves that the shared replies say nothing of any booking's organizer, title or id, and that
// a closure's report shows an organizer just their own. Nothing calls this code.
import error
import time
import ./access
import ./beach { Place }
import ./clock { Now, Period }
import ./offers { Wanted }
import ./replies
import ./report { Entry, Report }
import ./schedule { Schedule }
import ./state { State }
import ./views { PlanView }

// On this date, the two differ at most in their bookings' organizers, titles and ids.
spec fn look_alike(one: State, other: State, date: time.Date) -> Bool {
  identical(one.beach, other.beach)
    and identical(one.sun, other.sun)
    and identical(one.closures, other.closures)
    and have_same_plans(one.schedule(date), other.schedule(date))
}

spec fn have_same_plans(one: Schedule, other: Schedule) -> Bool {
  one.bookings.size == other.bookings.size
    and every i in 0..one.bookings.size { identical(one.bookings[i].plan, other.bookings[i].plan) }
}

pub proof fn moves_name_nobody(one: State, other: State, date: time.Date) {
  require look_alike(one, other, date)
  claim if replies.day_moves(one, date) returns first
      and replies.day_moves(other, date) returns second {
    identical(first, second)
  }

  stands_agree(one.schedule(date), other.schedule(date))
}

type Outcome = offered(PlanView) | refused(error.Error)

fn outcome_of(state: State, now: Now, role: Int, wanted: Wanted) -> Outcome {
  :offered(replies.offer(state, now, role, wanted) catch refusal { return :refused(refusal) })
}

// `POST /bookings` gets its plan or its refusal from the same `offers.find`.
pub proof fn offers_name_nobody(one: State, other: State, now: Now, role: Int, wanted: Wanted) {
  require look_alike(one, other, wanted.date)
  claim if outcome_of(one, now, role, wanted) returns first
      and outcome_of(other, now, role, wanted) returns second {
    identical(first, second)
  }

  (start, end) = (wanted.start.minute, wanted.end.minute)
  (day, other_day) = (one.schedule(wanted.date), other.schedule(wanted.date))
  stands_agree(day, other_day)
  if start < end {
    free_places_agree(day, other_day, one.beach.places, Period { start, end })
  }
}

pub proof fn organizer_sees_only_own(whole: Report, member_id: Str, role: Int) {
  require role < access.librarian_role
  claim if whole.seen_by(member_id, role) returns seen {
    seen.reseated == whole.reseated.filter(it => it.booking.organizer == member_id)
      and seen.ended == whole.ended.filter(it => it.booking.organizer == member_id)
      and seen.cancelled == whole.cancelled.filter(it => it.booking.organizer == member_id)
  }
}

pub proof fn librarian_sees_all(whole: Report, member_id: Str) {
  claim whole.seen_by(member_id, access.librarian_role) == whole
}

proof fn stands_agree(one: Schedule, other: Schedule) {
  require have_same_plans(one, other)
  claim identical(one.stands(), other.stands())
}

proof fn free_places_agree(one: Schedule, other: Schedule, places: List<Place>, period: Period) {
  require have_same_plans(one, other)
  claim identical(one.free_places(places, period), other.free_places(places, period))

  filter_same(places, place => one.is_free(place, period), place => other.is_free(place, period))
}
