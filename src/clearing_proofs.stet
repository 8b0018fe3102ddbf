// What a closure may do to each booking, and why that keeps the rules in `State.rules`.
part of clearing

spec fn is_cleared_on(
  before: State,
  after: State,
  date: time.Date,
  new: Closure,
  now: Now,
) -> Bool {
  match (before.schedules.row(date), after.schedules.row(date)) {
    (some(was), some(left)) => keeps_promises(
      Change { date, now, before: was, after: left, closures: after.closures_in_force(date, now) },
      new,
    )
    (none, none) => true
    else => false
  }
}

spec fn is_cleared(
  before: Schedule,
  after: Schedule,
  date: time.Date,
  new: Closure,
  in_force: [Closure],
  now: Now,
) -> Bool {
  (every was in before.bookings {
    may_cancel(was, date, new, now) or any kept in after.bookings { kept.id == was.id }
  })
    and every kept in after.bookings {
      any was in before.bookings { may_become(was, kept, date, new, in_force, now) }
    }
}

spec fn is_hit(was: Booking, date: time.Date, new: Closure, now: Now) -> Bool {
  any minute: Int { new.hits_at(date, now, was.plan, minute) }
}

spec fn may_cancel(was: Booking, date: time.Date, new: Closure, now: Now) -> Bool {
  is_hit(was, date, new, now) and not was.plan.has_begun(date, now)
}

// One that isn't hit stays as it is. One that has begun ends as soon as it would have a closed
// thing, or after its first minute. Any other only changes its places and umbrellas, to open ones.
spec fn may_become(
  was: Booking,
  kept: Booking,
  date: time.Date,
  new: Closure,
  in_force: [Closure],
  now: Now,
) -> Bool {
  if not is_hit(was, date, new, now) { return kept == was }
  if was.plan.has_begun(date, now) {
    return any first: Int {
      new.hits_at(date, now, was.plan, first)
        and (every minute: Int {
          first <= minute or not new.hits_at(date, now, was.plan, minute)
        })
        and kept == Booking { ..was, plan: was.plan.until(max(first, was.plan.period.start + 1)) }
    }
  }

  Plan { places, stands, .. } = kept.plan
  kept == Booking { ..was, plan: Plan { ..was.plan, places, stands } }
    and closure.allow(in_force, kept.plan)
}

// The booking is still there as it was, or one of the hits says truly what became of it.
spec fn is_accounted_for(hits: [Hit], date: time.Date, was: Booking, left: Schedule) -> Bool {
  left.bookings.has(was) or any hit in hits {
    hit.date == date and hit.booking == was and hit.is_true_of(left)
  }
}

spec fn Hit.is_true_of(self, left: Schedule) -> Bool {
  match @fate {
    :reseated(plan) | :ended(plan) => left.bookings.has(Booking { ..@booking, plan })
    :cancelled => every kept in left.bookings { kept.id != @booking.id }
  }
}

spec fn Hit.is_in(self, lists: Report) -> Bool {
  Hit { date, booking, fate } = self
  match fate {
    :reseated(plan) => lists.reseated.has(Entry { date, booking: Booking { ..booking, plan } })
    :ended(plan) => lists.ended.has(Entry { date, booking: Booking { ..booking, plan } })
    :cancelled => lists.cancelled.has(Entry { date, booking })
  }
}

// A closure's report only changes by going with it.
spec fn is_kept_or_forgotten(before: State, after: State, id: Text) -> Bool {
  if after.closures.row(id) is none and before.closures.row(id) is not none {
    after.reports.row(id) is none
  } else {
    identical(after.reports.row(id), before.reports.row(id))
  }
}

spec fn keeps_promises(change: Change, new: Closure) -> Bool {
  not change.adds_booking()
    and change.cancels_in_time()
    and change.only_ends_or_reseats()
    and change.gives_nothing_closed()
    and every kept in change.after.bookings { new.is_respected(change.date, change.now, kept.plan) }
}

proof fn unchanged_day_keeps_promises(
  day: Schedule,
  date: time.Date,
  closures: [Closure],
  new: Closure,
  now: Now,
) {
  require not new.is_in_force(date, now)
  claim keeps_promises(Change { date, now, before: day, after: day, closures }, new)
}

proof fn cleared_day_keeps_promises(change: Change, new: Closure) {
  require change.closures.has(new)
  require is_cleared(change.before, change.after, change.date, new, change.closures, change.now)
  claim keeps_promises(change, new)

  prove every was in change.before.bookings, kept in change.after.bookings {
    if may_become(was, kept, change.date, new, change.closures, change.now) {
      kept.id == was.id
        and (kept == was
          or change.ends_early(was, kept)
          or (change.reseats(was, kept) and closure.allow(change.closures, kept.plan)))
        and new.is_respected(change.date, change.now, kept.plan)
    }
  }
}

proof fn cleared_day_respects_others(
  before: Schedule,
  after: Schedule,
  date: time.Date,
  new: Closure,
  in_force: [Closure],
  now: Now,
) {
  require is_cleared(before, after, date, new, in_force, now)
  claim every other: Closure {
    if (in_force.has(other) or not other.is_in_force(date, now))
        and every was in before.bookings { other.is_respected(date, now, was.plan) } {
      every kept in after.bookings { other.is_respected(date, now, kept.plan) }
    }
  }
}

// Dealing with one booking accounts for it, and leaves the others accounted for.
proof fn hit_is_accounted_for(
  earlier: [Hit],
  hits: [Hit],
  date: time.Date,
  booking: Booking,
  before: Schedule,
  after: Schedule,
) {
  require hits.last() is some(hit)
    and hits == earlier + [hit]
    and hit.date == date
    and hit.booking == booking
    and hit.is_true_of(after)
  require every it in before.bookings { it.id == booking.id or after.bookings.has(it) }
  require every it in after.bookings { it.id == booking.id or before.bookings.has(it) }
  claim is_accounted_for(hits, date, booking, after)
  claim every was: Booking {
    if was.id != booking.id and is_accounted_for(earlier, date, was, before) {
      is_accounted_for(hits, date, was, after)
    }
  }
}
