// Mats, tables and umbrellas that the librarian has taken out of use for a time.
//
// A closure's life has three stages, which it goes through as time passes:
//
// 1. It's *in force* on each date that it covers, from when it's saved until its end on the last
//    one. Only then is it in `State.closures_in_force`, which offers, bookings and the rules on
//    writes go by, and only then is it among the 200 that there may be.
// 2. From that end it's *over*, and closes nothing. It's still *listed* until midnight, as it has
//    been since it was saved, so members see it with its report, and the librarian can lift it.
// 3. From midnight it's no longer listed, and no caller can tell that it's there. The next closure
//    to be made removes it.
//
// Lifting a closure removes it at once. Either way its report goes too, in `State.remove_closure`.
import time
import ./beach { Name }
import ./clock { Now, Period, minutes_per_day }
import ./plan { Plan }

pub type Reason = Text where it.char_count() <= 200

// The things are closed for `hours` on each date, or all day if that's none.
pub data Closure {
  things: List<Name>,
  first_date: time.Date,
  last_date: time.Date,
  hours: Period? = none,
  reason: Reason? = none,
}

// Whether it's one of the closure's dates, whatever stage that has reached.
pub fn Closure.covers(self, date: time.Date) -> Bool { @first_date <= date and date <= @last_date }

pub fn Closure.shares_date_with(self, other: Closure) -> Bool {
  @first_date <= other.last_date and other.first_date <= @last_date
}

fn Closure.start(self) -> Int { @hours?.start else 0 }

fn Closure.end(self) -> Int { @hours?.end else minutes_per_day }

pub fn Closure.is_over(self, now: Now) -> Bool { now.has_reached(@last_date, @end()) }

// Whether it may still close anything on the date.
pub fn Closure.is_in_force(self, date: time.Date, now: Now) -> Bool {
  @covers(date) and not @is_over(now)
}

// It outlasts its hours, since a gathering that it cancelled may be due later that day.
pub fn Closure.is_listed(self, now: Now) -> Bool { now.date <= @last_date }

// Returns the first minute, from the next on, when a plan for this date has one of the things while
// it's closed.
pub fn Closure.first_hit(self, date: time.Date, now: Now, plan: Plan) -> Int? {
  claim if result is some(first) { @hits_at(date, now, plan, first) }
  claim every minute: Int {
    if @hits_at(date, now, plan, minute) { result is some(first) and first <= minute }
  }

  if not @covers(date) or date < now.date { return none }
  from = if date == now.date { max(@start(), now.minute + 1) } else { @start() }
  var held = plan.stands.filter(stand => @things.has(stand.umbrella)).map(stand => stand.period)
  if plan.places.any(place => @things.has(place)) { held.push(plan.period) }

  closed = held.filter(period => max(period.start, from) < min(period.end, @end()))
  closed.map(period => max(period.start, from)).min()
}

pub spec fn Closure.hits_at(self, date: time.Date, now: Now, plan: Plan, minute: Int) -> Bool {
  @first_date <= date
    and date <= @last_date
    and not now.has_reached(date, minute)
    and @catches(plan, minute)
}

// Whether a plan for this date needs nothing that's closed. A gathering whose set-up has begun
// can't be cancelled, so it's left its first minute.
pub fn Closure.is_kept_by(self, date: time.Date, now: Now, plan: Plan) -> Bool {
  claim result == @is_respected(date, now, plan)

  @first_hit(date, now, plan) is none
    or (plan.has_begun(date, now) and plan.period.end == plan.period.start + 1)
}

pub spec fn Closure.is_respected(self, date: time.Date, now: Now, plan: Plan) -> Bool {
  is_ending =
    now.has_reached(date, plan.period.start - 5) and plan.period.end == plan.period.start + 1
  is_ending or every minute: Int { not @hits_at(date, now, plan, minute) }
}

// The rest of this module is about one of the dates that a closure covers.

// Whether any of the closures has the thing closed at some time in the period.
pub fn is_closed(closures: [Closure], thing: Name, period: Period) -> Bool {
  closures.any(it => it.shuts(thing, period))
}

fn Closure.shuts(self, thing: Name, period: Period) -> Bool {
  @start() < period.end and period.start < @end() and @things.has(thing)
}

// Whether the plan has nothing while it's closed.
pub fn allow(closures: [Closure], plan: Plan) -> Bool {
  claim result == every closure in closures, minute: Int { not closure.catches(plan, minute) }

  // A thing that's closed at some time in a period is closed once both have started.
  prove every it in closures, place in plan.places {
    if it.shuts(place, plan.period) { it.catches(plan, max(it.start(), plan.period.start)) }
  }

  prove every it in closures, stand in plan.stands {
    if it.shuts(stand.umbrella, stand.period) {
      it.catches(plan, max(it.start(), stand.period.start))
    }
  }

  plan.places.all(place => not is_closed(closures, place, plan.period))
    and plan.stands.all(stand => not is_closed(closures, stand.umbrella, stand.period))
}

// In this minute, the plan has one of the things, and it's closed.
pub spec fn Closure.catches(self, plan: Plan, minute: Int) -> Bool {
  has_place = plan.period.start <= minute < plan.period.end
    and any place in plan.places { @things.has(place) }
  has_umbrella = any stand in plan.stands {
    stand.period.start <= minute < stand.period.end and @things.has(stand.umbrella)
  }

  (has_place or has_umbrella) and (@hours is not some(hours) or hours.start <= minute < hours.end)
}
