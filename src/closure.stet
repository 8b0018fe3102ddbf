// Mats, tables and umbrellas that the librarian has taken out of use for a time.
import time
import ./beach { Name }
import ./clock { Period, minutes_per_day }
import ./plan { Plan }

pub type Reason = Text where it.char_count() <= 200

// The things are closed for `hours` on each date, or all day if that's none.
pub data Closure {
  things: List<Name>,
  first_date: time.Date,
  last_date: time.Date,
  hours: Period? = none,
  reason: Reason? = none,
}

pub fn Closure.covers(self, date: time.Date) -> Bool { @first_date <= date and date <= @last_date }

fn Closure.start(self) -> Int { @hours?.start else 0 }

fn Closure.end(self) -> Int { @hours?.end else minutes_per_day }

// The rest of this module is about one of the dates that a closure covers.

// Whether any of the closures has the thing closed at some time in the period.
pub fn is_closed(closures: [Closure], thing: Name, period: Period) -> Bool {
  closures.any(it => it.start() < period.end and period.start < it.end() and it.things.has(thing))
}

// Whether the plan has nothing while it's closed.
pub fn allow(closures: [Closure], plan: Plan) -> Bool {
  claim result == every closure in closures, minute: Int { not closure.catches(plan, minute) }

  plan.places.all(place => not is_closed(closures, place, plan.period))
    and plan.stands.all(stand => not is_closed(closures, stand.umbrella, stand.period))
}

// In this minute, the plan has one of the things, and it's closed.
pub spec fn Closure.catches(self, plan: Plan, minute: Int) -> Bool {
  has_place = plan.period.start <= minute < plan.period.end
    and any place in plan.places { @things.has(place) }
  has_umbrella = any stand in plan.stands {
    stand.period.start <= minute < stand.period.end and @things.has(stand.umbrella)
  }

  (has_place or has_umbrella) and (@hours is not some(hours) or hours.start <= minute < hours.end)
}
