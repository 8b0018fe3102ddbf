// The searches that a closure needs. They're made in a read, so that other requests go on.
//
// The write then deals with the bookings afresh, and looks each search up by all that it depends
// on. So a closure does just what it would have done in an instant, and a booking that comes
// meanwhile only costs the searches that it bears on.
import time
import ./beach { Beach }
import ./clearing
import ./clock { Now, Period }
import ./closure { Closure }
import ./plan { People, Plan, Stand, set_up_minutes }
import ./planner
import ./promises { Change }
import ./schedule { Schedule }
import ./stale { Stale }
import ./state { State }
import ./sun { SunDay }

// What the librarian has entered for a closure's dates. It has the other closures at every stage,
// even those that are over, in case the clock is set back before the write.
data Setting { beach: Beach, sun: List<(time.Date, SunDay)>, closures: List<Closure> }

fn Setting.of(state: State, closure: Closure) -> Setting {
  Closure { first_date, last_date, .. } = closure
  Setting {
    beach: state.beach,
    sun: state.sun.all().from(first_date).through(last_date).to_list(),
    closures: state.closures.all().values().filter(other => other.shares_date_with(closure)),
  }
}

// Any that are over only close time that has gone, so they change nothing that's found for now.
fn Setting.closures_covering(self, date: time.Date) -> List<Closure> {
  @closures.filter(it => it.covers(date))
}

// The rest of what a search depends on: the group, which of the beach's places are free for it, and
// the other groups' umbrellas from its set-up to its end.
data Question {
  date: time.Date,
  period: Period,
  people: People,
  is_free: List<Bool>,
  stands: List<Stand>,
}

fn Question.of(beach: Beach, date: time.Date, others: Schedule, was: Plan) -> Question {
  Plan { period, people, .. } = was
  stands = others.stands().filter(stand => {
    period.start - set_up_minutes < stand.period.end and stand.period.start < period.end
  })

  is_free = beach.places.map(place => others.is_free(place, period))
  Question { date, period, people, is_free, stands }
}

// The searches that have been made for one closure. An answer is none if nothing was found.
pub type Searches { setting: Setting? = none, answers: Map<Question, Plan?> = Map() }

pub fn Searches.new() -> Searches { Searches {} }

// A closure only gets its id in the write. A dry run needs one that no saved closure has, and
// theirs are never empty.
const trial_id = ""

// Returns these searches, with any others that the closure needs as things now stand.
pub fn Searches.completed(self, state: State, closure: Closure, now: Now) -> Searches {
  setting = Setting.of(state, closure)
  var answers = if @setting == setting { copy @answers } else { Map() }, trial = copy state

  // allow(lost-edit): this is a dry run.
  _ = clearing.put_in_force(edit trial, trial_id, closure, now, (date, others, was) => {
    answers.get_or_insert_by(Question.of(state.beach, date, others, was), () => {
      closures = setting.closures_covering(date) + [copy closure]
      planner.find_plan(state.beach, state.sky(date), others, closures, was.period, was.people)
    })
  })

  Searches { setting, answers }
}

// Does as `clearing.put_in_force` does, and makes no search. If it needs one that hasn't been made,
// it fails with Stale, and may leave the state half edited.
pub fn Searches.apply(
  self,
  edit state: State,
  id: Str,
  closure: Closure,
  now: Now,
) -> List<clearing.Hit> {
  setting = Setting.of(state, closure)
  is_current = @setting == setting
  before = copy state
  hits = clearing.put_in_force(edit state, id, closure, now, (date, others, was) => {
    if not is_current { fail Stale {} }
    @answers.get(Question.of(setting.beach, date, others, was)) else fail Stale {}
  })

  // This is the slow part, so it waits until no search is missing.
  if not is_sound(before, state, now) {
    panic("a search that was made for a closure no longer holds")
  }

  hits
}

fn is_sound(before: State, after: State, now: Now) -> Bool {
  proved require identical(before.beach, after.beach) and identical(before.sun, after.sun)
  claim if result and before.is_good(now) { after.is_good(now) }

  for row in after.schedules.all() {
    (date, was, left) = (row.key(), before.schedule(row.key()), row.value())
    if was == left { continue }
    change = Change { date, now, before: was, after: left, closures: [] }
    if not change.is_sound(after.beach, after.sky(date)) { return false }
  }

  true
}
