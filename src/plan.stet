// What a group asks for, and what it's given.
import time
import ./beach { Name, Spot }
import ./clock { Now, Period }

pub type People = Int where it >= 1

// Volunteers get this long to put an umbrella up before its shade is needed.
pub const set_up_minutes = 5

// The clock jumps at midnight, and between 03:00 and 04:00 twice a year. From 04:00 on, counting
// its minutes is safe, so no set-up is earlier. In Bulgaria the sun never rises before 05:00.
pub const earliest_start = 4 * 60 + set_up_minutes

// An umbrella is reserved for this period, and stands open at this spot throughout.
pub data Stand { umbrella: Name, spot: Spot, period: Period }

pub fn Stand.clashes(self, other: Stand) -> Bool {
  @period.overlaps(other.period) and (@umbrella == other.umbrella or @spot.crowds(other.spot))
}

// Both can be had: they're at different times, or are different umbrellas with room between them.
pub spec fn Stand.goes_with(self, other: Stand) -> Bool {
  @period.end <= other.period.start
    or other.period.end <= @period.start
    or (@umbrella != other.umbrella and @spot.is_a_metre_from(other.spot))
}

// Whether the umbrella goes straight from the earlier stand to this one.
pub fn Stand.follows(self, earlier: Stand) -> Bool {
  @umbrella == earlier.umbrella and @period.start == earlier.period.end
}

// An umbrella that has to follow the sun has several stands, one after another.
pub data Plan { people: People, period: Period, places: List<Name>, stands: List<Stand> }

pub fn Plan.clashes(self, other: Plan) -> Bool {
  shares_place = @period.overlaps(other.period) and @places.any(place => other.places.has(place))
  shares_place or @stands.any(mine => other.stands.any(theirs => mine.clashes(theirs)))
}

pub fn Plan.spans(self, stand: Stand) -> Bool {
  @period.start - set_up_minutes <= stand.period.start and stand.period.end <= @period.end
}

// Its stands lie between its set-up and its end, and go with each other.
pub spec fn Plan.is_consistent(self) -> Bool {
  every one in @stands {
    @period.start - 5 <= one.period.start
      and one.period.end <= @period.end
      and every other in @stands { one == other or one.goes_with(other) }
  }
}

pub spec fn Plan.goes_with(self, other: Plan) -> Bool {
  is_apart = @period.end <= other.period.start or other.period.end <= @period.start
  (is_apart or every place in @places { not other.places.has(place) })
    and every mine in @stands, theirs in other.stands { mine.goes_with(theirs) }
}

// The same plan, with nothing reserved from `end` on.
pub fn Plan.until(self, end: Int) -> Plan {
  require end > @period.start
  claim result.is_cut_from(self, end)

  begun = @stands.filter(stand => stand.period.start < end)
  Plan {
    ..self,
    period: @period.until(end),
    stands: begun.map(stand => Stand { ..stand, period: stand.period.until(end) }),
  }
}

// It has the whole plan's people, places and start, and the part of each stand that's before `end`.
pub spec fn Plan.is_cut_from(self, whole: Plan, end: Int) -> Bool {
  @people == whole.people
    and @places == whole.places
    and @period.start == whole.period.start
    and @period.end == min(whole.period.end, end)
    and (every part in @stands {
      any stand in whole.stands { part.is_cut_from(stand, end) }
    })
    and every stand in whole.stands {
      stand.period.start >= end or any part in @stands { part.is_cut_from(stand, end) }
    }
}

pub spec fn Stand.is_cut_from(self, whole: Stand, end: Int) -> Bool {
  @umbrella == whole.umbrella
    and @spot == whole.spot
    and @period.start == whole.period.start
    and @period.end == min(whole.period.end, end)
}

// From then on umbrellas may be out for this group.
pub fn Plan.has_begun(self, date: time.Date, now: Now) -> Bool {
  now.has_reached(date, @period.start - set_up_minutes)
}

// Whether the volunteers would have all of their time, were it booked now.
pub fn Plan.is_in_time(self, date: time.Date, now: Now) -> Bool {
  @period.start >= earliest_start and not @has_begun(date, now)
}

pub fn Plan.has_ended(self, date: time.Date, now: Now) -> Bool {
  now.has_reached(date, @period.end)
}
