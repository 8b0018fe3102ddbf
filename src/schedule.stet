// One day's confirmed bookings. Only this module can change them, and it never lets two clash.
import server/store
import ./beach { Place }
import ./clock { Period }
import ./plan { Plan, Stand }

pub type Title = Text where it.char_count() <= 200

pub data Booking { id: Text, organizer: Text, title: Title, plan: Plan }

// A server refuses more, since a whole day is saved and checked as one row.
pub const most_bookings = 200

pub type Schedule { pub readonly bookings: List<Booking> = [] }
  // No two bookings have the same id.
  // allow(slow-guard): only the store reads a Schedule, and a day has few bookings.
  claim every i in 0..@bookings.size {
    every j in 0..i { @bookings[i].id != @bookings[j].id }
  }
  // No mat or table is assigned twice at once.
  // allow(slow-guard): as above.
  claim every a in @bookings, b in @bookings {
    if a.id != b.id
        and a.plan.period.start < b.plan.period.end
        and b.plan.period.start < a.plan.period.end {
      every place in a.plan.places { not b.plan.places.has(place) }
    }
  }
  // No umbrella is wanted by two groups, or at two spots, at once.
  // allow(slow-guard): as above.
  claim every a in @bookings, b in @bookings {
    every one in a.plan.stands, other in b.plan.stands {
      if one.umbrella == other.umbrella
          and one.period.start < other.period.end
          and other.period.start < one.period.end {
        a.id == b.id and one == other
      }
    }
  }
  // Two umbrellas that are open at once have their poles at least a metre apart.
  // allow(slow-guard): as above.
  claim every a in @bookings, b in @bookings {
    every one in a.plan.stands, other in b.plan.stands {
      if one.period.start < other.period.end
          and other.period.start < one.period.end
          and one.umbrella != other.umbrella {
        one.spot.is_a_metre_from(other.spot)
      }
    }
  }
  // No umbrella is out for a booking that can still be cancelled, or for one that's over.
  // allow(slow-guard): as above.
  claim every booking in @bookings {
    every stand in booking.plan.stands { booking.plan.spans(stand) }
  }

pub Schedule is store.Row
pub Schedule is Equal

pub fn Schedule.new() -> Schedule { Schedule {} }

pub fn Schedule.find(self, id: Str) -> read Booking? {
  claim if result is some(found) { @bookings.has(found) and found.id == id }
  claim if result is none {
    every booking in @bookings { booking.id != id }
  }

  @bookings.first_where(booking => booking.id == id)
}

pub spec fn Schedule.reserves(self, stand: Stand) -> Bool {
  any booking in @bookings { booking.plan.stands.has(stand) }
}

pub fn Schedule.stands(self) -> List<Stand> {
  claim every booking in @bookings {
    every stand in booking.plan.stands { result.has(stand) }
  }

  claim every stand in result { @reserves(stand) }
  claim every one in result, other in result {
    if one.umbrella == other.umbrella and one.period.overlaps(other.period) { one == other }
  }

  @bookings.flat_map(booking => booking.plan.stands)
}

// Whether nobody has the place at any time in the period.
pub fn Schedule.is_free(self, place: Place, period: Period) -> Bool {
  not @bookings.any(it => it.plan.period.overlaps(period) and it.plan.places.has(place.name))
}

pub fn Schedule.free_places(self, places: [Place], period: Period) -> List<Place> {
  places.filter(place => @is_free(place, period))
}

// Whether the plan can be carried out along with all that's already booked.
pub fn Schedule.has_room_for(self, plan: Plan) -> Bool {
  claim result
    == (plan.is_consistent() and every booking in @bookings { booking.plan.goes_with(plan) })

  plan.stands.all(stand => plan.spans(stand))
    and plan.stands.all(one => plan.stands.all(other => one == other or not one.clashes(other)))
    and @bookings.all(booking => not booking.plan.clashes(plan))
}

// Returns false, and changes nothing, if the booking clashes or its id is in use.
pub fn Schedule.add(edit self, take booking: Booking) -> Bool {
  claim result
    == ((old self).find(old booking.id) is none and (old self).has_room_for(old booking.plan))
  claim @bookings == if result { old @bookings + [old booking] } else { old @bookings }

  @insert(@bookings.size, booking)
}

// The same, but it takes this turn in the order of booking, and not the last.
pub fn Schedule.insert(edit self, turn: Size, take booking: Booking) -> Bool {
  require turn <= @bookings.size
  claim result
    == ((old self).find(old booking.id) is none and (old self).has_room_for(old booking.plan))
  claim @bookings
    == if result {
      (old @bookings)[..turn] + [old booking] + (old @bookings)[turn..]
    } else {
      old @bookings
    }

  if @find(booking.id) is not none or not @has_room_for(booking.plan) { return false }
  @bookings.insert(turn, booking)
  true
}

pub fn Schedule.remove(edit self, id: Str) {
  claim @bookings == (old @bookings).filter(booking => booking.id != id)

  @bookings.retain(booking => booking.id != id)
}

// Ends the booking at `end`, and returns it as it then is. It keeps its turn in the list, which
// settles the order of the moves within a minute.
pub fn Schedule.shorten(edit self, id: Str, end: Int) -> Booking {
  require @find(id) is some(booking) and end > booking.plan.period.start
  claim @bookings.has(result) and result.id == id
  claim @bookings.size == (old @bookings).size
  claim every i, was in old @bookings {
    @bookings[i] == if was.id == id { Booking { ..was, plan: was.plan.until(end) } } else { was }
  }

  at = @bookings.find_where(booking => booking.id == id) else panic("it was found")
  @bookings[at].plan = @bookings[at].plan.until(end)
  @bookings[at]
}
