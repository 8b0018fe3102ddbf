// The volunteers' list. It's worked out afresh from the day's bookings, so it can't fall out of
// step.
import ./beach { Name, Spot }
import ./clock { Minute }
import ./plan { Stand }
import ./schedule { Schedule }

// Put the umbrella up at the spot. If there's no spot, put it away at its home.
pub data Move { minute: Minute, umbrella: Name, to: Spot? }

pub fn of_day(schedule: Schedule) -> List<Move> {
  // Each umbrella is brought to wherever a group counts on it.
  claim every booking in schedule.bookings {
    every stand in booking.plan.stands {
      result.has(Move { minute: stand.period.start, umbrella: stand.umbrella, to: stand.spot })
    }
  }

  // Nothing takes it from there while that group still counts on it.
  claim every booking in schedule.bookings {
    every stand in booking.plan.stands, move in result {
      if move.umbrella == stand.umbrella and stand.period.start <= move.minute < stand.period.end {
        move.minute == stand.period.start and move.to == stand.spot
      }
    }
  }

  // The list is in time order, and an umbrella is put away before another takes its spot.
  claim every j in 0..result.size {
    every i in 0..j {
      result[i].minute < result[j].minute
        or (result[i].minute == result[j].minute
          and (result[i].to is none or result[j].to is not none))
    }
  }

  // It has just the moves that the bookings call for.
  claim every move: Move { result.has(move) == is_called_for(schedule, move) }

  // No umbrella is left where a group has finished with it.
  claim every booking in schedule.bookings {
    every stand in booking.plan.stands {
      any move in result {
        move.umbrella == stand.umbrella and move.minute == stand.period.end
      }
    }
  }

  // Each umbrella's last move puts it away.
  claim every i in 0..result.size {
    result[i].to is none or any j in i + 1..result.size { result[j].umbrella == result[i].umbrella }
  }

  stands = schedule.stands()
  finished = stands.filter(stand => not stands.any(next => next.follows(stand)))

  // So no umbrella is put away while any group counts on it.
  prove every stand in stands, done in finished {
    done.umbrella != stand.umbrella or not stand.period.has(done.period.end)
  }

  moves = in_order(finished, stands)

  // Each stand begins with a move.
  prove every stand in stands { moves.has(put_up(stand)) }

  // It ends with a move of its own,
  prove every done in finished { moves.has(put_away(done)) }

  // or else with the one that begins the umbrella's next stand.
  prove every stand in stands {
    finished.has(stand) or any next in stands { next.follows(stand) }
  }

  moves
}

// The sort is stable, so an umbrella is put away before another takes its spot.
fn in_order(finished: [Stand], stands: [Stand]) -> List<Move> {
  var moves = finished.map(put_away) + stands.map(put_up)
  moves.sort_by(move => move.minute)
  moves
}

// An umbrella is put up as a stand begins. It's put away as one ends, unless another begins then.
spec fn is_called_for(schedule: Schedule, move: Move) -> Bool {
  match move.to {
    some(spot) => any stand: Stand {
      schedule.reserves(stand)
        and stand.umbrella == move.umbrella
        and stand.period.start == move.minute
        and stand.spot == spot
    }
    none => (any stand: Stand {
      schedule.reserves(stand)
        and stand.umbrella == move.umbrella
        and stand.period.end == move.minute
    })
      and not any stand: Stand {
        schedule.reserves(stand)
          and stand.umbrella == move.umbrella
          and stand.period.start == move.minute
      }
  }
}

fn put_up(stand: Stand) -> Move {
  Move { minute: stand.period.start, umbrella: stand.umbrella, to: stand.spot }
}

fn put_away(stand: Stand) -> Move {
  Move { minute: stand.period.end, umbrella: stand.umbrella, to: none }
}
