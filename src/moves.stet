// The volunteers' list. It's worked out afresh from the day's bookings, so it can't fall out of
// step.
import ./beach { Name, Spot }
import ./clock { Minute }
import ./plan { Stand }
import ./schedule { Schedule }

// Put the umbrella up at the spot. If there's no spot, put it away at its home.
pub data Move { minute: Minute, umbrella: Name, to: Spot? }

pub fn of_day(schedule: Schedule) -> List<Move> {
  // Each umbrella is brought to wherever a group counts on it.
  claim every booking in schedule.bookings {
    every stand in booking.plan.stands {
      result.has(Move { minute: stand.period.start, umbrella: stand.umbrella, to: stand.spot })
    }
  }

  // Nothing takes it from there while that group still counts on it.
  claim every booking in schedule.bookings {
    every stand in booking.plan.stands, move in result {
      if move.umbrella == stand.umbrella and stand.period.start <= move.minute < stand.period.end {
        move.minute == stand.period.start and move.to == stand.spot
      }
    }
  }

  stands = schedule.stands()
  finished = stands.filter(stand => not stands.any(next => next.follows(stand)))

  // So no umbrella is put away while any group counts on it.
  prove every stand in stands, done in finished {
    done.umbrella != stand.umbrella or not stand.period.has(done.period.end)
  }

  var moves = finished.map(put_away) + stands.map(put_up)

  // The sort is stable, so an umbrella is put away before another takes its spot.
  moves.sort_by(move => move.minute)
  moves
}

fn put_up(stand: Stand) -> Move {
  Move { minute: stand.period.start, umbrella: stand.umbrella, to: stand.spot }
}

fn put_away(stand: Stand) -> Move {
  Move { minute: stand.period.end, umbrella: stand.umbrella, to: none }
}
