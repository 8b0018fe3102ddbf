// The replies that every member may have, though they're made from everyone's bookings.
// privacy.stet proves that they don't depend on whose those are, so put any new logic here and not
// in a handler.
import json { Json }
import time
import ./beach { Beach }
import ./clock { Now }
import ./moves { Move }
import ./offers { Wanted }
import ./state { State }
import ./views { MoveView, PlanView }

pub fn offer(state: State, now: Now, role: Int, wanted: Wanted) -> PlanView {
  views.of_plan(wanted.date, offers.find(state, now, role, wanted))
}

pub data Moves is Json { moves: List<MoveView> }

pub fn day_moves(state: State, date: time.Date) -> Moves {
  shown(state.beach, moves.of_day(state.schedule(date)))
}

fn shown(beach: Beach, list: [Move]) -> Moves {
  Moves { moves: list.map(move => views.of_move(beach, move)) }
}
