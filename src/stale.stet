// Saving what a search has found. A search is made in a read, so that other requests go on, and
// what it found may have gone by the time of its write. The route then has to search again.
import error
import server/http { Request, Response }
import server/rules
import server/saved_state { Author }
import ./clock { Now }
import ./state { database, State }

// A write fails with this if it needs a search, or another one.
pub data Stale {}

// Does as `database.write` does. If `save` fails with Stale, it returns none and saves nothing, and
// the request may write again.
pub fn try_write(
  request: Request,
  caller: any Author,
  save: saved_state.Edit<State, Response, Stale>,
) -> Response? {
  // `database.write` can only fail with an error.Error, so this one stands for Stale on the way
  // out. No caller sees it.
  database.write(request, caller, (state, tx) => {
    save(edit state, edit tx) catch Stale {} {
      tx.rollback()
      fail error.conflict(code: "stale")
    }
  }) catch error.Error { code: "stale", .. } {
    return none
  }
}

// The time that a write would go by. It stands still while the clock makes up a step back of up to
// a minute, so a search that went by the clock could be turned down again and again.
pub fn write_time() -> Now {
  database.change(rules.no_caller(), (_, tx) => Now.at(tx.now))
}
