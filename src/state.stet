// The stored data, and the rules that every change to it has to pass.
import time
import server/saved_state { Tx }
import server/store
import ./access
import ./beach { Beach }
import ./sun { Sky, SunDay }

pub type State {
  pub beach: Beach = Beach.empty(),
  pub sun: store.Table<time.Date, SunDay> = store.Table(),
}

pub State is store.Tables

pub const database = saved_state.Database<State>.new()

pub fn State.sky(self, date: time.Date) -> Sky { (@sun.get(date) else SunDay {}).sky() }

pub State is saved_state.Stored {
  keeps_members = true

  fn rules(before: State, after: State, edit tx: Tx) {
    // A new table won't compile until it's listed here.
    State { beach, sun } = after

    is_librarian = tx.role >= access.librarian_role
    is_same_beach = beach == before.beach
    tx.guard_rule("only the librarian changes the beach", is_librarian or is_same_beach)

    is_same_sun = sun.all_changes(before.sun, (_, was, now) => was == now)
    tx.guard_rule("only the librarian changes the sun's table", is_librarian or is_same_sun)
  }
}
