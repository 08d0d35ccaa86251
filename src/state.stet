// The stored data, and the rules that every change to it has to follow.
import server/saved_state { Tx }
import server/store
import ./seat { Seat }

// The admin's role in the server library. The admin gives out seats, and has no other say.
pub const admin_role = 1

pub type State {
  pub seats: store.Table<Text, Seat> = store.Table(),  // by member id
}

pub State is store.Tables

pub const database = saved_state.Database<State>.new()

pub State is saved_state.Stored {
  keeps_members = true

  fn rules(before: State, after: State, edit tx: Tx) {
    State { seats } = after  // A new table won't compile until it's listed here.

    by_admin = seats.all_changes(before.seats, (_, _, _) => tx.role >= admin_role)
    tx.guard_rule("only the admin gives out seats", by_admin)
  }
}
