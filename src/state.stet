// The stored data, and the rules that every change to it has to pass.
import server/saved_state { Tx }
import server/store
import ./ship { Ship }

// The account role of an office clerk. Everyone else has 0.
pub const clerk_role = 1

pub type State {
  // A ship's tables can take megabytes, so they're shared and not copied.
  pub ships: store.Table<Text, Frozen<Ship>> = store.Table(),
}

pub State is store.Tables

pub const database = saved_state.Database<State>.new()

pub State is saved_state.Stored {
  keeps_members = true

  fn rules(before: State, after: State, edit tx: Tx) {
    State { ships } = after  // A new table won't compile until it's listed here.

    tx.guard_rule("a ship's tables never change", ships.all_old_rows(before.ships, _ => false))

    by_clerk = ships.all_changes(before.ships, (_, _, _) => tx.role >= clerk_role)
    tx.guard_rule("only a clerk loads a ship", by_clerk)
  }
}
