// The stored data, and the rules that every change to it has to follow.
import server/saved_state { Tx }
import server/store
import ./lift { Lift }

// The tables are on disk, since SPEC.md's limits allow far more than fits in memory.
pub type State {
  pub lifts: store.Table<Int, Lift, store.OnDisk> = store.Table(),  // by id
  pub last_id: Int = 0,
}

pub State is store.Tables

pub const database = saved_state.Database<State>.new()

// Returns the new lift's id.
pub fn State.add_lift(edit self, take lift: Lift) -> Int {
  @last_id += 1
  @lifts.insert(@last_id, lift)
  @last_id
}

pub State is saved_state.Stored {
  // This runs after every change, whichever route made it. If a rule is broken, nothing is saved.
  fn rules(before: State, after: State, edit tx: Tx) {
    State { lifts, last_id } = after

    has_new_ids = lifts.all_changes(before.lifts, (id, old_lift, _) => {
      old_lift is not none or before.last_id < id <= last_id
    })

    tx.guard_rule("an id is never reused", has_new_ids and before.last_id <= last_id)
  }
}
