// What's true of the stored data after any sequence of calls. It's proved of an empty store here,
// and `State.rules` proves that every change keeps it true.
part of state

pub proof fn empty_store_is_valid() { claim State {}.is_numbered() }

// Whether no lift has an id that's yet to be given out, and the history has just each lift's
// entries from 1 to its revision (R5, R6).
pub spec fn State.is_numbered(self) -> Bool {
  (every id: Int {
    if @lifts.row(id) is not none { id <= @last_id }
  })
    and every key: (Int, Int) {
      (@history.row(key) is not none)
        == (@lifts.row(key.0) is some(lift) and 1 <= key.1 <= lift.revision)
    }
}
