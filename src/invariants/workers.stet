// Who has worked on a lift, going by its history (R22).
part of state

// Whether each saved list of workers agrees with its lift's history.
pub spec fn State.are_workers_borne_out(self) -> Bool {
  every id: Int {
    if @workers.row(id) is some(names) { @are_workers(id, names) }
  }
}

// Whether these are just the people who have worked on the lift.
spec fn State.are_workers(self, id: Int, names: [Text]) -> Bool {
  every name: Text { names.has(name) == @has_worked(id, name) }
}

spec fn State.has_worked(self, id: Int, name: Str) -> Bool {
  any seq: Int {
    @history.row((id, seq)) is some(entry)
      and entry.by == name
      and entry.action is :record(_) | :replacement(_) | :fix(_)
  }
}

// Whether the action, if it signs anything off, is by someone who has done no work on the lift
// (R22).
pub spec fn State.is_impartial(self, id: Int, by: Str, action: Action) -> Bool {
  if action is :witness(_) | :review(_) | :handover(_) { not @has_worked(id, by) }
}
