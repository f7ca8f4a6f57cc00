// The rules that every change to the stored data has to follow.
part of state

pub State is saved_state.Stored {
  // This runs after every change, whichever route made it. If a rule is broken, nothing is saved.
  fn rules(before: State, after: State, edit tx: Tx) {
    State { lifts, history, last_id } = after

    has_new_ids = lifts.all_changes(before.lifts, (id, old_lift, _) => {
      old_lift is not none or before.last_id < id <= last_id
    })

    tx.guard_rule("an id is never reused", has_new_ids and before.last_id <= last_id)
    tx.guard_rule(
      "an entry is never changed or removed",
      history.all_old_rows(before.history, _ => false),
    )

    starts_untouched = lifts.all_changes(before.lifts, (_, old_lift, new_lift) => {
      (none, some(lift)) = (old_lift, new_lift) else return true
      lift.team.owner == tx.user_id and lift.is_untouched()
    })

    tx.guard_rule("a new lift is untouched, and its creator owns it", starts_untouched)

    was_open = lifts.all_old_rows(before.lifts, lift => lift.status == :open)
    tx.guard_rule("a lift that was handed over is never changed or deleted", was_open)

    is_recorded = lifts.all_changes(before.lifts, (id, old_lift, new_lift) => {
      (some(was), some(lift)) = (old_lift, new_lift) else return true
      history.get((id, lift.revision)) is some(entry) and tells_of(entry, was, lift)
    })

    tx.guard_rule("each change to a lift is the one that its next entry tells of", is_recorded)

    has_its_change = history.all_changes(before.history, ((id, seq), _, _) => {
      before.lifts.get(id) is some(was)
        and lifts.get(id) is some(lift)
        and was.revision < seq <= lift.revision
    })

    tx.guard_rule("an entry is only added with its change to the lift", has_its_change)

    is_signed = history.all_changes(before.history, (_, _, new_entry) => {
      entry = new_entry else return true
      entry.by == tx.user_id and entry.at == tx.now
    })

    tx.guard_rule("an entry says who really made it, and when", is_signed)

    keeps_history = lifts.all_changes(before.lifts, (id, _, new_lift) => {
      new_lift is not none or history.count_under(id) == 0
    })

    tx.guard_rule("a lift that has a history is never deleted", keeps_history)

    is_by_owner = lifts.all_changes(before.lifts, (_, old_lift, new_lift) => {
      (some(was), none) = (old_lift, new_lift) else return true
      was.team.owner == tx.user_id
    })

    tx.guard_rule("only its owner deletes a lift", is_by_owner)
  }
}

// Whether replaying the entry on `was` is allowed, voids what the entry says, and gives `lift`.
fn tells_of(entry: Entry, was: Lift, lift: Lift) -> Bool {
  claim if result {
    was.allows(entry.by, entry.action) and lift.follows(was, entry.action, entry.voided)
  }

  var replayed = copy was
  replayed.step(entry.by, entry.action) == :done(entry.voided) and replayed == lift
}
