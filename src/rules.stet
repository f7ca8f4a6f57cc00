// The rules that every change to the stored data has to follow.
part of state

pub State is saved_state.Stored {
  // This runs after every change, whichever route made it. If a rule is broken, nothing is saved.
  // A `proved require` has the prover show that no route can break that rule.
  fn rules(before: State, after: State, edit tx: Tx) {
    // A field that's added to State has to be named here, and needs a rule. `workers` has none,
    // since testing one of its lists would read that lift's whole history, which the list is there
    // to avoid. Instead, the lines at the end prove that each list agrees with the history.
    State { lifts: _, history: _, workers: _, last_id: _ } = after

    kept_ids = tx.keeps_rule("an id is never reused", has_new_ids(before, after))
    proved require kept_ids

    kept_entries =
      tx.keeps_rule("an entry is never changed or removed", keeps_entries(before, after))
    proved require kept_entries

    kept_untouched = tx.keeps_rule("a new lift is untouched", adds_untouched(before, after))
    proved require kept_untouched

    kept_final = tx.keeps_rule(
      "a lift that was handed over is never changed or deleted",
      changes_only_open(before, after),
    )
    proved require kept_final

    kept_team = tx.keeps_rule(
      "only its owner changes a lift's team, by an entry",
      changes_only_own_teams(before, after, tx.user_id),
    )
    proved require kept_team

    kept_recorded = tx.keeps_rule(
      "each change to a lift is the one that its next entry tells of",
      has_entry_for_each_change(before, after),
    )
    proved require kept_recorded

    kept_change = tx.keeps_rule(
      "an entry is only added with its change to the lift",
      has_change_for_each_entry(before, after),
    )
    proved require kept_change

    kept_signed = tx.keeps_rule(
      "an entry says who really made it, and when",
      signs_entries(before, after, tx.user_id, tx.now),
    )
    proved require kept_signed

    is_impartial = has_no_barred_entry(before, after)
    tx.guard_rule("nobody signs off a lift that they worked on", is_impartial)

    kept_owner =
      tx.keeps_rule("only its owner deletes a lift", deletes_only_own(before, after, tx.user_id))
    proved require kept_owner

    kept_own =
      tx.keeps_rule("its creator owns a new lift", adds_only_own(before, after, tx.user_id))
    proved require kept_own

    keeps_history = deletes_only_without_history(before, after)
    tx.guard_rule("a lift that has a history is never deleted", keeps_history)

    // These are about rows that the change didn't touch, too. Only a test skips the proofs.
    if not tx.skips_proof {
      proved require if before.are_workers_borne_out() { is_impartial }
      proved require if before.are_workers_borne_out() { after.are_workers_borne_out() }
      proved require if before.is_valid() { keeps_history }
      proved require if before.is_valid() { after.is_valid() }
      proved require if before.is_valid() { after.revives_no_undone_fix(before) }
    }
  }
}

// Adding and deleting lifts

fn has_new_ids(before: State, after: State) -> Bool {
  before.last_id <= after.last_id and after.lifts.all_changes(before.lifts, (id, old_lift, _) => {
    old_lift is not none or before.last_id < id <= after.last_id
  })
}

fn adds_untouched(before: State, after: State) -> Bool {
  after.lifts.all_changes(before.lifts, (_, old_lift, new_lift) => {
    (none, some(lift)) = (old_lift, new_lift) else return true
    lift.is_untouched()
  })
}

fn adds_only_own(before: State, after: State, caller: Str) -> Bool {
  after.lifts.all_changes(before.lifts, (_, old_lift, new_lift) => {
    (none, some(lift)) = (old_lift, new_lift) else return true
    lift.team.owner == caller
  })
}

fn deletes_only_own(before: State, after: State, caller: Str) -> Bool {
  after.lifts.all_changes(before.lifts, (_, old_lift, new_lift) => {
    (some(was), none) = (old_lift, new_lift) else return true
    was.team.owner == caller
  })
}

fn deletes_only_without_history(before: State, after: State) -> Bool {
  after.lifts.all_changes(before.lifts, (id, _, new_lift) => {
    new_lift is not none or after.history.count_under(id) == 0
  })
}

// Changing a lift

fn changes_only_open(before: State, after: State) -> Bool {
  after.lifts.all_old_rows(before.lifts, lift => lift.status == :open)
}

fn changes_only_own_teams(before: State, after: State, caller: Str) -> Bool {
  after.lifts.all_changes(before.lifts, (id, old_lift, new_lift) => {
    (some(was), some(lift)) = (old_lift, new_lift) else return true
    lift.team == was.team
      or (was.team.owner == caller
        and after.history.get((id, lift.revision)) is some(entry)
        and entry.action == :team(lift.team))
  })
}

fn has_entry_for_each_change(before: State, after: State) -> Bool {
  after.lifts.all_changes(before.lifts, (id, old_lift, new_lift) => {
    (some(was), some(lift)) = (old_lift, new_lift) else return true
    after.history.get((id, lift.revision)) is some(entry) and tells_of(entry, was, lift)
  })
}

// Whether replaying the entry on `was` is allowed, voids what the entry says, and gives `lift`.
fn tells_of(entry: Entry, was: Lift, lift: Lift) -> Bool {
  claim if result {
    was.allows(entry.by, entry.action) and lift.follows(was, entry.action, entry.voided)
  }

  var replayed = copy was
  replayed.step(entry.by, entry.action) == :done(entry.voided) and replayed == lift
}

// The history

fn keeps_entries(before: State, after: State) -> Bool {
  after.history.all_old_rows(before.history, _ => false)
}

fn has_change_for_each_entry(before: State, after: State) -> Bool {
  after.history.all_changes(before.history, ((id, seq), _, _) => {
    before.lifts.get(id) is some(was)
      and after.lifts.get(id) is some(lift)
      and was.revision < seq <= lift.revision
  })
}

fn signs_entries(before: State, after: State, caller: Str, now: Moment) -> Bool {
  after.history.all_changes(before.history, (_, _, new_entry) => {
    entry = new_entry else return true
    entry.by == caller and entry.at == now
  })
}

fn has_no_barred_entry(before: State, after: State) -> Bool {
  after.history.all_changes(before.history, ((id, _), _, new_entry) => {
    entry = new_entry else return true
    not before.is_barred(id, entry.by, entry.action)
  })
}
