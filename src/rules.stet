// The rules that every change to the stored data has to follow.
part of state

pub State is saved_state.Stored {
  // This runs after every change, whichever route made it. If a rule is broken, nothing is saved.
  // A `proved require` has the prover show that no route can break that rule.
  fn rules(before: State, after: State, edit tx: Tx) {
    State { lifts, history, workers: _, last_id } = after

    has_new_ids = before.last_id <= last_id
      and lifts.all_changes(before.lifts, (id, old_lift, _) => {
        old_lift is not none or before.last_id < id <= last_id
      })

    kept_ids = tx.keeps_rule("an id is never reused", has_new_ids)
    proved require kept_ids

    is_fixed = history.all_old_rows(before.history, _ => false)
    kept_fixed = tx.keeps_rule("an entry is never changed or removed", is_fixed)
    proved require kept_fixed

    starts_untouched = lifts.all_changes(before.lifts, (_, old_lift, new_lift) => {
      (none, some(lift)) = (old_lift, new_lift) else return true
      lift.is_untouched()
    })

    kept_untouched = tx.keeps_rule("a new lift is untouched", starts_untouched)
    proved require kept_untouched

    was_open = lifts.all_old_rows(before.lifts, lift => lift.status == :open)
    kept_final = tx.keeps_rule("a lift that was handed over is never changed or deleted", was_open)
    proved require kept_final

    is_owners_team = lifts.all_changes(before.lifts, (id, old_lift, new_lift) => {
      (some(was), some(lift)) = (old_lift, new_lift) else return true
      lift.team == was.team
        or (was.team.owner == tx.user_id
          and history.get((id, lift.revision)) is some(entry)
          and entry.action == :team(lift.team))
    })

    kept_team = tx.keeps_rule("only its owner changes a lift's team, by an entry", is_owners_team)
    proved require kept_team

    is_recorded = lifts.all_changes(before.lifts, (id, old_lift, new_lift) => {
      (some(was), some(lift)) = (old_lift, new_lift) else return true
      history.get((id, lift.revision)) is some(entry) and tells_of(entry, was, lift)
    })

    kept_recorded =
      tx.keeps_rule("each change to a lift is the one that its next entry tells of", is_recorded)
    proved require kept_recorded

    has_its_change = history.all_changes(before.history, ((id, seq), _, _) => {
      before.lifts.get(id) is some(was)
        and lifts.get(id) is some(lift)
        and was.revision < seq <= lift.revision
    })

    kept_change =
      tx.keeps_rule("an entry is only added with its change to the lift", has_its_change)
    proved require kept_change

    is_signed = history.all_changes(before.history, (_, _, new_entry) => {
      entry = new_entry else return true
      entry.by == tx.user_id and entry.at == tx.now
    })

    kept_signed = tx.keeps_rule("an entry says who really made it, and when", is_signed)
    proved require kept_signed

    is_impartial = history.all_changes(before.history, ((id, _), _, new_entry) => {
      entry = new_entry else return true
      not before.is_barred(id, entry.by, entry.action)
    })

    tx.guard_rule("nobody signs off a lift that they worked on", is_impartial)

    is_by_owner = lifts.all_changes(before.lifts, (_, old_lift, new_lift) => {
      (some(was), none) = (old_lift, new_lift) else return true
      was.team.owner == tx.user_id
    })

    kept_owner = tx.keeps_rule("only its owner deletes a lift", is_by_owner)
    proved require kept_owner

    is_own = lifts.all_changes(before.lifts, (_, old_lift, new_lift) => {
      (none, some(lift)) = (old_lift, new_lift) else return true
      lift.team.owner == tx.user_id
    })

    kept_own = tx.keeps_rule("its creator owns a new lift", is_own)
    proved require kept_own

    keeps_history = lifts.all_changes(before.lifts, (id, _, new_lift) => {
      new_lift is not none or history.count_under(id) == 0
    })

    tx.guard_rule("a lift that has a history is never deleted", keeps_history)

    // These are about rows that the change didn't touch, too. Only a test skips the proofs.
    if not tx.skips_proof {
      proved require if before.are_workers_borne_out() { is_impartial }
      proved require if before.are_workers_borne_out() { after.are_workers_borne_out() }
      proved require if before.is_valid() { keeps_history }
      proved require if before.is_valid() { after.is_valid() }
      proved require if before.is_valid() { after.revives_no_undone_fix(before) }
    }
  }
}

// Whether replaying the entry on `was` is allowed, voids what the entry says, and gives `lift`.
fn tells_of(entry: Entry, was: Lift, lift: Lift) -> Bool {
  claim if result {
    was.allows(entry.by, entry.action) and lift.follows(was, entry.action, entry.voided)
  }

  var replayed = copy was
  replayed.step(entry.by, entry.action) == :done(entry.voided) and replayed == lift
}
