// The stored data, and the ways to find and change it.
part rules, invariants, proofs/appending
part invariants/tests, invariants/defects, invariants/replacements
part invariants/teams, invariants/workers

import error
import server/saved_state { Tx }
import server/store
import ./defects { Defect }
import ./entries { Action, Entry, Note, Number, Review }
import ./lift { Lift }
import ./plan { Key, Plan }
import ./refusals { Refusal }
import ./team { Team }
import ./voiding

// The tables are on disk, since SPEC.md's limits allow far more than fits in memory. They are
// private, so that a route can only read them through a method that asks who the caller is.
pub type State {
  lifts: store.Table<Int, Lift, store.OnDisk, LiftIndexes> = store.Table(),  // by id
  history: store.Table<(Int, Int), Entry, store.OnDisk> = store.Table(),     // by lift and seq
  workers: store.Table<Int, List<Text>, store.OnDisk> = store.Table(),       // by lift
  last_id: Int = 0,
}

pub State is store.Tables

pub const database = saved_state.Database<State>.new()

pub data LiftIndexes { member: store.Index<Text>, owner: store.Index<Text> }

LiftIndexes is store.Indexes<Int, Lift> {
  fn add_keys(edit self, _id: Int, lift: Lift) {
    @owner.add(lift.team.owner)
    for name in lift.team.installers { @member.add(name) }
    for name in lift.team.inspectors { @member.add(name) }
  }
}

pub spec fn State.is_member(self, caller: Str, id: Int) -> Bool {
  @lifts.row(id) is some(lift)
    and (lift.team.installers.has(caller) or lift.team.inspectors.has(caller))
}

// Every route that names a lift finds it here. To anyone but a member, it doesn't exist (R2).
pub fn State.lift_for(self, caller: Str, id: Int) -> Lift {
  claim succeeds == @is_member(caller, id)
  claim if succeeds { @lifts.row(id) == some(result) }

  found = @lifts.get(id) else fail Refusal.not_found.error()
  if not found.team.has(caller) { fail Refusal.not_found.error() }
  found
}

// Describes up to `count` of the caller's lifts, from the first whose id exceeds `start`. A lift
// can be large, so only one is held at a time.
pub fn State.map_lifts_for<T: Owned>(
  self,
  caller: Str,
  start: Int,
  count: Size,
  describe: fn(Int, Lift) -> T,
) -> List<T> {
  rows = @lifts.all_with_key(it => it.member, caller).after(start).limit(count)
  rows.map(row => describe(row.key(), row.value()))
}

// Up to `count` of a lift's entries, from the first whose seq exceeds `start()`. That's only called
// for a member, since 404 outranks a bad `after`.
pub fn State.entries_for(
  self,
  caller: Str,
  id: Int,
  start: fn() -> Int fails error.Error,
  count: Size,
) -> List<(Int, Entry)> {
  _ = @lift_for(caller, id)
  rows = @history.all().under(id).after((id, start())).limit(count)
  rows.map(row => (row.key().1, row.value()))
}

// The same for a lift's defects, each with the entry that raised it.
pub fn State.defects_for(
  self,
  caller: Str,
  id: Int,
  start: fn() -> Int fails error.Error,
  count: Size,
) -> List<(Defect, Entry)> {
  lift = @lift_for(caller, id)
  after = start()
  lift.defects.filter(defect => defect.seq > after).first_items(count).map(defect => {
    (defect, @history.get((id, defect.seq)) else panic("an entry raised this defect"))
  })
}

// How many lifts there may be, including those that were handed over.
pub data Caps { per_owner: Int = 2_000, in_all: Int = 50_000 }

// Whether this caller owns as many lifts as one may.
fn State.is_at_cap(self, name: Text, caps: Caps) -> Bool {
  @lifts.count_by(it => it.owner, name) >= caps.per_owner
}

// Returns the new lift's id.
pub fn State.add_lift(edit self, take lift: Lift, caps: Caps = Caps {}) -> Int {
  claim if fails { identical(self, old self) }
  claim if succeeds {
    result == old @last_id + 1
      and @last_id == result
      and @lifts.row(result) == some(old lift)
      and @lifts.differs_only_at(old @lifts, result)
      and identical(@history, old @history)
      and identical(@workers, old @workers)
  }

  if @is_at_cap(lift.team.owner, caps) or @lifts.size() >= caps.in_all {
    fail Refusal.limit.error()
  }

  @last_id += 1
  @lifts.insert(@last_id, lift)
  @last_id
}

pub fn State.delete_lift(edit self, caller: Str, id: Int) {
  claim succeeds
    == ((old @lifts).row(id) is some(lift)
      and caller == lift.team.owner
      and lift.status == :open
      and lift.revision == 0)
  claim if fails { identical(self, old self) }
  claim if succeeds {
    @lifts.row(id) is none
      and @lifts.differs_only_at(old @lifts, id)
      and identical(self, State { ..old self, lifts: @lifts })
  }

  if @lift_for(caller, id).deletion_refusal(caller) is some(refusal) { fail refusal.error() }
  @lifts.remove(id)
}

// Whether the caller would be signing off a lift that they've worked on (R22).
fn State.is_barred(self, id: Int, by: Str, action: Action) -> Bool {
  claim if @are_workers_borne_out() { result == not @is_impartial(id, by, action) }

  action.is_sign_off() and @workers_on(id).has(by)
}

// Everyone with a record, a replacement or a fix on the lift. Each new entry saves that list, so a
// lift lacks one only if it has no entries, or they all date from before the `workers` table.
fn State.workers_on(self, id: Int) -> List<Text> {
  claim if @are_workers_borne_out() { @are_workers(id, result) }

  @workers.get(id) else @workers_in_history(id)
}

fn State.workers_in_history(self, id: Int) -> List<Text> {
  claim @are_workers(id, result)

  // A history can be large, so only one entry is held at a time.
  keys = @history.all().under(id).keys()
  var names = List<Text>()
  for done, (_, seq) in keys {
    invariant every name in names { @has_worked(id, name) }
    invariant every key in keys[..done] {
      if @history.row(key) is some(seen) and seen.action.is_work() { names.has(seen.by) }
    }

    entry = @history.get((id, seq)) else panic("the walk found this entry")
    if entry.action.is_work() { names.push_unique(entry.by) }
  }

  names
}

pub type Appended = added(Int, Entry) | refused(Refusal)

// Takes an action, and saves the changed lift together with its new entry.
pub fn State.append(
  edit self,
  id: Int,
  by: Str,
  at: Moment,
  note: Note,
  action: Action,
  expected_revision: Number? = none,
  caps: Caps = Caps {},
) -> Appended {
  // It adds an entry whenever the rules allow the action, and otherwise changes nothing. A proof
  // can't count an index on disk, so it's only tested when a new owner is at the cap.
  claim succeeds == (old self).is_member(by, id)
  claim if (old self).are_workers_borne_out() {
    if (old self).allows(id, by, action, expected_revision) {
      succeeds
        and (result is :added(_, _)
          or (result is :refused(:limit) and (old self).changes_owner(id, action)))
    } else {
      fails or result is :refused(_)
    }
  }

  claim if fails or result is :refused(_) { identical(self, old self) }
  claim if succeeds and result is :added(seq, entry) {
    entry.by == by
      and entry.at == at
      and entry.note == note
      and entry.action == action
      and @follows(old self, id, seq, entry)
  }

  // `State.rules` asks these of every change.
  claim if (old self).are_workers_borne_out() { @are_workers_borne_out() }
  claim if (old self).is_valid() { @is_valid() and @revives_no_undone_fix(old self) }

  var lift = @lift_for(by, id)
  spec was = lift
  owner = lift.team.owner
  voided = match lift.step(by, action, expected_revision) {
    :done(keys) => keys
    :refused(refusal) => return :refused(refusal)
  }

  // `lift` is only a copy of the saved one, so it isn't too late to refuse.
  if @late_refusal(id, owner, by, action, caps) is some(refusal) { return :refused(refusal) }

  (seq, entry) = (lift.revision, Entry { by, at, note, action, voided })
  spec saved = lift
  @save(id, lift, entry)
  proof entry_keeps_valid(old self, self, id, was, saved, entry)
  :added(seq, entry)
}

// The refusals that a lift can't judge from its own fields. They're the last two in SPEC.md's table
// of failures, so ask only about an action that `Lift.step` has taken. `owner` is who owned the
// lift before that.
fn State.late_refusal(self, id: Int, owner: Str, by: Str, action: Action, caps: Caps) -> Refusal? {
  if action is :team(team) and team.owner != owner and @is_at_cap(team.owner, caps) {
    return :limit
  }

  if @is_barred(id, by, action) { return :forbidden }
  none
}

// Saves the lift as the entry left it, the entry itself, and who has now worked on the lift.
fn State.save(edit self, id: Int, take lift: Lift, entry: Entry) {
  var workers = @workers_on(id)
  if entry.action.is_work() { workers.push_unique(entry.by) }

  @workers.put(id, workers)
  @history.insert((id, lift.revision), entry)
  @lifts.put(id, lift)
}

// Whether the rules allow the action, leaving aside the cap on a new owner's lifts.
pub spec fn State.allows(
  self,
  id: Int,
  by: Str,
  action: Action,
  expected_revision: Number?,
) -> Bool {
  @lifts.row(id) is some(lift)
    and lift.allows(by, action)
    and lift.is_at(expected_revision)
    and @is_impartial(id, by, action)
}

// Whether the action would pass the lift to someone who doesn't own it now.
pub spec fn State.changes_owner(self, id: Int, action: Action) -> Bool {
  @lifts.row(id) is some(lift) and action is :team(team) and team.owner != lift.team.owner
}

// Whether this is `before` with one new entry, and with the lift that the entry makes of the old
// one. Nothing else has changed, but who has worked on that lift.
pub spec fn State.follows(self, before: State, id: Int, seq: Int, entry: Entry) -> Bool {
  before.lifts.row(id) is some(was)
    and @lifts.row(id) is some(lift)
    and lift.follows(was, entry.action, entry.voided)
    and seq == lift.revision
    and before.history.row((id, seq)) is none
    and @history.row((id, seq)) == some(entry)
    and @lifts.differs_only_at(before.lifts, id)
    and @history.differs_only_at(before.history, (id, seq))
    and @workers.differs_only_at(before.workers, id)
    and @last_id == before.last_id
}
