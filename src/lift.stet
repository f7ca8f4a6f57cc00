// A lift, as it stands after the entries of its history.
part promises

import server/store
import ./defects { Defect }
import ./entries {
  Action, Fix, Handover, Number, Record, Replacement, Report, Review, Serial, Subject, Target,
  Witness,
}
import ./plan { Key, Plan, TestState, are_distinct }
import ./refusals { Refusal }
import ./team { Team }
import ./voiding

const max_entries = 5_000

pub type Name = Text where 1 <= it.char_count() <= 200

pub type Status = open | handed_over

pub type Lift {
  pub readonly name: Name,
  pub readonly team: Team,
  pub readonly plan: Plan,
  pub readonly serials: List<Serial>,    // one for each component
  pub readonly states: List<TestState>,  // one for each test
  pub readonly records: List<Int?>,      // for each test, the seq of its latest record
  pub readonly status: Status,
  pub readonly revision: Size,
  pub readonly defects: List<Defect> = [],
}
  claim @serials.size == @plan.components.size
  claim @states.size == @plan.tests.size and @records.size == @plan.tests.size
  claim every i in 1..@defects.size { @defects[i - 1].seq < @defects[i].seq }
  claim every defect in @defects { defect.seq <= @revision }

pub Lift is store.Row

pub fn Lift.new(
  take name: Name,
  take team: Team,
  take plan: Plan,
  take serials: List<Serial>,
) -> Lift {
  require serials.size == plan.components.size
  claim result.name == old name and result.team == old team and result.plan == old plan
  claim result.serials == old serials and result.is_untouched()

  states = List.filled(plan.tests.size, TestState.pending)
  records = List<Int?>.filled(plan.tests.size, none)
  Lift { name, team, plan, serials, states, records, status: :open, revision: 0 }
}

// The tests that stand in the way of a handover, in plan order.
pub fn Lift.blocking(self) -> List<Key> {
  claim every at, test in @plan.tests { result.has(test.key) == (@states[at] != :witnessed) }
  claim @plan.is_in_order(result) and are_distinct(result)

  @plan.keys_where(@states.map(state => state != :witnessed))
}

// The seqs of the defects that stand in the way of a handover, ascending.
pub fn Lift.blocking_defects(self) -> List<Int> {
  claim every seq: Int {
    result.has(seq) == any defect in @defects {
      defect.seq == seq and defect.report.severity == :major and defect.state != :closed
    }
  }

  @defects.filter(defect => defect.blocks_handover()).map(defect => defect.seq)
}

// The seqs of the defects that keep this test from being recorded, ascending.
pub fn Lift.holding(self, test: Key) -> List<Int> {
  defects.holding(@plan, @defects, @plan.test_at(test))
}

// Why the lift can't be deleted by this member (R14).
pub fn Lift.deletion_refusal(self, caller: Str) -> Refusal? {
  claim (result is none) == (caller == @team.owner and @status == :open and @revision == 0)

  if caller != @team.owner { return :forbidden }
  if @status == :handed_over { return :handed_over }
  if @revision > 0 { return :has_history }
  none
}

// `done` has the tests that the action voided.
pub type Outcome = done(List<Key>) | refused(Refusal)

// Takes an action, if the caller may and the rules allow it. Nothing else changes a lift.
// `expected_revision` is the one that the caller meant it for, if they said (R23).
pub fn Lift.step(
  edit self,
  caller: Str,
  action: Action,
  expected_revision: Number? = none,
) -> Outcome {
  // Exactly when it succeeds, all that a success does, and that a refusal changes nothing (P4).
  claim never panics
  claim (result is :done(_))
    == ((old self).allows(caller, action) and (old self).is_at(expected_revision))
  claim if result is :done(voided) { @follows(old self, action, voided) } else { self == old self }

  // The other claims are about harm, which must not happen whatever the rules above say.

  // Witnessing. No test is witnessed ahead of its prerequisites (P4). Only an inspector, who isn't
  // also an installer, makes a test witnessed, and only by naming its latest run.
  claim if (old self).is_witnessed_in_order() { @is_witnessed_in_order() }
  claim every at, state in @states {
    if state == :witnessed and (old @states)[at] != :witnessed {
      @team.inspectors.has(caller)
        and not @team.installers.has(caller)
        and action is :witness(witness)
        and @records[at] == witness.record
    }
  }

  // Retesting. No run from before a major defect's latest fix goes on counting, and no new part
  // goes into service untested: a test that uses it has to be run again.
  claim if (old self).is_retested() { @is_retested() }
  claim every used, serial in @serials {
    if serial != (old @serials)[used] {
      not @is_all_witnessed() and every at, test in @plan.tests {
        if test.uses.has(used) { @states[at] is :pending | :void }
      }
    }
  }

  // The handover. No lift is handed over with a test or a major defect outstanding, or changed
  // afterward. Bad news about a test never leaves the lift ready for one, even if it's refused,
  // unless it gave a stale revision.
  claim if old @status == :handed_over {
    self == old self
  } else if @status == :handed_over {
    @is_all_witnessed() and @is_every_major_closed()
  }

  claim if (old self).is_bad_news(caller, action) and (old self).is_at(expected_revision) {
    every inspector: Text, handover: Handover { not @allows(inspector, :handover(handover)) }
  }

  // The team. Only the owner changes it (P10), and that undoes no work (P11).
  claim if @team != old @team { caller == old @team.owner }
  claim if action is :team(_) {
    @states == old @states
      and @records == old @records
      and @serials == old @serials
      and @defects == old @defects
  }

  if @refusal(caller, action, expected_revision) is some(refusal) { return :refused(refusal) }

  proof seqs_ascend(self)
  before = copy @states
  @revision += 1  // From here on, this is the new entry's seq.
  match action {
    :record(record) => @record_run(record)
    :witness(witness) => @witness_run(witness)
    :replacement(replacement) => @replace_component(replacement)
    :handover(_) => @status = :handed_over
    :defect(report) => @raise_defect(report)
    :fix(fix) => @fix_defect(fix)
    :review(review) => @review_fix(review)
    :team(team) => @team = team
  }

  is_voided = List.filled_by(@states.size, at => @states[at] == :void and before[at] != :void)
  prove every i, defect in (old self).defects {
    @defects[i] == (old self).defect_after(action, defect)
  }

  prove every at, state in @states { state == (old self).state_after(action, at) }
  :done(@plan.keys_where(is_voided))
}

// R7
fn Lift.record_run(edit self, record: Record) {
  at = @plan.test_at(record.test)
  @records[at] = @revision
  match record.result {
    :passed => @states[at] = :passed
    :failed => @fail_test(record.test)
  }
}

// R9
fn Lift.witness_run(edit self, witness: Witness) {
  match witness.verdict {
    :accept => @states[@plan.test_at(witness.test)] = :witnessed
    :reject => @fail_test(witness.test)
  }
}

// A failed run and a rejected one do the same (R7, R9).
fn Lift.fail_test(edit self, test: Key) {
  proof voiding.dependence_spreads(@plan, :prerequisite(test))
  @states = voiding.void(@plan, @states, :prerequisite(test))
  @states[@plan.test_at(test)] = :failed
}

// R11, R15
fn Lift.replace_component(edit self, replacement: Replacement) {
  @serials[@plan.component_at(replacement.component)] = replacement.new_serial
  proof voiding.dependence_spreads(@plan, :component(replacement.component))
  @states = voiding.void(@plan, @states, :component(replacement.component))
  proof defects.reopened_cover_dependents(@plan, replacement.component)
  @defects = defects.reopen(@plan, @defects, replacement.component)
}

// R15
fn Lift.raise_defect(edit self, report: Report) {
  proved require every defect in @defects { defect.seq < @revision }

  @defects.push(Defect { seq: @revision, report, state: :open, fix: none })
  proof defects.covering_spreads(@plan, report)
  @states = defects.void_covered(@plan, @states, report)
}

// R18
fn Lift.fix_defect(edit self, fix: Fix) {
  at = defects.position(@defects, fix.defect)
  @defects[at].state = :fixed
  @defects[at].fix = @revision
}

// R19
fn Lift.review_fix(edit self, review: Review) {
  at = defects.position(@defects, review.defect)
  match review.verdict {
    :accept => @defects[at].state = :closed
    :reject => {
      @defects[at].state = :open
      proof defects.covering_spreads(@plan, @defects[at].report)
      @states = defects.void_covered(@plan, @states, @defects[at].report)
    }
  }
}

// Why the action would be refused, in the order of SPEC.md's table of failures.
fn Lift.refusal(self, caller: Str, action: Action, expected_revision: Number? = none) -> Refusal? {
  claim (result is none) == (@allows(caller, action) and @is_at(expected_revision))

  proof seqs_ascend(self)
  if @access_refusal(caller, action.target()) is some(refusal) { return refusal }
  if action is :defect(report) and not @has_subject(report.subject) { return :bad_target }
  if @status == :handed_over { return :handed_over }
  if expected_revision is some(expected) and expected != @revision { return :stale }

  by_rule = match action {
    :record(record) => @record_refusal(record)
    :witness(witness) => @witness_refusal(witness)
    :replacement(replacement) => @replacement_refusal(replacement)
    :handover(handover) => @handover_refusal(handover)
    :defect(_) | :team(_) => none
    :fix(fix) => @fix_refusal(fix)
    :review(review) => @review_refusal(review)
  }

  by_rule else if @revision >= max_entries { :limit } else { none }
}

// The refusals that come before a request's body is judged.
pub fn Lift.access_refusal(self, caller: Str, target: Target) -> Refusal? {
  (exists, has_role) = match target {
    :record(test) => (@plan.has_test(test), @team.installers.has(caller))
    :witness(test) => (@plan.has_test(test), @team.inspectors.has(caller))
    :replacement(component) => (@plan.components.has(component), @team.installers.has(caller))
    :handover => (true, @team.inspectors.has(caller))
    :defect => (true, true)
    :fix(defect) => (@has_defect(defect), @team.installers.has(caller))
    :review(defect) => (@has_defect(defect), @team.inspectors.has(caller))
    :team => (true, caller == @team.owner)
  }

  if not exists or not @team.has(caller) {
    :not_found
  } else if not has_role {
    :forbidden
  } else {
    none
  }
}

// R7
fn Lift.record_refusal(self, record: Record) -> Refusal? {
  at = @plan.test_at(record.test)
  if record.result == :passed and @has_passed(at) { return :already_passed }
  if not @holding(record.test).is_empty() { return :held }
  if not @plan.tests[at].after.all(earlier => @has_passed(earlier)) { return :prerequisite }
  none
}

// R8
fn Lift.witness_refusal(self, witness: Witness) -> Refusal? {
  at = @plan.test_at(witness.test)
  if (@states[at], witness.verdict) is not (:passed, _) | (:witnessed, :reject) {
    return :not_witnessable
  }

  if @records[at] != witness.record { return :stale }

  is_ready = @plan.tests[at].after.all(earlier => @states[earlier] == :witnessed)
  if witness.verdict == :accept and not is_ready { return :prerequisite }
  none
}

// R11
fn Lift.replacement_refusal(self, replacement: Replacement) -> Refusal? {
  current = @serials[@plan.component_at(replacement.component)]
  if replacement.old_serial != current { return :stale }
  if replacement.new_serial == current { return :same_serial }
  none
}

// R13
fn Lift.handover_refusal(self, handover: Handover) -> Refusal? {
  if handover.revision != @revision { return :stale }
  if @states.any(state => state != :witnessed) { return :blocked }
  if @defects.any(defect => defect.blocks_handover()) { return :blocked }
  none
}

// R15
fn Lift.has_subject(self, subject: Subject) -> Bool {
  match subject {
    :component(key) => @plan.components.has(key)
    :test(key) => @plan.has_test(key)
    :neither => true
  }
}

// R18
fn Lift.fix_refusal(self, fix: Fix) -> Refusal? {
  if @defects[defects.position(@defects, fix.defect)].state != :open { return :not_open }
  none
}

// R19
fn Lift.review_refusal(self, review: Review) -> Refusal? {
  defect = @defects[defects.position(@defects, review.defect)]
  if defect.state != :fixed { return :not_fixed }
  if defect.fix != review.fix { return :stale }
  none
}

fn Lift.has_defect(self, seq: Int) -> Bool { @defects.any(defect => defect.seq == seq) }
fn Lift.has_passed(self, at: Size) -> Bool { @states[at] is :passed | :witnessed }
