// A fix that a replacement may have undone is never left up for review (R15).
part of state

// Whether entry `seq`, if it's a replacement, has left no earlier fix that it may have undone up
// for review. That may be false of one that was saved before R15 reopened defects, so it's no part
// of `is_valid`. It's true of an entry that doesn't exist yet, so `revives_no_undone_fix`, which
// `State.rules` proves of every change, makes it true of each new one for good.
pub spec fn State.leaves_no_undone_fix(self, id: Int, seq: Int) -> Bool {
  if @lifts.row(id) is some(lift)
      and @history.row((id, seq)) is some(entry)
      and entry.action is :replacement(replacement) {
    every defect in lift.defects {
      if defect.state == :fixed
          and defects.concerns(lift.plan, defect.report, replacement.component) {
        defect.fix is some(fix) and fix > seq
      }
    }
  }
}

// Whether each entry that left no undone fix up for review in `before` still leaves none.
pub spec fn State.revives_no_undone_fix(self, before: State) -> Bool {
  every id: Int, seq: Int {
    if before.leaves_no_undone_fix(id, seq) { @leaves_no_undone_fix(id, seq) }
  }
}
