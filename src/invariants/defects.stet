// What a lift's history has to show for its defects, their fixes and their reviews.
part of state

// Whether each lift has every defect that its history raised, with the fix and the state that the
// history gives it.
pub spec fn State.are_defects_borne_out(self) -> Bool {
  every id: Int {
    if @lifts.row(id) is some(lift) {
      lift.is_retested()
        and (if lift.status == :handed_over { lift.is_every_major_closed() })
        and @has_no_lost_defect(id, lift)
        and every defect in lift.defects { @is_defect_borne_out(id, lift.team, defect) }
    }
  }
}

// Whether each defect that an entry raised is one of the lift's.
spec fn State.has_no_lost_defect(self, id: Int, lift: Lift) -> Bool {
  every seq: Int {
    if @history.row((id, seq)) is some(entry) and entry.action is :defect(report) {
      any defect in lift.defects { defect.seq == seq and defect.report == report }
    }
  }
}

// Whether the history has the defect's fix, if it has one, and that fix's acceptance if it's
// closed.
spec fn State.is_defect_borne_out(self, id: Int, team: Team, defect: Defect) -> Bool {
  if defect.fix is some(fix) {
    @is_latest_fix(id, team, defect.seq, fix)
      and if defect.state == :closed { @has_accepted_fix(id, team, defect.seq, fix) }
  }
}

// Whether entry `fix` is an installer's fix of the defect, and no later entry is another.
spec fn State.is_latest_fix(self, id: Int, team: Team, defect: Int, fix: Int) -> Bool {
  @history.row((id, fix)) is some(entry)
    and @is_by(id, team, fix, :installer)
    and entry.action is :fix(made)
    and made.defect == defect
    and every seq: Int {
      if seq > fix and @history.row((id, seq)) is some(later) and later.action is :fix(other) {
        other.defect != defect
      }
    }
}

// Whether an inspector has accepted that fix, and isn't the one who made it.
spec fn State.has_accepted_fix(self, id: Int, team: Team, defect: Int, fix: Int) -> Bool {
  any seq: Int {
    @history.row((id, seq)) is some(entry)
      and @is_by(id, team, seq, :inspector)
      and @history.row((id, fix)) is some(work)
      and work.by != entry.by
      and entry.action is :review(review)
      and review.defect == defect
      and review.fix == fix
      and review.verdict == :accept
  }
}
