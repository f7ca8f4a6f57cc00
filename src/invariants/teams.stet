// What a lift's history has to show for its team, and what that team says of earlier entries.
part of state

// Whether each lift whose team has changed has the team of its latest change.
pub spec fn State.are_teams_borne_out(self) -> Bool {
  every id: Int, seq: Int {
    if @lifts.row(id) is some(lift)
        and @history.row((id, seq)) is some(entry)
        and entry.action is :team(_) {
      any latest: Int {
        @history.row((id, latest)) is some(change)
          and change.action is :team(team)
          and team == lift.team
          and @has_same_team_since(id, latest)
      }
    }
  }
}

// Whether no entry after `seq` changes the team.
spec fn State.has_same_team_since(self, id: Int, seq: Int) -> Bool {
  every later: Int {
    if later > seq and @history.row((id, later)) is some(entry) { entry.action is not :team(_) }
  }
}

spec type Role = installer | inspector

// Whether the author of entry `seq` had the role, as far as today's team can tell. It tells nothing
// once the team has changed. `State.rules` proves that every author had the role at the time.
spec fn State.is_by(self, id: Int, team: Team, seq: Int, role: Role) -> Bool {
  if @history.row((id, seq)) is some(entry) and @has_same_team_since(id, seq) {
    match role {
      :installer => team.installers.has(entry.by)
      :inspector => team.inspectors.has(entry.by) and not team.installers.has(entry.by)
    }
  }
}
