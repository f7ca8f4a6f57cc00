// Who works on a lift (R1).
import server/store

pub type Names = List<Text> where 1 <= it.size <= 20

pub type Team {
  pub readonly owner: Text,
  pub readonly installers: Names,
  pub readonly inspectors: Names,
}
  claim @installers.has(@owner)
  // So nobody witnesses their own work.
  claim every name in @installers { not @inspectors.has(name) }

pub Team is store.Row

// Returns none if the team breaks R1 or repeats a name. `callers` is everyone who has a token.
pub fn Team.of(
  owner: Str,
  take installers: Names,
  take inspectors: Names,
  callers: [Text],
) -> Team? {
  members = installers + inspectors
  if not installers.has(owner) { return none }
  if not members.all(name => callers.has(name) and members.count(other => other == name) == 1) {
    return none
  }

  Team { owner, installers, inspectors }
}

pub fn Team.has(self, name: Str) -> Bool { @installers.has(name) or @inspectors.has(name) }
