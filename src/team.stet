// Who works on a lift (R1).
import server/store

pub type Names = List<Text> where 1 <= it.size <= 20

pub type Team {
  pub readonly owner: Text,
  pub readonly installers: Names,
  pub readonly inspectors: Names,
}
  claim @installers.has(@owner)
  // Nobody has both roles at once.
  claim every name in @installers { not @inspectors.has(name) }

pub Team is store.Row

// R1, and no name is repeated.
spec fn is_valid(owner: Str, installers: [Text], inspectors: [Text], callers: [Text]) -> Bool {
  installers.has(owner) and every name in installers + inspectors {
    callers.has(name) and installers.count_of(name) + inspectors.count_of(name) == 1
  }
}

// Returns none if the team breaks R1 or repeats a name. `callers` is everyone who has a token.
pub fn Team.of(
  owner: Str,
  take installers: Names,
  take inspectors: Names,
  callers: [Text],
) -> Team? {
  claim (result is not none) == is_valid(owner, old installers, old inspectors, callers)
  claim if result is some(team) {
    team.owner == owner and team.installers == old installers and team.inspectors == old inspectors
  }

  members = installers + inspectors
  if not installers.has(owner) { return none }
  if not members.all(name => callers.has(name) and members.count(other => other == name) == 1) {
    return none
  }

  Team { owner, installers, inspectors }
}

pub fn Team.has(self, name: Str) -> Bool { @installers.has(name) or @inspectors.has(name) }
