// The JSON that callers are sent.
import json
import ./lift { Lift }

pub fn lift(id: Int, shown: Lift) -> Text {
  json.object()
    .put("id", id)
    .put("name", shown.name)
    .put("owner", shown.team.owner)
    .put("installers", shown.team.installers)
    .put("inspectors", shown.team.inspectors)
    .finish()
}
