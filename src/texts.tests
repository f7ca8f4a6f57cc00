// What people write, such as measured values, has to come back just as it was sent.
import json
import server/scenarios { kill, start }
import ./clients { client, shown_lift, with_server }
import ./entries { Note, Serial }
import ./lift { Name }

with scenarios

// Makes one entry of each kind, and then reads everything back after a restart.
fn expect_kept(name: Str, serial: Str, note: Str) {
  first_serial = if serial == "B1" { "B0" } else { "B1" }
  plan = json.object()
    .put("name", name)
    .raw_list("installers", [`"ann"`])
    .raw_list("inspectors", [`"bob"`])
    .raw_list("components", [
      json.object().put("key", "brake").put("serial", first_serial).finish(),
    ])
    .raw_list("tests", [`{"key":"hold","uses":["brake"]}`])
  expect client("ann").post("/lifts", plan.finish()).text_at("name") == name

  refitted = json.object().put("old_serial", first_serial).put("new_serial", serial)
  expect_note("ann", "components/brake/replacements", refitted, note)
  expect_note("ann", "tests/hold/records", json.object().put("result", "pass"), note)
  accepted = json.object().put("record", 2).put("verdict", "accept")
  expect_note("bob", "tests/hold/witness", accepted, note)
  defects_note: Str = if note == "" { "A defect needs a note" } else { note }
  expect_note("bob", "defects", json.object().put("severity", "major"), defects_note)
  expect_note("ann", "defects/4/fixes", json.object(), note)
  expect_note("bob", "defects/4/review", json.object().put("fix", 5).put("verdict", "accept"), note)
  team = json.object().raw_list("installers", [`"ann"`]).raw_list("inspectors", [`"bob"`])
  expect_note("ann", "team", team, note)
  expect_note("bob", "handover", json.object().put("revision", 7), note)

  kill()
  start([])
  (shown, history) = (shown_lift(), client("bob").get("/lifts/1/history"))
  expect shown.text_at("name") == name and shown.text_at("components.0.serial") == serial
  expect client("bob").get("/lifts").text_at("lifts.0.name") == name
  expect history.text_at("entries.0.new_serial") == serial
  for at in [0, 1, 2, 4, 5, 6, 7] { expect history.text_at("entries.{at}.note") == note }
  expect history.text_at("entries.3.note") == defects_note
  expect client("bob").get("/lifts/1/defects").text_at("defects.0.note") == defects_note
}

fn expect_note(by: Str, path: Str, take fields: json.Writer, note: Str) {
  reply = client(by).post("/lifts/1/{path}", fields.put("note", note).finish())
  expect reply.text_at("note") == note
}

test "spaces, case, escapes and combining marks are kept" {
  text = each(" 4.2 kN ", "\n\t\"a\\b\"\r\n", "\u{0}", "e\u{301} É 🛗", "\u{feff}\u{fffd}")
  with_server(() => expect_kept(text, text, text))
}

test "any name, serial and note are kept" (name: Name, serial: Serial, note: Note) {
  set_time_limit(120s)
  with_server(() => expect_kept(name, serial, note))
}
