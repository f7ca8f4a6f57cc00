// SPEC.md gives a meaning to one header, `authorization`. So whatever else a browser or a proxy
// adds, a member gets the usual replies and a stranger gets 401. NOTES.md has the one exception.
import server/scenarios
import ./clients { client, outcome, usual_plan, with_server }

with scenarios

// A call on each route, with its caller and the outcome that it should have.
const calls: List<(Str, Str, Str, Str, Str)> = [
  ("ann", "POST", "/lifts", usual_plan, "201"),
  ("ann", "DELETE", "/lifts/1", "", "200"),
  ("ann", "POST", "/lifts", usual_plan, "201"),
  ("bob", "GET", "/lifts", "", "200"),
  ("bob", "GET", "/lifts/2", "", "200"),
  ("ann", "POST", "/lifts/2/tests/hold/records", `{"result":"pass"}`, "201"),
  ("bob", "POST", "/lifts/2/tests/hold/witness", `{"record":1,"verdict":"accept"}`, "201"),
  (
    "ann",
    "POST",
    "/lifts/2/components/brake/replacements",
    `{"old_serial":"B1","new_serial":"B2"}`,
    "201",
  ),
  ("bob", "POST", "/lifts/2/handover", `{"revision":3}`, "409 blocked"),
  ("bob", "GET", "/lifts/2/history", "", "200"),
  ("eve", "DELETE", "/lifts/2", "", "404 not_found"),
]

test "only the token says who may call" {
  set_time_limit(120s)

  // An empty value leaves a header out.
  origin = each("", "https://tools.example", "null")
  site = each("", "same-site", "cross-site")
  headers = [
    ("host", each("127.0.0.1:8090", "lifts.example", "lifts.example:8443")),
    ("origin", origin),
    ("sec-fetch-site", site),
    ("cookie", each("", "session=1")),
    ("content-type", each("application/json", "text/plain")),
  ]

  with_server(() => {
    for (name, method, path, body, expected) in calls {
      var sender = client(name)
      for (header, value) in headers { sender = sender.with_header(header, value) }

      // A write from another site's page is only served without a cookie (src/main.tests).
      is_exception = method != "GET" and (origin != "" or site != "")
      member = if is_exception { sender.with_header("cookie", "") } else { sender }
      expect outcome(member.call(method, path, body)) == expected

      for token in ["", "Bearer [REDACTED]"] {
        stranger = sender.with_header("authorization", token)
        expect outcome(stranger.call(method, path, body)) == "401 unauthorized"
      }
    }
  })
}
