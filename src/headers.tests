// Whatever a browser or a proxy adds to a call, a member gets the usual replies and a stranger gets
// 401. The exception is a POST that another origin's page could have forged with a cookie.
import server/scenarios { Reply, close, fill_in_path, served_routes, write }
import ./clients { client, outcome, small_plan, token_of, usual_plan, with_server }

with scenarios

// A call on each route, with its caller and the outcome that it should have.
const calls: List<(Str, Str, Str, Str, Str)> = [
  ("ann", "POST", "/lifts", usual_plan, "201"),
  ("ann", "DELETE", "/lifts/1", "", "200"),
  ("ann", "POST", "/lifts", usual_plan, "201"),
  ("bob", "GET", "/lifts", "", "200"),
  ("bob", "GET", "/lifts/2", "", "200"),
  ("ann", "POST", "/lifts/2/tests/hold/records", `{"result":"pass"}`, "201"),
  ("bob", "POST", "/lifts/2/tests/hold/witness", `{"record":1,"verdict":"accept"}`, "201"),
  (
    "ann",
    "POST",
    "/lifts/2/components/brake/replacements",
    `{"old_serial":"B1","new_serial":"B2"}`,
    "201",
  ),
  ("bob", "POST", "/lifts/2/handover", `{"revision":3}`, "409 blocked"),
  ("bob", "GET", "/lifts/2/history", "", "200"),
  ("eve", "DELETE", "/lifts/2", "", "404 not_found"),
  ("ann", "POST", "/lifts", small_plan, "201"),
  ("ann", "POST", "/lifts/3/tests/hold/records", `{"result":"pass"}`, "201"),
  ("bob", "POST", "/lifts/3/tests/hold/witness", `{"record":1,"verdict":"accept"}`, "201"),
  ("bob", "POST", "/lifts/3/handover", `{"revision":2}`, "201"),
]

// An empty value leaves its header out.
data Headers { host: Text, origin: Text, site: Text, cookie: Text, content_type: Text }

// The request is written out, since a TestClient always gives a body a content type.
fn Headers.send(self, authorization: Str, method: Str, path: Str, body: Str) -> Reply {
  var head = "{method} {path} HTTP/1.1\r\ncontent-length: {body.size}\r\n"
  for (name, value) in [
    ("authorization", authorization),
    ("host", @host),
    ("origin", @origin),
    ("sec-fetch-site", @site),
    ("cookie", @cookie),
    ("content-type", @content_type),
  ] {
    if value != "" { head += "{name}: {value}\r\n" }
  }

  replies = write("client", "{head}\r\n{body}", 5s)
  close("client")
  expect replies.size == 1
  replies[0]
}

// SPEC.md's three conditions.
fn Headers.refuses_a_post(self) -> Bool {
  is_from_another_origin = if @site == "" {
    @origin != "" and @origin != "https://{@host}"
  } else {
    @site is not "same-origin" | "none"
  }

  media_type = @content_type.cut(';').0
  @cookie != ""
    and is_from_another_origin
    and media_type is "" | "text/plain" | "application/x-www-form-urlencoded"
      | "multipart/form-data"
}

fn try_every_route(headers: Headers) {
  with_server(() => {
    for (name, method, path, body, expected) in calls {
      for stranger in ["", "Bearer [REDACTED]"] {
        expect outcome(headers.send(stranger, method, path, body)) == "401 unauthorized"
      }

      member = "Bearer {token_of(name)}"
      if method == "POST" and headers.refuses_a_post() {
        before = client("ann").get("/lifts").body  // It has every lift's revision.
        expect outcome(headers.send(member, method, path, body)) == "401 unauthorized"
        expect client("ann").get("/lifts").body == before

        as_json = Headers { ..headers, content_type: "application/json" }
        expect outcome(as_json.send(member, method, path, body)) == expected
      } else {
        expect outcome(headers.send(member, method, path, body)) == expected
      }
    }
  })
}

test "only the token says who may call, apart from a POST that could be forged" {
  set_time_limit(120s)
  host = each("127.0.0.1:8090", "lifts.example", "lifts.example:8443")
  try_every_route(Headers {
    host,
    origin: each("", "https://{host}", "https://tools.example", "null"),
    site: each("", "same-origin", "none", "same-site", "cross-site"),
    cookie: each("", "session=1"),
    content_type: each("application/json", "text/plain"),
  })
}

test "a cookie from another origin signs nobody in, and only stops a POST of a form's type" {
  set_time_limit(120s)
  (origin, site) = each(("https://tools.example", ""), ("", "cross-site"), ("", ""))
  try_every_route(Headers {
    host: "lifts.example",
    origin,
    site,
    cookie: each("", "theme=dark", "session={token_of("ann")}"),
    content_type: each(
      "",
      "text/plain",
      "text/plain; charset=utf-8",
      "application/x-www-form-urlencoded",
      "multipart/form-data; boundary=x",
      "application/json",
      "application/json; charset=utf-8",
      "application/octet-stream",
      "text/html",
    ),
  })
}

test "the calls above reach every route" {
  with_server(() => {
    expect not served_routes().is_empty()
    for (method, pattern) in served_routes() {
      paths = fill_in_path(pattern, ["2", "hold", "brake"])
      expect calls.any(call => call.1 == method and paths.has(call.2))
    }
  })
}
