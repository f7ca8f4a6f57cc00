// Whatever a browser or a proxy adds to a call, a member gets the usual replies and a stranger gets
// 401. The exception is a call that another origin's page could have forged with a cookie.
import server/scenarios { Reply, anonymous, close, fill_in_path, served_routes, write }
import ./clients {
  add_lift, client, expect_reply, hand_over, outcome, pass_and_accept, small_plan, token_of,
  usual_plan, with_server,
}

with scenarios

// A call on each route, with its caller and the outcome that it should have.
const calls: List<(Str, Str, Str, Str, Str)> = [
  ("ann", "POST", "/lifts", usual_plan, "201"),
  ("ann", "DELETE", "/lifts/1", "", "200"),
  ("ann", "POST", "/lifts", usual_plan, "201"),
  ("bob", "GET", "/lifts", "", "200"),
  ("bob", "GET", "/lifts/2", "", "200"),
  ("ann", "POST", "/lifts/2/tests/hold/records", `{"result":"pass"}`, "201"),
  ("bob", "POST", "/lifts/2/tests/hold/witness", `{"record":1,"verdict":"accept"}`, "201"),
  (
    "ann",
    "POST",
    "/lifts/2/components/brake/replacements",
    `{"old_serial":"B1","new_serial":"B2"}`,
    "201",
  ),
  ("bob", "POST", "/lifts/2/handover", `{"revision":3}`, "409 blocked"),
  ("bob", "POST", "/lifts/2/defects", `{"severity":"major","note":"Slips"}`, "201"),
  ("ann", "POST", "/lifts/2/defects/4/fixes", `{}`, "201"),
  ("bob", "POST", "/lifts/2/defects/4/review", `{"fix":5,"verdict":"accept"}`, "201"),
  ("ann", "POST", "/lifts/2/team", `{"installers":["ann"],"inspectors":["bob"]}`, "201"),
  ("bob", "GET", "/lifts/2/defects", "", "200"),
  ("bob", "GET", "/lifts/2/history", "", "200"),
  ("eve", "DELETE", "/lifts/2", "", "404 not_found"),
  ("ann", "POST", "/lifts", small_plan, "201"),
  ("ann", "POST", "/lifts/3/tests/hold/records", `{"result":"pass"}`, "201"),
  ("bob", "POST", "/lifts/3/tests/hold/witness", `{"record":1,"verdict":"accept"}`, "201"),
  ("bob", "POST", "/lifts/3/handover", `{"revision":2}`, "201"),
]

// An empty value leaves its header out. `extra` is the whole line of one more.
data Headers {
  host: Text,
  origin: Text,
  site: Text,
  cookie: Text,
  content_type: Text,
  extra: Text = "",
}

// The request is written out, since a TestClient always gives a body a content type.
fn Headers.send(self, authorization: Str, method: Str, path: Str, body: Str) -> Reply {
  var head = "{method} {path} HTTP/1.1\r\ncontent-length: {body.size}\r\n"
  for (name, value) in [
    ("authorization", authorization),
    ("host", @host),
    ("origin", @origin),
    ("sec-fetch-site", @site),
    ("cookie", @cookie),
    ("content-type", @content_type),
  ] {
    if value != "" { head += "{name}: {value}\r\n" }
  }

  if @extra != "" { head += "{@extra}\r\n" }
  replies = write("client", "{head}\r\n{body}", 5s)
  close("client")
  expect replies.size == 1
  replies[0]
}

// SPEC.md's conditions.
fn Headers.is_forgeable(self, method: Str) -> Bool {
  is_from_another_origin = if @site == "" {
    @origin != "" and @origin != "https://{@host}"
  } else {
    @site is not "same-origin" | "none"
  }

  media_type = @content_type.cut(';').0
  has_forms_type =
    media_type is "" | "text/plain" | "application/x-www-form-urlencoded" | "multipart/form-data"
  has_unreadable_type = not media_type.contains("/") or @extra.starts_with("content-type:")
  @cookie != ""
    and is_from_another_origin
    and (@extra.starts_with("upgrade:")
      or (method == "POST" and (has_forms_type or has_unreadable_type)))
}

fn try_every_route(headers: Headers) {
  with_server(() => {
    for (name, method, path, body, expected) in calls {
      for stranger in ["", "Bearer [REDACTED]"] {
        expect outcome(headers.send(stranger, method, path, body)) == "401 unauthorized"
      }

      member = "Bearer {token_of(name)}"
      if headers.is_forgeable(method) {
        before = client("ann").get("/lifts").body  // It has every lift's revision.
        expect outcome(headers.send(member, method, path, body)) == "401 unauthorized"
        expect client("ann").get("/lifts").body == before

        as_json = Headers { ..headers, content_type: "application/json", extra: "" }
        expect outcome(as_json.send(member, method, path, body)) == expected
      } else {
        expect outcome(headers.send(member, method, path, body)) == expected
      }
    }
  })
}

test "a stranger gets 401 through a proxy that passes on a name and a port" {
  with_server(() => {
    stranger = anonymous().with_header("host", "lifts.example:8443")
    expect outcome(stranger.get("/lifts")) == "401 unauthorized"
  })
}

test "a POST of plain text with a cookie and another site's origin is refused, and changes nothing" {
  with_server(() => {
    ann = client("ann").with_header("origin", "https://tools.example").with_header("cookie", "a=b")
    expect outcome(ann.post("/lifts", usual_plan, :text)) == "401 unauthorized"
    expect ann.get("/lifts").int_at("lifts.size") == 0
  })
}

test "only the token says who may call, apart from a POST that could be forged" {
  set_time_limit(120s)
  host = each("127.0.0.1:8090", "lifts.example", "lifts.example:8443")
  try_every_route(Headers {
    host,
    origin: each("", "https://{host}", "https://tools.example", "null"),
    site: each("", "same-origin", "none", "same-site", "cross-site"),
    cookie: each("", "session=1"),
    content_type: each("application/json", "text/plain"),
  })
}

test "a cookie from another origin signs nobody in, and only stops a POST of a form's type" {
  set_time_limit(120s)
  (origin, site) = each(("https://tools.example", ""), ("", "cross-site"), ("", ""))
  try_every_route(Headers {
    host: "lifts.example",
    origin,
    site,
    cookie: each("", "theme=dark", "session={token_of("ann")}"),
    content_type: each(
      "",
      "text/plain",
      "text/plain; charset=utf-8",
      "application/x-www-form-urlencoded",
      "multipart/form-data; boundary=x",
      "application/json",
      "application/json; charset=utf-8",
      "application/octet-stream",
      "text/html",
    ),
  })
}

test "the calls above reach every route" {
  with_server(() => {
    expect not served_routes().is_empty()
    for (method, pattern) in served_routes() {
      paths = fill_in_path(pattern, ["2", "4", "hold", "brake"])
      expect calls.any(call => call.1 == method and paths.has(call.2))
    }
  })
}

test "an upgrade, or a malformed or repeated type, is refused only with a cookie and another origin" {
  (content_type, extra) = each(
    ("application/json", "upgrade: websocket"),
    ("json", ""),
    ("application/json", "content-type: application/json"),
  )
  try_every_route(Headers {
    host: "lifts.example",
    origin: each("", "https://tools.example"),
    site: "",
    cookie: each("", "session=1"),
    content_type,
    extra,
  })
}

// What a browser sends for a script on another origin's page.
const page = Headers {
  host: "127.0.0.1:8090",
  origin: "https://tools.example",
  site: "",
  cookie: "session=1",
  content_type: "application/json",
}

test "another origin's page creates, reads and deletes a lift, but not by plain text or a cookie" {
  with_server(() => {
    add_lift()
    (ann, bob) = ("Bearer {token_of("ann")}", "Bearer {token_of("bob")}")
    created = page.send(ann, "POST", "/lifts", small_plan)
    expect_reply(created, 201, `{"id":2,"owner":"ann","revision":0}`)

    (records, pass) = ("/lifts/2/tests/hold/records", `{"result":"pass"}`)
    as_text = Headers { ..page, content_type: "text/plain" }
    expect outcome(as_text.send(ann, "POST", records, pass)) == "401 unauthorized"
    by_cookie = Headers { ..page, origin: "", cookie: "session={token_of("ann")}" }
    expect outcome(by_cookie.send("", "POST", records, pass)) == "401 unauthorized"

    untyped = Headers { ..page, content_type: "" }
    shown = untyped.send(bob, "GET", "/lifts/2", "")
    expect_reply(shown, 200, `{"id":2,"revision":0,"states":{"hold":"pending"}}`)
    expect_reply(untyped.send(ann, "DELETE", "/lifts/2", ""), 200, `{"deleted":2}`)
  })
}

test "another origin's page gets the usual refusals, and not 401" {
  with_server(() => {
    add_lift()
    pass_and_accept(["hold", "stop", "force"])
    expect outcome(hand_over(6)) == "201"

    (ann, bob) = ("Bearer {token_of("ann")}", "Bearer {token_of("bob")}")
    fetched = Headers {
      ..page,
      origin: "",
      site: "cross-site",
      content_type: "application/json; charset=utf-8",
    }

    serials = `{"old_serial":"B2","new_serial":"B3"}`
    replaced = fetched.send(ann, "POST", "/lifts/1/components/brake/replacements", serials)
    expect outcome(replaced) == "409 handed_over"

    half_a_pair = `{"revision":8,"extra":"\ud800"}`
    expect outcome(page.send(bob, "POST", "/lifts/1/handover", half_a_pair)) == "400 bad_json"
  })
}
