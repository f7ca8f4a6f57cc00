// The refusals that come before any handler.
import server/scenarios { anonymous }
import ./clients { add_lift, client, outcome, token_of, usual_plan, with_server }

with scenarios

test "a call without a known token gets 401, whatever else is wrong with it" {
  with_server(() => {
    token = token_of("ann")
    expect outcome(anonymous().post("/lifts", usual_plan)) == "401 unauthorized"
    for header in [
      "",
      "Bearer",
      "Bearer x",
      "Bearer {token}x",
      "Bearer {token} x",
      "Basic {token}",
      token,
    ] {
      stranger = anonymous().with_header("authorization", header)
      expect outcome(stranger.post("/lifts", usual_plan)) == "401 unauthorized"
      expect outcome(stranger.put("/lifts", "")) == "401 unauthorized"
      expect outcome(stranger.get("/nowhere/%zz")) == "401 unauthorized"
    }

    from_a_page = anonymous().with_header("origin", "https://elsewhere.example")
    expect outcome(from_a_page.post("/lifts", usual_plan)) == "401 unauthorized"
    expect outcome(anonymous().post("/lifts", " ".repeat(1_048_577))) == "401 unauthorized"
  })
}

test "an unknown path outranks a wrong method, which outranks a large body" {
  with_server(() => {
    (ann, large) = (client("ann"), " ".repeat(1_048_577))
    for path in ["/", "/lift", "/lifts/", "//lifts", "/Lifts", "/x/../lifts", "/%zz"] {
      expect outcome(ann.get(path)) == "404 not_found"
    }

    expect outcome(ann.post("/lift", large)) == "404 not_found"
    expect outcome(ann.put("/lifts", large)) == "405 method_not_allowed"
    expect outcome(ann.post("/lifts", large)) == "413 too_large"
    expect outcome(ann.post("/lifts", usual_plan.pad_end(1_048_576))) == "201"
  })
}

test "a GET or a DELETE with a body over the limit gets 413" {
  with_server(() => {
    add_lift()
    for method in ["GET", "DELETE"] {
      expect outcome(client("ann").call(method, "/lifts/1", " ".repeat(1_048_577)))
        == "413 too_large"
      expect outcome(client("ann").call(method, "/lifts/1", " ".repeat(1_048_576))) == "200"
    }
  })
}

test "a path of over 4,096 bytes gets 414, and another caller's stet-owner gets 412" {
  with_server(() => {
    expect anonymous().get("/".pad_end(4_096, 'a')).status() == 401
    expect anonymous().get("/".pad_end(4_097, 'a')).status() == 414
    expect client("ann").with_header("stet-owner", "ann").get("/lifts").status() == 200
    expect client("ann").with_header("stet-owner", "bob").get("/lifts").status() == 412
  })
}

test "an id or a key that can't be decoded names nothing, and a large body outranks that" {
  with_server(() => {
    add_lift()
    (ann, large) = (client("ann"), " ".repeat(1_048_577))
    for odd in ["%ff", "%zz", "%00", "1%2F", ".", ".."] {
      for path in ["/lifts/{odd}/tests/hold/records", "/lifts/1/tests/{odd}/records"] {
        expect outcome(ann.post(path, `{"result":"pass"}`)) == "404 not_found"
        expect outcome(ann.post(path, large)) == "413 too_large"
      }
    }
  })
}
