// The checks that come before any handler, and the response to every failure.
import error
import json
import server/http
import ./refusals { Refusal }

// Refuses a stranger first, then an unknown path, a wrong method and a large body. The handlers
// make the remaining checks.
pub data SpecOrder {}

pub SpecOrder is http.Order<Text> {
  fn answer(self, edit arrived: http.Arrived<Text>, steps: http.OrderSteps<Text>) -> http.Response {
    if arrived.caller() is none { fail Refusal.unauthorized.error() }
    route = arrived.require_route()
    arrived.blank_unreadable()  // so that 413 also outranks an id or a key that can't be decoded
    arrived.run(steps, route)
  }
}

// Makes the response for every failure, including the server library's own.
pub fn respond(_request: http.Request, failure: error.Error) -> http.Response {
  (status, word) = match refusal_for(failure) {
    some(refusal) => (refusal.status, refusal.name)
    none => (failure.status, word_for(failure))
  }

  http.json(status, json.object().put("error", word).finish())
}

fn refusal_for(failure: error.Error) -> Refusal? {
  from_library = http.refusal_of(failure) else return Refusal.from_name(failure.code)
  match from_library {
    :not_signed_in => :unauthorized
    :no_route | :bad_path | :bad_param => :not_found
    :wrong_method => :method_not_allowed
    :too_large => :too_large
    :bad_input => :invalid_field
    else => none
  }
}

// A failure that SPEC.md doesn't list, such as a full disk, may come with no word of its own.
fn word_for(failure: error.Error) -> Str {
  code = failure.client_code()
  if not code.is_empty() {
    code
  } else if failure.status < 500 {
    "bad_request"
  } else {
    "server_error"
  }
}
