// What each route does with the stored data, and how it replies. src/privacy.stet has a proof about
// these functions, so a handler should only pass them its inputs.
import error
import server/http { Response }
import ./bodies { NewEntry }
import ./entries { Target }
import ./paging
import ./state { State }
import ./views

pub fn list(state: State, caller: Str, start: Int) -> Response {
  items = state.map_lifts_for(caller, start, paging.items_to_read, (id, lift) => {
    paging.Item { number: id, json: views.summary(id, lift) }
  })

  http.json(200, paging.page("lifts", items))
}

pub fn show(state: State, caller: Str, id: Int) -> Response {
  http.json(200, views.lift(id, state.lift_for(caller, id)))
}

pub fn history(
  state: State,
  caller: Str,
  id: Int,
  start: fn() -> Int fails error.Error,
) -> Response {
  items = state.entries_for(caller, id, start, paging.items_to_read)
    .map(((seq, entry)) => { paging.Item { number: seq, json: views.entry(seq, entry) } })

  http.json(200, paging.page("entries", items))
}

pub fn defects(
  state: State,
  caller: Str,
  id: Int,
  start: fn() -> Int fails error.Error,
) -> Response {
  items = state.defects_for(caller, id, start, paging.items_to_read).map(((defect, entry)) => {
    paging.Item { number: defect.seq, json: views.defect(defect, entry) }
  })

  http.json(200, paging.page("defects", items))
}

pub fn delete(edit state: State, caller: Str, id: Int) -> Response {
  state.delete_lift(caller, id)
  http.json(200, views.deleted(id))
}

// Fails with the refusals that come before a request's body is judged.
pub fn check_access(state: State, caller: Str, id: Int, target: Target) {
  if state.lift_for(caller, id).access_refusal(caller, target) is some(refusal) {
    fail refusal.error()
  }
}

pub fn append(edit state: State, caller: Str, id: Int, now: Moment, new: NewEntry) -> Response {
  match state.append(id, caller, now, new.note, new.action, new.expected_revision) {
    :added(seq, entry) => http.json(201, views.entry(seq, entry))
    :refused(:blocked) => http.json(409, views.blocked(state.lift_for(caller, id)))
    :refused(:held) if new.action is :record(record) =>
      http.json(409, views.held(state.lift_for(caller, id), record.test))
    :refused(refusal) => fail refusal.error()
  }
}
