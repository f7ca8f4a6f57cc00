// The routes. Each handler makes its checks in the order of SPEC.md's table of failures.
import settings
import server/http { Body, Later, Request, Response, SignedIn }
import server/verbs { Verbs }
import ./bodies
import ./entries { Target }
import ./lift { Lift }
import ./paging
import ./plan { Key, Plan }
import ./refusals { Refusal }
import ./replies
import ./state { database }
import ./team { Team }
import ./views

// Everyone who is named in TOKENS.
pub data Callers { names: List<Text> }

pub fn add(edit router: http.Router<Text>) {
  router.write("POST /lifts", create)
  router.read("GET /lifts", list)
  router.read("GET /lifts/:id", show)
  router.write("DELETE /lifts/:id", delete)
  router.read("GET /lifts/:id/history", history)
  router.read("GET /lifts/:id/defects", defects)
  router.write("POST /lifts/:id/tests/:key/records", record)
  router.write("POST /lifts/:id/tests/:key/witness", witness)
  router.write("POST /lifts/:id/components/:key/replacements", replace_component)
  router.write("POST /lifts/:id/defects", raise)
  router.write("POST /lifts/:id/defects/:seq/fixes", fix)
  router.write("POST /lifts/:id/defects/:seq/review", review)
  router.write("POST /lifts/:id/team", change_team)
  router.write("POST /lifts/:id/handover", hand_over)
}

// Only plain decimal, with no sign or leading zeros, names a lift or a defect.
fn path_number(written: Str) -> Int {
  if written.to_int() is some(number) and "{number}" == written { return number }
  fail Refusal.not_found.error()
}

fn create(caller: SignedIn<Text>, request: Request, body: Body) -> Response {
  new = bodies.new_lift(body.bytes)
  callers = settings.Given<Callers>.get()

  // A large plan is checked outside the change, so that no writer waits for it.
  checked_plan = Plan.of(new.components.map(component => component.key), new.tests)
  database.write(request, caller, (state, tx) => {
    team = Team.of(tx.user_id, new.installers, new.inspectors, callers.names)
      else fail Refusal.bad_team.error()

    plan = checked_plan else fail Refusal.bad_plan.error()
    lift = Lift(new.name, team, plan, new.components.map(component => component.serial))
    http.json(201, views.lift(state.add_lift(lift), lift))
  })
}

fn list(caller: SignedIn<Text>, request: Request, wanted: paging.Wanted) -> Response {
  database.read(request, state => replies.list(state, caller.id, wanted.start()))
}

fn show(caller: SignedIn<Text>, request: Request, id: Str) -> Response {
  number = path_number(id)
  database.read(request, state => replies.show(state, caller.id, number))
}

fn delete(caller: SignedIn<Text>, request: Request, id: Str) -> Response {
  number = path_number(id)
  database.write(request, caller, (state, tx) => replies.delete(edit state, tx.user_id, number))
}

fn history(
  caller: SignedIn<Text>,
  request: Request,
  id: Str,
  wanted: Later<paging.Wanted>,
) -> Response {
  number = path_number(id)
  database.read(request, state => {
    replies.history(state, caller.id, number, () => wanted.read().start())
  })
}

fn defects(
  caller: SignedIn<Text>,
  request: Request,
  id: Str,
  wanted: Later<paging.Wanted>,
) -> Response {
  number = path_number(id)
  database.read(request, state => {
    replies.defects(state, caller.id, number, () => wanted.read().start())
  })
}

fn record(caller: SignedIn<Text>, request: Request, id: Str, key: Key, body: Body) -> Response {
  append(caller, request, path_number(id), :record(key), body)
}

fn witness(caller: SignedIn<Text>, request: Request, id: Str, key: Key, body: Body) -> Response {
  append(caller, request, path_number(id), :witness(key), body)
}

fn replace_component(
  caller: SignedIn<Text>,
  request: Request,
  id: Str,
  key: Key,
  body: Body,
) -> Response {
  append(caller, request, path_number(id), :replacement(key), body)
}

fn raise(caller: SignedIn<Text>, request: Request, id: Str, body: Body) -> Response {
  append(caller, request, path_number(id), :defect, body)
}

fn fix(caller: SignedIn<Text>, request: Request, id: Str, seq: Str, body: Body) -> Response {
  append(caller, request, path_number(id), :fix(path_number(seq)), body)
}

fn review(caller: SignedIn<Text>, request: Request, id: Str, seq: Str, body: Body) -> Response {
  append(caller, request, path_number(id), :review(path_number(seq)), body)
}

fn change_team(caller: SignedIn<Text>, request: Request, id: Str, body: Body) -> Response {
  append(caller, request, path_number(id), :team, body)
}

fn hand_over(caller: SignedIn<Text>, request: Request, id: Str, body: Body) -> Response {
  append(caller, request, path_number(id), :handover, body)
}

fn append(
  caller: SignedIn<Text>,
  request: Request,
  id: Int,
  target: Target,
  body: Body,
) -> Response {
  // 404 and 403 outrank a bad body, which is read outside the change so that no writer waits for
  // it. The change checks the caller again.
  database.read(request, state => replies.check_access(state, caller.id, id, target))

  callers = settings.Given<Callers>.get()
  new = bodies.new_entry(target, body.bytes, caller.id, callers.names)
  database.write(request, caller, (state, tx) => {
    replies.append(edit state, tx.user_id, id, tx.now, new)
  })
}
