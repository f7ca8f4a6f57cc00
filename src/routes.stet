// The routes. Each handler makes its checks in the order of SPEC.md's table of failures.
import settings
import server/http { Body, Request, Response, SignedIn }
import server/verbs { Verbs }
import ./bodies
import ./lift { Lift }
import ./plan { Plan }
import ./refusals { Refusal }
import ./state { database }
import ./team { Team }
import ./views

// Everyone who is named in TOKENS.
pub data Callers { names: List<Text> }

pub fn add(edit router: http.Router<Text>) { router.write("POST /lifts", create) }

fn create(caller: SignedIn<Text>, request: Request, body: Body) -> Response {
  new = bodies.new_lift(body.bytes)
  callers = settings.Given<Callers>.get()
  team = Team.of(caller.id, new.installers, new.inspectors, callers.names)
    else fail Refusal.bad_team.error()

  plan = Plan.of(new.components.map(component => component.key), new.tests)
    else fail Refusal.bad_plan.error()

  lift = Lift(new.name, team, plan, new.components.map(component => component.serial))
  database.write(request, caller, (state, _) => {
    http.json(201, views.lift(state.add_lift(lift), lift))
  })
}
