// P5: makes generated calls on several generated lifts, and checks the server against a plain
// model. The model is written from SPEC.md's words, uses none of the server's code, and learns of a
// change only from the lift's history.
import json { Json }
import server/scenarios { Reply, kill, start }
import ./clients {
  change_team, client, fix, hand_over, has_fields, outcome, raise, record, refit, review,
  with_server, witness,
}

with scenarios

data ModelComponent is Json { key: Text, serial: Text }
data ModelTest is Json { key: Text, uses: List<Text>, after: List<Text> }

data ModelDefect {
  seq: Int,
  by: Text,
  note: Text,
  severity: Text,
  component: Text?,
  test: Text?,
  state: Text = "open",
  fix: Int? = none,
}

ModelDefect is Json { writes_null = true }

// One lift.
type Model {
  id: Int,
  owner: Text,
  installers: List<Text>,
  inspectors: List<Text>,
  tests: List<ModelTest>,
  states: Map<Text, Text>,
  serials: Map<Text, Text>,
  records: Map<Text, Int> = Map(),
  defects: Map<Int, ModelDefect> = Map(),
  status: Text = "open",
  revision: Int = 0,
  entries: List<Text> = [],
  workers: Set<Text> = Set(),
  is_deleted: Bool = false,
}

fn Model.is_seen_by(self, name: Str) -> Bool {
  not @is_deleted and (@installers.has(name) or @inspectors.has(name))
}

fn Model.test(self, key: Str) -> ModelTest {
  @tests.first_where(test => test.key == key) else panic("a test")
}

fn Model.follows(self, key: Str, earlier: Str) -> Bool {
  @test(key).after.any(each => each == earlier or @follows(each, earlier))
}

fn Model.depends(self, key: Str, part: Str) -> Bool {
  @test(key).uses.has(part) or @test(key).after.any(each => @depends(each, part))
}

fn Model.blocking(self) -> List<Text> {
  @tests.map(test => test.key).filter(key => @states[key] != "witnessed")
}

fn Model.covered(self, defect: ModelDefect) -> List<Text> {
  if defect.severity == "minor" { return [] }
  @tests.map(test => test.key).filter(key => {
    (defect.component is some(part) and @depends(key, part))
      or (defect.test is some(named) and (key == named or @follows(key, named)))
  })
}

fn Model.holding(self, key: Str) -> List<Int> {
  @defects.keys().filter(seq => @defects[seq].state == "open" and @covered(@defects[seq]).has(key))
}

fn Model.outstanding(self) -> List<Int> {
  @defects.keys()
    .filter(seq => @defects[seq].severity == "major" and @defects[seq].state != "closed")
}

fn Model.replay(edit self, entry: json.Node) {
  @revision += 1
  @entries.push(entry.json())
  if entry.at("kind").text() is "record" | "replacement" | "fix" {
    @workers.add(entry.at("by").text())
  }

  expect entry.at("seq").int() == @revision

  var reached = List<Text>()
  keys = @tests.map(test => test.key)
  match entry.at("kind").text() {
    "record" => {
      (key, passes) = (entry.at("test").text(), entry.at("result").text() == "pass")
      @states[key] = if passes { "passed" } else { "failed" }
      @records[key] = @revision
      if not passes { reached = keys.filter(each => @follows(each, key)) }
    }
    "witness" => {
      (key, is_accepted) = (entry.at("test").text(), entry.at("verdict").text() == "accept")
      @states[key] = if is_accepted { "witnessed" } else { "failed" }
      if not is_accepted { reached = keys.filter(each => @follows(each, key)) }
    }
    "replacement" => {
      part = entry.at("component").text()
      @serials[part] = entry.at("new_serial").text()
      reached = keys.filter(each => @depends(each, part))
      for defect in @defects.values() {
        is_named = defect.component == part or (defect.test is some(key) and @depends(key, part))
        if is_named and defect.state == "fixed" {
          @defects[defect.seq] = ModelDefect { ..defect, state: "open" }
        }
      }
    }
    "defect" => {
      @defects[@revision] = ModelDefect {
        seq: @revision,
        by: entry.at("by").text(),
        note: entry.at("note").text(),
        severity: entry.at("severity").text(),
        component: entry.at("component").opt_text(),
        test: entry.at("test").opt_text(),
      }

      reached = @covered(@defects[@revision])
    }
    "fix" => {
      seq = entry.at("defect").int()
      @defects[seq] = ModelDefect { ..@defects[seq], state: "fixed", fix: @revision }
    }
    "review" => {
      (seq, is_accepted) = (entry.at("defect").int(), entry.at("verdict").text() == "accept")
      @defects[seq] = ModelDefect {
        ..@defects[seq],
        state: if is_accepted { "closed" } else { "open" },
      }

      if not is_accepted { reached = @covered(@defects[seq]) }
    }
    "team" => {
      @owner = entry.at("owner").text()
      @installers = entry.at("installers").items().map(name => name.text())
      @inspectors = entry.at("inspectors").items().map(name => name.text())
    }
    "handover" => @status = "handed_over"
    else => panic("an unknown kind")
  }

  voided = reached.filter(key => @states[key] is "passed" | "witnessed" | "failed")
  expect entry.at("voided").items().map(key => key.text()) == voided
  for key in voided { @states[key] = "void" }
}

fn Model.plan(self) -> json.Writer {
  json.object()
    .put("name", "Block A")
    .put("installers", @installers)
    .put("inspectors", @inspectors)
    .put("components", @serials.map((key, serial) => ModelComponent { key, serial }))
    .put("tests", @tests)
}

fn Model.summary(self) -> Text {
  json.object()
    .put("id", @id)
    .put("name", "Block A")
    .put("status", @status)
    .put("revision", @revision)
    .finish()
}

fn Model.get(self, path: Str) -> Reply { client(@inspectors[0]).get("/lifts/{@id}{path}") }

fn is_only_page(reply: Reply, field: Str, items: [Text]) -> Bool {
  json.equals(reply.body, json.object().raw_list(field, items).int("next", none).finish())
}

fn Model.expect_shown(self) {
  if @is_deleted {
    expect outcome(@get("")) == "404 not_found"
    return
  }

  var records = json.object()
  for test in @tests { records = records.int(test.key, @records.get(test.key)) }
  fields = @plan()
    .put("owner", @owner)
    .put("states", @states)
    .object("records", records)
    .put("status", @status)
    .put("revision", @revision)
    .put("blocking", @blocking())
    .put("defects", @outstanding())
  expect has_fields(@get(""), fields.finish())
}

// The refusal that a change gets, if any. `entitled` has those whose role allows it, and `by_rule`
// has the rule's own refusals, in order.
fn Model.refusal(self, by: Str, entitled: [Text], by_rule: [(Bool, Str)]) -> Text? {
  if not @is_seen_by(by) { return "404 not_found" }
  if not entitled.has(by) { return "403 forbidden" }
  if @status != "open" { return "409 handed_over" }
  "409 {try by_rule.first_where(each => each.0)?.1}"
}

// The last refusal of a witness, a review or a handover.
fn Model.barred_refusal(self, by: Str) -> Text? {
  if @workers.has(by) { "403 forbidden" } else { none }
}

// Checks a reply, and then catches up with the history. If the team has changed, `reader` is a
// member of the new one.
fn Model.check(edit self, reply: Reply, refusal: Text?, reader: Str? = none) {
  expect outcome(reply) == (refusal else "201")
  if refusal == "409 blocked" {
    expect reply.json_at("blocking") == json.encode(@blocking())
    expect reply.json_at("defects") == json.encode(@outstanding())
  }

  if @is_deleted { return }

  member = client(reader else @inspectors[0])
  history = json.parse(member.get("/lifts/{@id}/history?after={@revision}").body)
  entries = history.at("entries").items().list()
  expect entries.size == if refusal is none { 1 } else { 0 }
  for entry in entries {
    expect json.equals(entry.json(), reply.body)
    @replay(entry)
  }

  @expect_shown()
}

// The optional revision of a record, a fix or a change of team.
fn Model.revision_for(self, aim: Aim?) -> Int? { (try aim).at(@revision) }

fn Model.record(edit self, by: Str, key: Str, passes: Bool, aim: Aim? = none) {
  refusal = @refusal(by, @installers, [
    (aim is some(:off(_)), "stale"),
    (passes and @states[key] is "passed" | "witnessed", "already_passed"),
    (not @holding(key).is_empty(), "held"),
    (not @test(key).after.all(each => @states[each] is "passed" | "witnessed"), "prerequisite"),
  ])

  reply = record(key, if passes { "pass" } else { "fail" }, by, @id, @revision_for(aim))
  @check(reply, refusal)
  if refusal == "409 held" {
    expect reply.json_at("defects") == json.encode(@holding(key))
  }
}

fn Model.witness(edit self, by: Str, key: Str, accepts: Bool, aim: Aim = :exact) {
  latest = @records.get(key) else 0
  seq = aim.at(latest)
  refusal = @refusal(by, @inspectors, [
    (@states[key] is not "passed" | "witnessed", "not_witnessable"),
    (accepts and @states[key] == "witnessed", "not_witnessable"),
    (seq != latest, "stale"),
    (accepts and @test(key).after.any(each => @states[each] != "witnessed"), "prerequisite"),
  ]) else @barred_refusal(by)

  @check(witness(key, seq, if accepts { "accept" } else { "reject" }, by, @id), refusal)
}

fn Model.refit(edit self, by: Str, part: Str, is_stale: Bool, new_serial: Str) {
  old_serial = if is_stale { "other" } else { copy @serials[part] }
  refusal =
    @refusal(by, @installers, [(is_stale, "stale"), (old_serial == new_serial, "same_serial")])
  @check(refit(part, old_serial, new_serial, by, @id), refusal)
}

// An empty key is left out.
fn Model.raise(edit self, by: Str, severity: Str, part: Str, key: Str) {
  is_planned = (part == "" or @serials.has(part)) and (key == "" or @states.has(key))
  refusal: Text? = if @is_seen_by(by) and not is_planned {
    "422 bad_target"
  } else {
    @refusal(by, @installers + @inspectors, [])
  }

  @check(raise(severity, part, key, by, @id), refusal)
}

fn Model.fix(edit self, by: Str, seq: Int, aim: Aim? = none) {
  refusal: Text? = match @defects.get(seq) {
    some(defect) => @refusal(by, @installers, [
      (aim is some(:off(_)), "stale"),
      (defect.state != "open", "not_open"),
    ])
    none => "404 not_found"
  }

  @check(fix(seq, by, @id, @revision_for(aim)), refusal)
}

fn Model.review(edit self, by: Str, seq: Int, accepts: Bool, aim: Aim = :exact) {
  named = aim.at(@defects.get(seq)?.fix else 0)
  refusal: Text? = match @defects.get(seq) {
    some(defect) => @refusal(by, @inspectors, [
      (defect.state != "fixed", "not_fixed"),
      (defect.fix != named, "stale"),
    ]) else @barred_refusal(by)
    none => "404 not_found"
  }

  @check(review(seq, named, if accepts { "accept" } else { "reject" }, by, @id), refusal)
}

// With no defect to choose, this is a seq that names none.
fn Model.defect_seq(self, pick: Pick) -> Int {
  if @defects.is_empty() { pick } else { @defects.keys()[pick % @defects.size] }
}

fn Model.hand_over(edit self, by: Str, aim: Aim) {
  revision = aim.at(@revision)
  refusal = @refusal(by, @inspectors, [
    (revision != @revision, "stale"),
    (not @blocking().is_empty() or not @outstanding().is_empty(), "blocked"),
  ]) else @barred_refusal(by)

  @check(hand_over(revision, by, @id), refusal)
}

fn Model.change_team(
  edit self,
  by: Str,
  installers: [Text],
  inspectors: [Text],
  owner: Str?,
  aim: Aim? = none,
) {
  members = installers + inspectors
  is_valid = Set.of(members).size == members.size and installers.has(owner else @owner)
  refusal: Text? = if @is_seen_by(by) and by == @owner and not is_valid {
    "422 bad_team"
  } else {
    @refusal(by, [@owner], [(aim is some(:off(_)), "stale")])
  }

  reply = change_team(installers, inspectors, owner, by, @id, @revision_for(aim))
  @check(reply, refusal, if refusal is none { inspectors[0] } else { none })
  if refusal is none {
    expect @installers == installers and @inspectors == inspectors and @owner == (owner else by)
  }
}

fn Model.delete(edit self, by: Str) {
  refusal = @refusal(by, [@owner], [(@revision > 0, "has_history")])
  expect outcome(client(by).delete("/lifts/{@id}")) == (refusal else "200")
  if refusal is none { @is_deleted = true }
}

// Sends an entry's call again, with the revision that it was made at. Whatever has happened since,
// that's refused. A replacement or a defect takes no revision, so either may run again.
fn Model.repeat(self, entry: Str) {
  made = json.parse(entry)
  path = match made.at("kind").text() {
    "record" => "tests/{made.at("test").text()}/records"
    "witness" => "tests/{made.at("test").text()}/witness"
    "fix" => "defects/{made.at("defect").int()}/fixes"
    "review" => "defects/{made.at("defect").int()}/review"
    "team" | "handover" => made.at("kind").text()
    else => return
  }

  body = "\{\"revision\":{made.at("seq").int() - 1},{entry[1..]}"
  expect client(made.at("by").text()).post("/lifts/{@id}/{path}", body).status() is 403 | 404 | 409
}

type Person = ann | bob | cy | di | eve
type Serial = first | second

// Whether a call names the right seq or revision.
type Aim = exact | off(is_high: Bool)

fn Aim.at(self, right: Int) -> Int {
  match self {
    :exact => right
    :off(is_high) => if is_high or right == 0 { right + 1 } else { right - 1 }
  }
}

// Chooses a lift, a test, a component or a defect, counting round again if there are fewer.
type Pick = Int where 0 <= it < 6

// What a defect names. A stray key is one that some plans lack.
type Named = component(Pick) | test(Pick) | stray_component(Pick) | stray_test(Pick) | neither

type Role = installer | inspector | neither

// A new team. Each list starts with the person named for it, and `roles` places everyone else.
data Rota { installer: Person, inspector: Person, roles: [Role; 5], names_owner: Bool }

fn Rota.list(self, first: Person, role: Role) -> List<Text> {
  var names: List<Text> = [first.name]
  for at, person in Person.all {
    if @roles[at] == role and person != @installer and person != @inspector {
      names.push(person.name)
    }
  }

  names
}

type Call =
  | record(Pick, passes: Bool, Aim?)
  | witness(Pick, accepts: Bool, Aim)
  | refit(Pick, is_stale: Bool, Serial)
  | raise(is_minor: Bool, Named)
  | fix(Pick, Aim?)
  | review(Pick, accepts: Bool, Aim)
  | change_team(Rota, Aim?)
  | hand_over(Aim)
  | delete
  | repeat_latest
  // Single calls seldom get far, so the rest take every test or defect a stage further.
  | pass_all
  | accept_all
  | pass_all_and_reject(Pick)
  | close_all
  | raise_fix_and_refit(is_minor: Bool, Named, Pick)
  | work_and_swap_roles(accepts: Bool)
  | swap_roles_and_finish
  | raise_fix_and_retest(Named, accepts: Bool?)  // none leaves the fix unreviewed

// If no caller is given, it's someone who has the role.
fn Model.make(edit self, call: Call, caller: Person? = none) {
  installer: Text = caller?.name else @installers[0]
  inspector: Text = caller?.name else @inspectors[0]
  owner: Text = caller?.name else @owner
  (tests, parts) = (@states.keys(), @serials.keys())
  match call {
    :record(pick, passes, aim) => @record(installer, tests[pick % tests.size], passes, aim)
    :witness(pick, accepts, aim) => @witness(inspector, tests[pick % tests.size], accepts, aim)
    :refit(pick, is_stale, serial) =>
      @refit(installer, parts[pick % parts.size], is_stale, serial.name)
    :raise(is_minor, named) => {
      (part, key): (Str, Str) = match named {
        :component(pick) => (parts[pick % parts.size], "")
        :test(pick) => ("", tests[pick % tests.size])
        :stray_component(pick) => (part_keys[pick % part_keys.size], "")
        :stray_test(pick) => ("", test_keys[pick])
        :neither => ("", "")
      }

      @raise(inspector, if is_minor { "minor" } else { "major" }, part, key)
    }
    :fix(pick, aim) => @fix(installer, @defect_seq(pick), aim)
    :review(pick, accepts, aim) => @review(inspector, @defect_seq(pick), accepts, aim)
    :hand_over(aim) => @hand_over(inspector, aim)
    :change_team(rota, aim) => @change_team(
      owner,
      rota.list(rota.installer, :installer),
      rota.list(rota.inspector, :inspector),
      if rota.names_owner { rota.installer.name } else { none },
      aim,
    )
    :delete => @delete(owner)
    :repeat_latest => for entry in @entries.last_items(12) { @repeat(entry) }
    :pass_all => for key in tests { @record(installer, key, true) }
    :accept_all => for key in tests { @witness(inspector, key, true) }
    :pass_all_and_reject(pick) => {
      @make(:pass_all, caller)
      @make(:witness(pick, false, :exact), caller)
    }
    :close_all => for seq in @outstanding() {
      @fix(installer, seq)
      @review(inspector, seq, true)
    }
    :raise_fix_and_refit(is_minor, named, pick) => {
      seq = @revision + 1
      @make(:raise(is_minor, named), caller)
      @fix(installer, seq)
      @refit(installer, parts[pick % parts.size], false, "new at {seq}")
      @review(inspector, seq, true)
    }
    :work_and_swap_roles(accepts) => {
      seq = @revision + 1
      @make(:raise_fix_and_retest(:neither, none), caller)
      @change_team(owner, @inspectors, @installers, inspector)
      @witness(installer, tests[0], accepts)
      @review(installer, seq, accepts)
    }
    :swap_roles_and_finish => {
      @change_team(owner, @inspectors, @installers, inspector)
      @finish()
    }
    :raise_fix_and_retest(named, accepts) => {
      seq = @revision + 1
      @make(:raise(false, named), caller)
      @fix(installer, seq)
      @make(:pass_all, caller)
      if accepts is some(verdict) { @review(inspector, seq, verdict) }
    }
  }
}

fn Model.finish(edit self) {
  for call in [Call.close_all, :pass_all, :accept_all, :hand_over(:exact)] { @make(call) }
}

// Neither list is in alphabetical order, and they share a key.
const part_keys: List<Text> = ["rope", "brake", "door"]
const test_keys: List<Text> = ["hold", "stop", "door", "alarm", "level", "force"]

// Which of the components a test uses, and which of the earlier tests it comes after.
data Links { uses: [Bool; 3], after: [Bool; 5] }

// Each person's role differs from one crew to another.
type Crew = north | south | east

data Draft { crew: Crew, last_test: Pick, links: [Links; 6] }

fn chosen(keys: [Text], is_chosen: [Bool]) -> List<Text> {
  var found = List<Text>()
  for at, key in keys {
    if is_chosen[at] { found.push(key) }
  }

  found
}

fn create(id: Int, draft: Draft) -> Model {
  var tests = List.filled_by(draft.last_test + 1, at => ModelTest {
    key: test_keys[at],
    uses: chosen(part_keys, draft.links[at].uses),
    after: chosen(test_keys[..at], draft.links[at].after),
  })

  if tests.all(test => test.uses.is_empty()) { tests[0].uses.push("brake") }
  parts = part_keys.filter(part => tests.any(test => test.uses.has(part)))
  team: (List<Text>, List<Text>) = match draft.crew {
    :north => (["ann", "cy"], ["bob", "di"])
    :south => (["bob"], ["ann"])
    :east => (["di", "ann"], ["eve", "cy"])
  }

  lift = Model {
    id,
    owner: team.0[0],
    installers: team.0,
    inspectors: team.1,
    tests,
    states: Map.of(tests, test => (test.key, "pending")),
    serials: Map.of(parts, part => (part, "original {part}")),
  }

  expect client(lift.installers[0]).post("/lifts", lift.plan().finish()).int_at("id") == id
  lift
}

type Calls = List<Call> where it.size <= 16
type Step = calls(Pick, Calls) | call_as(Person, Pick, Call) | create(Draft) | crash
type Steps = List<Step> where it.size <= 8

// A call on one lift has to leave the others alone, and each person lists only their own.
fn expect_all_shown(lifts: [Model]) {
  for lift in lifts {
    lift.expect_shown()
    if lift.is_deleted { continue }

    last_page = lift.defects.values().last_items(100)
    listed = lift.get("/defects?after={(last_page.first()?.seq else 1) - 1}")
    expect is_only_page(listed, "defects", last_page.map(defect => json.encode(defect)))
  }

  for person in Person.all {
    listed = lifts.filter(lift => lift.is_seen_by(person.name)).map(lift => lift.summary())
    expect is_only_page(client(person.name).get("/lifts"), "lifts", listed)
  }
}

test "each lift is always its own history, replayed on its plan" (
  drafts: [Draft; 2],
  steps: Steps,
) {
  set_time_limit(120s)
  with_server(() => {
    var lifts: List<Model> = [create(1, drafts[0]), create(2, drafts[1])]
    for step in steps {
      match step {
        :calls(pick, calls) => for call in calls { lifts[pick % lifts.size].make(call) }
        :call_as(person, pick, call) => lifts[pick % lifts.size].make(call, person)
        :create(draft) => lifts.push(create(lifts.size + 1, draft))
        :crash => {
          kill()
          start([])
        }
      }

      expect_all_shown(lifts)
    }

    // Whatever came before, each lift can still be finished, and no entry has changed.
    for edit lift in lifts {
      if lift.is_deleted { continue }

      // Anyone else may have done some of the work.
      lift.change_team(lift.owner, ["ann"], ["fay"], "ann")
      lift.finish()
      expect lift.status == "handed_over"
      expect is_only_page(
        lift.get("/history?after={max(lift.revision - 100, 0)}"),
        "entries",
        lift.entries.last_items(100),
      )
    }

    expect_all_shown(lifts)
  })
}
