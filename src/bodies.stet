// Reads request bodies. A missing field outranks an invalid one, wherever each of them is, so every
// reader looks for all of its required fields before it reads any.
import json { Node }
import ./entries {
  Action, Fix, Handover, Note, Number, Record, Replacement, Report, Result, Review, Serial,
  Severity, Subject, Target, Verdict, Witness,
}
import ./lift { Name }
import ./plan { DraftTest, Key, max_components, max_tests }
import ./refusals { Refusal }
import ./team { Names, Team }

pub data Component { key: Key, serial: Serial }

pub data NewLift {
  name: Name,
  installers: Names,
  inspectors: Names,
  components: List<Component>,
  tests: List<DraftTest>,
}

pub fn new_lift(body: [u8]) -> NewLift {
  doc = parse(body)
  require_fields(doc.root(), ["name", "installers", "inspectors", "components", "tests"])
  require_fields_of_items(doc.at("components"), ["key", "serial"])
  require_fields_of_items(doc.at("tests"), ["key"])
  NewLift {
    name: valid(Name.of(text(doc.at("name")))),
    installers: names(doc.at("installers")),
    inspectors: names(doc.at("inspectors")),
    components: items(doc.at("components"), 1, max_components).map(component),
    tests: items(doc.at("tests"), 1, max_tests).map(draft_test),
  }
}

fn names(node: Node) -> Names { valid(Names.of(valid(node.as_list()).map(text))) }

fn component(node: Node) -> Component {
  Component { key: key(node.at("key")), serial: serial(node.at("serial")) }
}

fn draft_test(node: Node) -> DraftTest {
  refuse_other_fields(node, ["key", "uses", "after"])
  DraftTest {
    key: key(node.at("key")),
    uses: keys(node.get("uses")),
    after: keys(node.get("after")),
  }
}

fn keys(node: Node?) -> List<Key> { items(node else return [], 0, 100).map(key) }
fn key(node: Node) -> Key { valid(Key.of(text(node))) }
fn number(node: Node) -> Number { valid(Number.of(valid(node.as_int()))) }
fn serial(node: Node) -> Serial { valid(Serial.of(text(node))) }
fn verdict(node: Node) -> Verdict { valid(Verdict.from_name(text(node))) }

// Only a record, a fix or a change of team can have an `expected_revision` (R23).
pub data NewEntry { action: Action, note: Note, expected_revision: Number? = none }

// Each kind of entry has one reader, which reads its whole body. `by` is the caller, and `callers`
// is everyone who has a token.
pub fn new_entry(target: Target, body: [u8], by: Str, callers: [Text]) -> NewEntry {
  doc = parse(body)
  match target {
    :record(test) => new_record(test, doc.root())
    :witness(test) => new_witness(test, doc.root())
    :replacement(component_key) => new_replacement(component_key, doc.root())
    :handover => new_handover(doc.root())
    :defect => new_defect(doc.root())
    :fix(defect) => new_fix(defect, doc.root())
    :review(defect) => new_review(defect, doc.root())
    :team => new_team(doc.root(), by, callers)
  }
}

fn note_in(object: Node) -> Note { valid(Note.of(text(object.get("note") else return ""))) }
fn revision_in(object: Node) -> Number? { number(try object.get("revision")) }

fn new_record(test: Key, object: Node) -> NewEntry {
  require_fields(object, ["result"])
  word = text(object.at("result"))
  record = Record { test, result: valid(Result.all.first_where(result => result.word == word)) }
  NewEntry {
    action: :record(record),
    note: note_in(object),
    expected_revision: revision_in(object),
  }
}

fn new_witness(test: Key, object: Node) -> NewEntry {
  require_fields(object, ["record", "verdict"])
  witness = Witness {
    test,
    record: number(object.at("record")),
    verdict: verdict(object.at("verdict")),
  }

  NewEntry { action: :witness(witness), note: note_in(object) }
}

fn new_replacement(component_key: Key, object: Node) -> NewEntry {
  require_fields(object, ["old_serial", "new_serial"])
  replacement = Replacement {
    component: component_key,
    old_serial: serial(object.at("old_serial")),
    new_serial: serial(object.at("new_serial")),
  }

  NewEntry { action: :replacement(replacement), note: note_in(object) }
}

fn new_handover(object: Node) -> NewEntry {
  require_fields(object, ["revision"])
  handover = Handover { revision: number(object.at("revision")) }
  NewEntry { action: :handover(handover), note: note_in(object) }
}

// Only a defect has to have a note.
fn new_defect(object: Node) -> NewEntry {
  require_fields(object, ["severity", "note"])
  refuse_other_fields(object, ["severity", "note", "component", "test"])
  note = note_in(object)
  if note.is_empty() { fail Refusal.invalid_field.error() }

  subject: Subject = match (object.get("component"), object.get("test")) {
    (some(node), none) => :component(key(node))
    (none, some(node)) => :test(key(node))
    (none, none) => :neither
    (some(_), some(_)) => fail Refusal.invalid_field.error()
  }

  severity = valid(Severity.from_name(text(object.at("severity"))))
  NewEntry { action: :defect(Report { severity, subject }), note }
}

fn new_fix(defect: Int, object: Node) -> NewEntry {
  NewEntry {
    action: :fix(Fix { defect }),
    note: note_in(object),
    expected_revision: revision_in(object),
  }
}

fn new_review(defect: Int, object: Node) -> NewEntry {
  require_fields(object, ["fix", "verdict"])
  review = Review { defect, fix: number(object.at("fix")), verdict: verdict(object.at("verdict")) }
  NewEntry { action: :review(review), note: note_in(object) }
}

// Only the owner may change a team, so the owner that it defaults to is the caller.
fn new_team(object: Node, by: Str, callers: [Text]) -> NewEntry {
  require_fields(object, ["installers", "inspectors"])
  (installers, inspectors) = (names(object.at("installers")), names(object.at("inspectors")))
  owner: Text = if object.get("owner") is some(node) { text(node) } else { by }
  note = note_in(object)
  expected_revision = revision_in(object)

  // An invalid field outranks a bad team, so read every field above this line.
  team = Team.of(owner, installers, inspectors, callers) else fail Refusal.bad_team.error()
  NewEntry { action: :team(team), note, expected_revision }
}

// Repeated names and deep nesting are still JSON, and may be in a field that has to be ignored.
const options = json.Options { from_request: true, allow_duplicates: true, keep_deeper_raw: true }

fn parse(body: [u8]) -> json.Doc {
  doc = json.parse_with(body, options) catch _ { fail Refusal.bad_json.error() }

  // Half a surrogate pair would be read as U+FFFD, and then two different serials could be equal.
  if doc.root().as_object() is none or json.has_lone_surrogate(body) {
    fail Refusal.bad_json.error()
  }

  doc
}

fn require_fields(object: Node, fields: [Str]) {
  if fields.any(field => object.get(field) is none) { fail Refusal.missing_field.error() }
}

// A value that isn't a list, or an item that isn't an object, is invalid and lacks no field.
fn require_fields_of_items(list: Node, fields: [Str]) {
  for item in list.as_list() else return {
    if item.as_object() is not none { require_fields(item, fields) }
  }
}

// For an object whose optional fields say what gets voided, so that a misspelled one isn't skipped.
fn refuse_other_fields(object: Node, fields: [Str]) {
  object.deny_unknown_names(fields) catch _ { fail Refusal.invalid_field.error() }
}

fn valid<T>(take value: T?) -> T { value else fail Refusal.invalid_field.error() }
fn text(node: Node) -> Text { valid(node.as_text()) }

fn items(node: Node, least: Size, most: Size) -> json.Items {
  found = valid(node.as_list())
  if not (least <= found.count() <= most) { fail Refusal.invalid_field.error() }
  found
}
