// Reads request bodies. A missing field outranks an invalid one, wherever each of them is, so every
// reader looks for all of its required fields before it reads any.
import json { Node }
import ./lift { Name }
import ./refusals { Refusal }
import ./team { Names }

pub data NewLift { name: Name, installers: Names, inspectors: Names }

pub fn new_lift(body: [u8]) -> NewLift {
  doc = parse(body)
  require_fields(doc.root(), ["name", "installers", "inspectors"])
  NewLift {
    name: valid(Name.of(text(doc.at("name")))),
    installers: valid(Names.of(items(doc.at("installers")).map(text))),
    inspectors: valid(Names.of(items(doc.at("inspectors")).map(text))),
  }
}

// Repeated names and deep nesting are still JSON, and may be in a field that has to be ignored.
const options = json.Options { from_request: true, allow_duplicates: true, keep_deeper_raw: true }

fn parse(body: [u8]) -> json.Doc {
  doc = json.parse_with(body, options) catch _ { fail Refusal.bad_json.error() }

  // Half a surrogate pair would be read as U+FFFD, and then two different serials could be equal.
  if doc.root().as_object() is none or json.has_lone_surrogate(body) {
    fail Refusal.bad_json.error()
  }

  doc
}

fn require_fields(object: Node, names: [Str]) {
  if names.any(name => object.get(name) is none) { fail Refusal.missing_field.error() }
}

fn valid<T>(take value: T?) -> T { value else fail Refusal.invalid_field.error() }
fn text(node: Node) -> Text { valid(node.as_text()) }
fn items(node: Node) -> json.Items { valid(node.as_list()) }
