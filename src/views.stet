// The JSON that callers are sent.
import json
import time
import ./defects { Defect }
import ./entries { Entry, Report }
import ./lift { Lift }
import ./plan { Key }
import ./team { Team }

pub fn lift(id: Int, shown: Lift) -> Text {
  var components = List<Text>()
  for at, key in shown.plan.components {
    components.push(json.object().put("key", key).put("serial", shown.serials[at]).finish())
  }

  var tests = List<Text>(), states = json.object(), records = json.object()
  for at, test in shown.plan.tests {
    draft = shown.plan.draft_of(at)
    tests.push(
      json.object().put("key", draft.key).put("uses", draft.uses).put("after", draft.after).finish()
    )
    states = states.put(test.key, shown.states[at].name)
    records = records.int(test.key, shown.records[at])
  }

  with_team(summary_fields(id, shown), shown.team)
    .raw_list("components", components)
    .raw_list("tests", tests)
    .object("states", states)
    .object("records", records)
    .put("blocking", shown.blocking())
    .put("defects", shown.blocking_defects())
    .finish()
}

pub fn summary(id: Int, shown: Lift) -> Text { summary_fields(id, shown).finish() }

fn summary_fields(id: Int, shown: Lift) -> json.Writer {
  json.object()
    .put("id", id)
    .put("name", shown.name)
    .put("status", shown.status.name)
    .put("revision", shown.revision)
}

fn with_team(take fields: json.Writer, team: Team) -> json.Writer {
  fields
    .put("owner", team.owner)
    .put("installers", team.installers)
    .put("inspectors", team.inspectors)
}

pub fn deleted(id: Int) -> Text { json.object().put("deleted", id).finish() }

pub fn entry(seq: Int, shown: Entry) -> Text {
  common = json.object()
    .put("seq", seq)
    .put("by", shown.by)
    .put("at", time.Timestamp.of(shown.at).format_fixed(0))
    .put("note", shown.note)
    .put("voided", shown.voided)

  whole = match shown.action {
    :record(record) =>
      common.put("kind", "record").put("test", record.test).put("result", record.result.word)
    :witness(witness) => common
      .put("kind", "witness")
      .put("test", witness.test)
      .put("record", witness.record)
      .put("verdict", witness.verdict.name)
    :replacement(replacement) => common
      .put("kind", "replacement")
      .put("component", replacement.component)
      .put("old_serial", replacement.old_serial)
      .put("new_serial", replacement.new_serial)
    :handover(handover) => common.put("kind", "handover").put("revision", handover.revision)
    :defect(report) => with_report(common.put("kind", "defect"), report)
    :fix(fix) => common.put("kind", "fix").put("defect", fix.defect)
    :review(review) => common
      .put("kind", "review")
      .put("defect", review.defect)
      .put("fix", review.fix)
      .put("verdict", review.verdict.name)
    :team(team) => with_team(common.put("kind", "team"), team)
  }

  whole.finish()
}

// `raised` is the entry that raised it.
pub fn defect(shown: Defect, raised: Entry) -> Text {
  common = json.object().put("seq", shown.seq).put("by", raised.by).put("note", raised.note)
  with_report(common, shown.report).put("state", shown.state.name).int("fix", shown.fix).finish()
}

fn with_report(take fields: json.Writer, report: Report) -> json.Writer {
  fields.put("severity", report.severity.name)
    .opt_text("component", if report.subject is :component(key) { key } else { none })
    .opt_text("test", if report.subject is :test(key) { key } else { none })
}

// Only this refusal and the next have more than their word.
pub fn blocked(shown: Lift) -> Text {
  json.object()
    .put("error", "blocked")
    .put("blocking", shown.blocking())
    .put("defects", shown.blocking_defects())
    .finish()
}

pub fn held(shown: Lift, test: Key) -> Text {
  json.object().put("error", "held").put("defects", shown.holding(test)).finish()
}
