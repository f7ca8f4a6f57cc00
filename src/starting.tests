// Which values of TOKENS the service starts with.
import server/scenarios { anonymous, count_files_containing, start_command }
import ./main

with scenarios

const bobs_pair = "bob:change-this-token-2"

// This is the whole log, so it can't quote a token or a name.
const refusal = "error: TOKENS: each token has to be 16 or more characters from A-Z, a-z, 0-9 and -, in name:token pairs separated by commas\n"

// Checks that the service exits with 2 before it listens or saves anything, and returns its log.
fn log_of_refusal(setting: Str) -> Text {
  var log = ""
  scenarios.run(main.main, autostart: false, settings: ["TOKENS={setting}"], () => {
    service = start_command("PORT=8090 DATA=data")
    expect service.wait_for_exit(5s) == 2
    expect service.stdout() == ""
    expect count_files_containing("") == 0
    log = service.stderr()
  })

  log
}

test "a token of the wrong form stops the service from starting, however good the others are" {
  pair = each(
    "ann:x",
    "ann:",
    "ann:Abcdefgh-123456",
    "ann:Abcdefgh_1234567",
    "ann:Abcdéfgh-1234567",
    "ann:Abcdefgh 1234567",
    "ann:[REDACTED]:b",
    "change-this-token-1:ann",
  )

  expect log_of_refusal(each("{bobs_pair},{pair}", "{pair},{bobs_pair}")) == refusal
}

test "a token of 16 characters signs in its owner" {
  pair = "ann:[REDACTED]"
  setting = each("{bobs_pair},{pair}", "{pair},{bobs_pair}")
  scenarios.run(main.main, settings: ["TOKENS={setting}"], () => {
    plan = """
      \{"name":"Block A","installers":["ann"],"inspectors":["bob"],
      "components":[\{"key":"brake","serial":"B1"}],"tests":[\{"key":"hold","uses":["brake"]}]}
      """

    holder = anonymous().with_header("authorization", "Bearer [REDACTED]")
    expect holder.post("/lifts", plan).text_at("owner") == "ann"
    expect count_files_containing("") > 0
  })
}
