// Which values of TOKENS the service starts with.
import json
import server/scenarios { anonymous, count_files_containing, start_command }
import ./clients { small_plan }
import ./main

with scenarios

const bobs_pair = "bob:change-this-token-2"

// This is the whole log, so it can't quote a token or a name.
const refusal = "error: TOKENS: each token has to be 16 or more characters from A-Z, a-z, 0-9 and -, in name:token pairs separated by commas\n"

// Checks that the service exits with 2 before it listens or saves anything, and returns its log.
fn log_of_refusal(setting: Str) -> Text {
  var log = ""
  scenarios.run(main.main, autostart: false, settings: ["TOKENS={setting}"], () => {
    service = start_command("PORT=8090 DATA=data")
    expect service.wait_for_exit(5s) == 2
    expect service.stdout() == ""
    expect count_files_containing("") == 0
    log = service.stderr()
  })

  log
}

test "a token of the wrong form stops the service from starting, however good the others are" {
  pair = each(
    "ann:x",
    "ann:",
    "ann:Abcdefgh-123456",
    "ann:Abcdefgh_1234567",
    "ann:Abcdéfgh-1234567",
    "ann:Abcdefgh 1234567",
    "ann:[REDACTED]:b",
    "change-this-token-1:ann",
  )

  expect log_of_refusal(each("{bobs_pair},{pair}", "{pair},{bobs_pair}")) == refusal
}

test "a token of 16 characters signs in its owner" {
  pair = "ann:[REDACTED]"
  setting = each("{bobs_pair},{pair}", "{pair},{bobs_pair}")
  scenarios.run(main.main, settings: ["TOKENS={setting}"], () => {
    holder = anonymous().with_header("authorization", "Bearer [REDACTED]")
    expect holder.post("/lifts", small_plan).text_at("owner") == "ann"
    expect count_files_containing("") > 0
  })
}

// The characters that SPEC.md allows, written out so that they share no slip with the code's
// ranges.
const alphabet = "ABCDEFGHIJKLMNOPQRSTUVWXYZabcdefghijklmnopqrstuvwxyz0123456789-"

// The server library reads TOKENS as a JSON object too.
type Notation = pairs | object

// Lists each token under a name of its own.
fn Notation.setting(self, tokens: [Text]) -> Text {
  names = List.filled_by(tokens.size, i => "caller{i}")
  match self {
    :pairs => List.filled_by(tokens.size, i => "{names[i]}:{tokens[i]}").join(",")
    :object => json.encode(Map.of_pairs(List.filled_by(tokens.size, i => (tokens[i], names[i]))))
  }
}

fn expect_signs_in(setting: Str, tokens: [Text]) {
  scenarios.run(main.main, settings: ["TOKENS={setting}"], () => {
    for token in tokens {
      expect anonymous().with_header("authorization", "Bearer {token}").get("/lifts").status()
        == 200
    }
  })
}

fn expect_starts_only_if_well_formed(notation: Notation, tokens: [Text]) {
  setting = notation.setting(tokens)
  if tokens.all(
    token => token.char_count() >= 16 and token.chars.all(c => alphabet.contains("{c}"))
  ) {
    expect_signs_in(setting, tokens)
  } else if notation is :pairs and tokens.any(token => token.has(',')) {
    // The comma ends the pair, so this may be refused as a malformed list.
    expect log_of_refusal(setting).starts_with("error: TOKENS: ")
  } else {
    expect log_of_refusal(setting) == refusal
  }
}

// A run of good characters, or 32 of them with any character put in, even at an end.
type DrawnToken = run(from: Offset, size: Offset) | spliced(at: Offset, Char)
type DrawnTokens = List<DrawnToken> where 1 <= it.size <= 4
type Offset = Int where 0 <= it <= 32

fn DrawnToken.text(self) -> Text {
  match self {
    :run(from, size) => alphabet[from..].first_bytes(size)
    :spliced(at, c) => "{alphabet[..at]}{c}{alphabet[at..32]}"
  }
}

test "the service starts exactly when every token has the right form" (
  notation: Notation,
  drawn: DrawnTokens,
) {
  set_time_limit(120s)

  // A token that's listed twice is refused whatever its form, which is tested below.
  expect_starts_only_if_well_formed(notation, Set.of(drawn.map(token => token.text())).keys())
}

test "a token may have ASCII letters, digits and hyphens, and no other character" {
  set_time_limit(120s)
  c = Char(u8(each(1..256)))
  expect_starts_only_if_well_formed(:pairs, ["Abcdefgh{c}1234567"])
}

test "a token of the wrong form is refused in a JSON object too" {
  setting = each(`{"x":"ann"}`, ` {"ann":"change-this-token-1"}`, `{"x":"ann","x":"bob"}`)
  expect log_of_refusal(setting) == refusal
}

test "a name needn't look like a token, and may have several" {
  (first, second) = ("[REDACTED]", "-".repeat(16_384))
  setting = each(
    "Zoë O'Neil:{first},Zoë O'Neil:{second}",
    " \{\"\\u0041{first[1..]}\": \"a:b,c\", \"{second}\": \"a:b,c\"}\n",
  )

  expect_signs_in(setting, [first, second])
}

test "the service doesn't start on a list that's empty or malformed, or has a token twice" {
  setting = each(
    "",
    "{bobs_pair},",
    "{bobs_pair},change-this-token-1",
    "{bobs_pair},:change-this-token-1",
    "{bobs_pair}, ann:change-this-token-1",
    "{bobs_pair},ann:change-this-token-2",
    `{"change-this-token-1":"ann","change-this-token-1":"bob"}`,
    `{"change-this-token-1":"ann"`,
  )

  log = log_of_refusal(setting)
  expect log.starts_with("error: TOKENS: ") and not log.contains("change-this-token")
}
