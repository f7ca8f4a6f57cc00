// Reads the callers' tokens. The server library would take nearly any token, so this module holds
// them to the form that SPEC.md gives.
import json
import settings
import server/config

// Fails if TOKENS has a token of the wrong form, or if the library refuses it.
pub fn from_env() -> config.Tokens {
  // The library keeps only hashes, so the setting's own text has to be checked. The message quotes
  // none of it, since a pair that's written backward has its secret where the name belongs.
  if settings.secret("TOKENS") is some(setting)
      and not listed_in(setting.expose()).all(is_well_formed) {
    fail config.invalid(
      "TOKENS",
      "each token has to be 16 or more characters from A-Z, a-z, 0-9 and -, in name:token pairs separated by commas",
    )
  }

  config.tokens_from_env("TOKENS")
}

// The library takes name:token pairs, or a JSON object from each token to its name. This finds the
// tokens in either, and leaves any other fault, such as a pair with no colon, to the library.
fn listed_in(setting: Str) -> List<Text> {
  {
    doc = json.parse_with(setting, json.Options { allow_duplicates: true })
    doc.root().entries().map(entry => Text(entry.name))
  } catch _ {
    setting.split(',').filter_map(pair => pair.cut(':').1)
  }
}

fn is_well_formed(token: Str) -> Bool {
  token.size >= 16 and token.bytes.all(b => b is 'A'..='Z' | 'a'..='z' | '0'..='9' | '-')
}
