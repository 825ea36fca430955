// Reads the instructors' tokens from the INSTRUCTORS setting.
import json
import settings
import server/config

const min_token_size = 16

// The library accepts a short token, and keeps only its hash, so the sizes are checked here first.
pub fn read_tokens() -> config.Tokens {
  if settings.secret("INSTRUCTORS") is some(setting)
      and tokens_in(setting.expose()).any(token => token.size < min_token_size) {
    fail config.invalid("INSTRUCTORS", "every token has to be at least {min_token_size} bytes long")
  }

  config.tokens_from_env("INSTRUCTORS")
}

// The setting is a JSON object from tokens to names, or else NAME:TOKEN pairs with commas between.
// What's malformed is left out, for `config.tokens_from_env` to refuse in its own words.
fn tokens_in(setting: Str) -> List<Text> {
  if setting.trim().starts_with("\{") {
    json.parse(setting).root().entries().map(member => copy member.name) catch _ { [] }
  } else {
    setting.split(',').filter_map(pair => copy (try pair.cut(':').1))
  }
}
