// Reads the handhelds' names and tokens from HANDHELDS.
import json
import settings
import server/config

// Receipts and holds go by name, so two handhelds with one name would end each other's jobs.
pub fn read_tokens() -> config.Tokens {
  tokens = config.tokens_from_env("HANDHELDS")

  // Tokens can't say how many a name has, so this looks at the setting that it has just accepted.
  setting = settings.secret("HANDHELDS") else panic("the tokens were read from it")
  names = name_of_each_token(setting.expose())
  if Set.of(names) != Set.of(tokens.names()) { panic("both readings give the same names") }

  var seen = Set<Text>()
  for name in names {
    if not seen.add(name) {
      fail config.invalid("HANDHELDS", "the name {name} has more than one token")
    }
  }

  tokens
}

// The setting is either a JSON object of tokens and their names, or `name:token` pairs.
fn name_of_each_token(setting: Str) -> List<Text> {
  if json.try_decode<Map<Text, Text>>(setting) is some(by_token) { return by_token.values() }
  setting.split(',').map(pair => Text(pair.cut(':').0))
}
