// The options and the tokens with which the server does and doesn't start.
import json
import server/scenarios
import ./helpers { run, start_server }

// ## Options

test "the server won't start with a number of trips below one" with scenarios {
  flag = each("--confirm-trips", "--heal-trips")
  start_server([flag, "0"], `{}`, since => { expect since.exit_codes() == [2] })
}

test "the server won't start with a number of bays outside 1 to 40" with scenarios {
  count = each("0", "41", "-1", "2.5", "all", "")
  start_server(["--bays", count], since => { expect since.exit_codes() == [2] })
}

test "the last bay's port can be 65535, and no more" with scenarios {
  (first, codes) = each((65_533, List<Int>()), (65_534, [2]))
  start_server(["--bays", "3", "--scan-tools", "127.0.0.1:{first}"], since => {
    expect since.exit_codes() == codes
  })
}

test "the server exits if one bay's port is in use" with scenarios {
  // The third bay's port would be the one that the students connect to.
  start_server(["--bays", "3", "--scan-tools", "127.0.0.1:8088"], since => {
    expect since.exit_codes() == [1]
  })
}

test "the server says where scan tools connect, and names the bay if there are several"
    with scenarios {
  (count, places) = each(
    ("1", ["on 127.0.0.1:35000"][..]),
    ("2", ["in bay 1 on 127.0.0.1:35000", "in bay 2 on 127.0.0.1:35001"][..]),
  )
  start_server(["--bays", count, "--scan-tools", "127.0.0.1:35000"], since => {
    lines = since.output().lines().filter(line => line.contains("scan tools"))
    expect lines.map(line => copy line) == places.map(place => "listening for scan tools {place}")
  })
}

// ## INSTRUCTORS

// The error is the same whatever the tokens are, so it shows none of them.
fn expect_short_token_error(since: scenarios.Checkpoint) {
  expect since.exit_codes() == [2] and since.output().is_empty()
  expect since.log_lines() == ["error: INSTRUCTORS: every token has to be at least 16 bytes long"]
}

test "the server won't start if any token is under 16 bytes" with scenarios {
  instructors =
    each("pat:7391", "pat:0123456789abcde", "pat:0123456789abcdef,sam:7391", `{"7391":"pat"}`)
  start_server(instructors: instructors, expect_short_token_error)
}

test "a token of 16 bytes signs in" with scenarios {
  start_server(instructors: each("pat:0123456789abcdef", `{"0123456789abcdef":"pat"}`), _ => {
    run("pat", ["INSTRUCTOR 0123456789abcdef", "FAULTS"])
  })
}

test "the server starts with no instructors" with scenarios {
  start_server(instructors: `{}`, _ => run("ann", ["START"]))
}

// The characters in a token that could make its size be miscounted.
const odd_parts: [Str] = ["", ":", "::", " ", "}", "\\", "é", "€€", "éééééé", ",", "\""]

type OddPart = Int where 0 <= it < 11
type TokenSize = Int where 14 <= it <= 18
type TokenShapes = List<(OddPart, TokenSize)> where 1 <= it.size <= 3
type TokenForm = pairs | json | spaced_json | escaped_json

fn TokenForm.setting(self, name: Str, tokens: [Text]) -> Text {
  members = tokens
    .map(each_token => match self {
      :pairs => "{name}:{each_token}"
      :json => "{json.quote(each_token)}:\"{name}\""
      :spaced_json => " {json.quote(each_token)} : \"{name}\"\n"
      :escaped_json => {
        "\"{each_token.char_list().map(c => "\\u{Int(c).hex(4)}").join("")}\":\"{name}\""
      }
    })
    .join(",")

  match self {
    :pairs => members
    :json | :escaped_json => "\{{members}}"
    :spaced_json => "\n \{{members}} "
  }
}

test "in any form, the server starts exactly if every token has 16 bytes" (shapes: TokenShapes)
    with scenarios {
  var tokens = List<Text>()
  for index, (part, size) in shapes {
    tokens.push("{index}{odd_parts[part]}{"x".repeat(size - 1 - odd_parts[part].size)}")
  }

  // Pairs can't hold a comma or a quote.
  form = each(TokenForm.all)
  if form is :pairs {
    tokens = tokens.map(other => other.replace(",", ";").replace("\"", "'"))
  }

  start_server(instructors: form.setting(each("pat", "a-name-of-over-16-bytes"), tokens), since => {
    if shapes.all(((_, size)) => size >= 16) {
      for each_token in tokens { run("pat", ["INSTRUCTOR {each_token}"]) }
    } else {
      expect_short_token_error(since)
    }
  })
}
