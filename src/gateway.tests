// Returns what the gateway sends when the student replies, given the call's requests so far. A
// blank first reply leaves the text empty, but the reply after it still gets its asterisk.
pub fn next_request(requests: [Text], reply: Str) -> Text {
  if requests == [""] { reply } else { "{requests[requests.size - 1]}*{reply}" }
}

expect next_request([""], "1") == "1"
expect next_request(["", ""], "1") == "*1"
expect next_request(["7"], "1") == "7*1"

test "the new reply is whatever follows the latest request" {
  expect compare("", "1") == :reply("1")
  expect compare("1", "1*2") == :reply("2")
  expect compare("1*2", "1*2*2") == :reply("2")
  expect compare("1", "1*") == :reply("")
}

test "asterisks in a reply belong to it" {
  expect compare("1", "1*6*7") == :reply("6*7")
  expect compare("1", "1***kwargs") == :reply("**kwargs")
  expect compare("1*int*", "1*int**00") == :reply("00")
}

test "the latest request and the earlier ones are repeats" {
  expect compare("", "") == :repeat
  expect compare("1*6*7*2", each("1*6*7*2", "1*6*7", "1", "")) == :repeat
}

test "a text that rewrites the past is unrelated" {
  expect compare("1*20", each("1*200", "1*2", "1*21*3", "2", "*1*20")) == :unrelated
}

test "every reply of a session is isolated" (replies: List<Text>) {
  var latest = "1"
  for reply in replies {
    text = "{latest}*{reply}"
    expect compare(latest, text) == :reply(reply)
    expect compare(text, latest) == :repeat
    latest = text
  }
}
