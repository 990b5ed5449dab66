// The gateway sends all of a session's replies so far, joined by asterisks. A reply may have
// asterisks of its own, so the text is never split. It's only compared with the latest request.

pub type Request =
  | reply(Text)  // the latest request, with this reply added
  | repeat       // the latest request again, or an earlier one that has come late
  | unrelated

// The text neither continues the latest request, nor leads up to it.
pub data UnrelatedRequest {}

// Returns the reply that the gateway added to `earlier` to make `later`.
fn added_reply(earlier: Str, later: Str) -> Str? {
  if earlier.is_empty() { later } else { later.strip_prefix(earlier + "*") }
}

// What the gateway sends when the student replies.
pub spec fn extended(request: [u8], reply: [u8]) -> [u8] {
  if request.is_empty() { reply } else { request + ['*'] + reply }
}

// Whether the gateway may have sent `text` on its way to `latest`.
pub spec fn leads_to(text: [u8], latest: [u8]) -> Bool {
  text == latest or text.is_empty() or (text + ['*']).is_prefix_of(latest)
}

pub fn compare(latest: Str, text: Str) -> Request {
  claim if result is :reply(reply) { text == extended(latest, reply) and text.size > latest.size }
  claim every reply: Text {
    if text == extended(latest, reply) and text != latest {
      result is :reply(found) and found == reply
    }
  }

  claim (result is :repeat) == leads_to(text, latest)
  claim (result is :unrelated) == not (leads_to(text, latest) or leads_to(latest, text))

  if text == latest or added_reply(text, latest) is not none { return :repeat }
  if added_reply(latest, text) is some(reply) { :reply(reply) } else { :unrelated }
}
