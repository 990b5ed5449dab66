// A screen holds both what the student sees and what each key does there, so that they can't
// disagree.

// Choices are numbered from 1, so neither of these can be a choice's key. Back isn't "0", because
// it's also offered beside a typed answer, and 0 is the answer to many exercises.
const more_key = "0"
const back_key = "00"

// This takes the heading's place when a screen is shown again after a reply that it doesn't accept.
const invalid_heading = "Invalid"

pub data Choice { number: Int, text: Text }
pub type Row = line(Text) | choice(Choice)

pub data Navigation { has_more: Bool = false, has_back: Bool = false, takes_text: Bool = false }
pub data Screen { heading: Text, rows: List<Row> = [], navigation: Navigation = Navigation {} }

pub fn Row.text(self) -> Text {
  match self {
    :line(text) => text
    :choice(choice) => "{choice.number}: {choice.text}"
  }
}

// The bytes that the row takes up on a screen, with the newline before it.
pub fn Row.bytes_needed(self) -> Int { 1 + @text().size }

fn Navigation.text(self) -> Text {
  prompt = if @takes_text { "\nType answer" } else { "" }
  keys = match (@has_more, @has_back) {
    (true, true) => "\n{more_key}:More {back_key}:Back"
    (true, false) => "\n{more_key}:More"
    (false, true) => "\n{back_key}:Back"
    (false, false) => ""
  }

  prompt + keys
}

// The bytes that a screen takes up apart from its rows, under the longer of its two headings.
pub fn frame_bytes(heading: Str, navigation: Navigation) -> Int {
  max(heading.size, invalid_heading.size) + navigation.text().size
}

pub spec fn Screen.bytes_needed(self) -> Int {
  frame_bytes(@heading, @navigation) + @rows.sum(row => row.bytes_needed())
}

pub fn Screen.fits(self, limit: Int) -> Bool {
  claim result == (@bytes_needed() <= limit)

  frame_bytes(@heading, @navigation) + @rows.sum(row => row.bytes_needed()) <= limit
}

pub fn Screen.text(self, after_invalid_reply: Bool = false) -> Text {
  claim result.size <= @bytes_needed()
  claim result
    == (if after_invalid_reply { invalid_heading } else { @heading }).bytes
      + @rows.flat_map(row => ("\n" + row.text()).bytes)
      + @navigation.text().bytes

  var text: Text = if after_invalid_reply { invalid_heading } else { @heading }
  for row in @rows { text.add("\n" + row.text()) }
  text + @navigation.text()
}

pub type Meaning = more | back | chosen(Choice) | typed(Text) | invalid

// Spaces around a key are ignored. Those around a typed answer are kept, as they may be
// indentation.
pub fn Screen.interpret(self, reply: Str) -> Meaning {
  claim (result is :more) == (@navigation.has_more and reply.trim() == "0")
  claim (result is :back) == (@navigation.has_back and reply.trim() == "00")
  claim if result is :chosen(choice) {
    @rows.has(:choice(choice)) and reply.trim() == "{choice.number}"
  }

  claim if result is :typed(text) { @navigation.takes_text and text == reply }
  claim if result is :invalid {
    (reply.trim().is_empty() or not @navigation.takes_text) and every row in @rows {
      if row is :choice(choice) { reply.trim() != "{choice.number}" }
    }
  }

  key = reply.trim()
  if @navigation.has_more and key == more_key { return :more }
  if @navigation.has_back and key == back_key { return :back }
  for row in @rows {
    if row is :choice(choice) and key == "{choice.number}" { return :chosen(choice) }
  }

  if @navigation.takes_text and not key.is_empty() { :typed(reply) } else { :invalid }
}
