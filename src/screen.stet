// A screen holds both what the student sees and what each key does there, so that they can't
// disagree.

// Choices are numbered from 1, so neither of these can be a choice's key. Back isn't "0", because
// it's also offered beside a typed answer, and 0 is the answer to many exercises.
const more_key = "0"
const back_key = "00"

// This takes the heading's place when a screen is shown again after a reply that it doesn't accept.
const invalid_heading = "Invalid"

pub data Choice { number: Int, text: Text }
pub type Row = line(Text) | choice(Choice)

pub data Navigation { has_more: Bool = false, has_back: Bool = false, takes_text: Bool = false }
pub data Screen { heading: Text, rows: List<Row> = [], navigation: Navigation = Navigation {} }

pub fn Row.text(self) -> Text {
  claim if self is :line(text) { result == text }
  claim if self is :choice(choice) {
    result == signed_decimal(choice.number) + ": ".bytes + choice.text.bytes
  }

  match self {
    :line(text) => text
    :choice(choice) => "{choice.number}: {choice.text}"
  }
}

// The bytes that the row takes up on a screen, with the newline before it.
pub fn Row.bytes_needed(self) -> Int { 1 + @text().size }

fn Navigation.text(self) -> Text {
  prompt = if @takes_text { "\nType answer" } else { "" }
  keys = match (@has_more, @has_back) {
    (true, true) => "\n{more_key}:More {back_key}:Back"
    (true, false) => "\n{more_key}:More"
    (false, true) => "\n{back_key}:Back"
    (false, false) => ""
  }

  prompt + keys
}

// The bytes that a screen takes up apart from its rows, under the longer of its two headings.
pub fn frame_bytes(heading: Str, navigation: Navigation) -> Int {
  max(heading.size, invalid_heading.size) + navigation.text().size
}

pub spec fn Screen.bytes_needed(self) -> Int {
  frame_bytes(@heading, @navigation) + @rows.sum(row => row.bytes_needed())
}

pub fn Screen.fits(self, limit: Int) -> Bool {
  claim result == (@bytes_needed() <= limit)

  frame_bytes(@heading, @navigation) + @rows.sum(row => row.bytes_needed()) <= limit
}

pub fn Screen.text(self, after_invalid_reply: Bool = false) -> Text {
  claim result.size <= @bytes_needed()
  claim result
    == (if after_invalid_reply { invalid_heading } else { @heading }).bytes
      + @rows.flat_map(row => ("\n" + row.text()).bytes)
      + @navigation.text().bytes

  var text: Text = if after_invalid_reply { invalid_heading } else { @heading }
  for row in @rows { text.add("\n" + row.text()) }
  text + @navigation.text()
}

pub fn Screen.with_top_line(self, line: Str) -> Screen {
  claim every reply: Text { result.interpret(reply) == @interpret(reply) }

  Screen { ..self, rows: [Row.line(line)] + @rows }
}

pub type Meaning = more | back | chosen(Choice) | typed(Text) | invalid

// Spaces around a key are ignored. Those around a typed answer are kept, as they may be
// indentation.
pub fn Screen.interpret(self, reply: Str) -> Meaning {
  claim (result is :more) == (@navigation.has_more and reply.trim() == "0")
  claim (result is :back) == (@navigation.has_back and reply.trim() == "00")
  claim if result is :chosen(choice) {
    @rows.first_where(row => row is :choice(other) and reply.trim() == "{other.number}")
      == :choice(choice)
  }

  claim if result is :typed(text) {
    @navigation.takes_text and text == reply and not reply.trim().is_empty()
  }

  claim if result is :invalid { reply.trim().is_empty() or not @navigation.takes_text }
  claim if result is :invalid | :typed(_) {
    every row in @rows {
      if row is :choice(choice) { reply.trim() != "{choice.number}" }
    }
  }

  key = reply.trim()
  if @navigation.has_more and key == more_key { return :more }
  if @navigation.has_back and key == back_key { return :back }
  for row in @rows {
    if row is :choice(choice) and key == "{choice.number}" { return :chosen(choice) }
  }

  if @navigation.takes_text and not key.is_empty() { :typed(reply) } else { :invalid }
}

// What a student reads below a screen's rows.
spec fn footer(offers_more: Bool, offers_back: Bool, asks_for_text: Bool) -> [u8] {
  (if asks_for_text { "\nType answer".bytes } else { [] })
    + (if offers_more { "\n0:More".bytes } else { [] })
    + (if not offers_back {
      []
    } else if offers_more {
      " 00:Back".bytes
    } else {
      "\n00:Back".bytes
    })
}

// After its rows, a screen names just the replies that work on it. This compares what's printed
// with what `interpret` does, so it doesn't rely on how either of them reads a Navigation.
pub proof fn prints_what_it_accepts(screen: Screen, after_invalid_reply: Bool) {
  claim screen.text(after_invalid_reply)
    == (if after_invalid_reply { "Invalid" } else { screen.heading }).bytes
      + screen.rows.flat_map(row => ("\n" + row.text()).bytes)
      + footer(
        offers_more: screen.interpret("0") is :more,
        offers_back: screen.interpret("00") is :back,
        asks_for_text: screen.interpret("x") is :typed(_),
      )
}

// Choices are numbered upwards, from 1 or more, so no two share a key and none has More's.
pub spec fn is_numbered(rows: [Row]) -> Bool {
  every at, row in rows {
    if row is :choice(choice) {
      choice.number >= 1 and every earlier in rows[..at] {
        if earlier is :choice(other) { other.number < choice.number }
      }
    }
  }
}

// The number that's printed beside a choice picks that choice.
pub proof fn each_choice_can_be_picked(screen: Screen, choice: Choice, reply: Str) {
  require is_numbered(screen.rows), screen.rows.has(:choice(choice))
  require reply.trim() == signed_decimal(choice.number)
  claim screen.interpret(reply) == :chosen(choice)
}
