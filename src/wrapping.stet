// Cuts up a line that's too long for even a screen of its own.

const continuation_mark = ".."

fn indentation(line: Str) -> Str {
  claim result == line.bytes[..depth(line)]

  line[..line.bytes.skip(0, " ")]
}

spec fn depth(line: [u8]) -> Int { line.find_where(byte => byte != ' ') else line.size }

spec fn joined(rows: [Text], lead_size: Int) -> [u8] {
  rows.flat_map(row => if 0 <= lead_size <= row.size { row.bytes[lead_size..] } else { [] })
}

// The first row begins the line, each later one begins with the line's indentation and the mark,
// and joining them without those gives the line back.
pub spec fn shows_line(rows: [Text], line: [u8]) -> Bool {
  lead = line[..depth(line)] + "..".bytes
  rows.size > 0
    and rows[0].starts_with(line[..depth(line)])
    and (every row in rows[1..] { row.starts_with(lead) })
    and rows[0].bytes + joined(rows[1..], lead.size) == line
}

// After its indentation and the mark, each piece needs room for a character of up to 4 bytes.
pub spec fn can_be_wrapped(line: [u8], room: Int) -> Bool {
  depth(line) < line.size and depth(line) + "..".size + 4 <= room
}

// Returns as much of the text as fits, and cuts a word only to avoid wasting half the room. Spaces
// at the cut go on to the next piece, where they can be seen, as they may be in a string literal.
fn first_piece(text: Str, room: Int) -> Str {
  claim result.size <= max(room, 0), text.starts_with(result)
  claim if room >= 4 and text.size > 0 { result.size > 0 }

  if text.size <= room { return text }
  longest = text.first_bytes(room)
  (before_space, _) = longest.cut_last(' ')
  words = before_space.trim_end_chars(" ")
  would_hide_spaces = longest.ends_with(" ") and not words.is_empty()
  if words.size > room / 2 or would_hide_spaces { text.first_bytes(words.size) } else { longest }
}

// Returns rows of at most `room` bytes, each of which has the line's indentation, or none if that
// leaves no room for its text.
pub fn wrap(line: Str, room: Int) -> List<Text>? {
  claim if result is some(rows) {
    shows_line(rows, line) and every row in rows { row.size <= room }
  }

  claim if line.size <= room { result is some(rows) and rows == [line] }
  claim if can_be_wrapped(line, room) { result is not none }

  if line.size <= room { return [line] }

  indent = indentation(line)
  first_row = indent + first_piece(line[indent.size..], room - indent.size)
  if first_row.size == indent.size { return none }

  later_rows = try continuation_rows(indent + continuation_mark, line[first_row.size..], room)
  [first_row] + later_rows
}

fn continuation_rows(lead: Str, text: Str, room: Int) -> List<Text>? {
  claim if result is some(rows) {
    (every row in rows { row.starts_with(lead) and row.size <= room })
      and joined(rows, lead.size) == text
  }

  claim if lead.size + 4 <= room { result is not none }

  var rows = List<Text>(), done = 0
  while done < text.size {
    piece = first_piece(text[done..], room - lead.size)
    if piece.is_empty() { return none }
    rows.push(lead + piece)
    done += piece.size
  }

  rows
}
