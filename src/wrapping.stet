// Cuts up a line that's too long for even a screen of its own.

const continuation_mark = ".."

fn indentation(line: Str) -> Str { line.first_bytes(line.bytes.skip(0, " ")) }

// Returns as much of the text as fits, ending before a space unless that would waste half the room.
// The space goes on to the next piece, where it can be seen, since it may be in a string literal.
fn first_piece(text: Str, room: Int) -> Str {
  if text.size <= room { return text }
  longest = text.first_bytes(room)
  (before_space, _) = longest.cut_last(' ')
  words = before_space.trim_end()
  if words.size > room / 2 { text.first_bytes(words.size) } else { longest }
}

// Returns rows of at most `room` bytes, each of which has the line's indentation, or none if that
// leaves no room for its text.
pub fn wrap(line: Str, room: Int) -> List<Text>? {
  if line.size <= room { return [line] }

  indent = indentation(line)
  var rows = List<Text>(), rest = line[indent.size..]
  loop {
    lead = if rows.is_empty() { indent + "" } else { indent + continuation_mark }
    piece = first_piece(rest, room - lead.size)
    if piece.is_empty() { return none }
    rows.push(lead + piece)
    rest = rest[piece.size..]
    if rest.is_empty() { return rows }
  }
}
