expect wrap("", 5) == [""]
expect wrap("  abc", 5) == ["  abc"]

test "each piece of a long line has its indentation" {
  expect wrap("    total = price * count", 18) == ["    total = price", "    .. * count"]
  expect wrap("  abcdefghij", 7) == ["  abcde", "  ..fgh", "  ..ij"]
}

test "spaces at a cut stay visible" { expect wrap(`x = "ab   cd"`, 11) == [`x = "ab`, `..   cd"`] }

test "a long run of spaces at a cut stays visible too" {
  expect wrap(`s = "a         b"`, 14) == [`s = "a`, `..         b"`]
}

test "a character is never cut in two" { expect wrap("ééé", 5) == ["éé", "..é"] }

test "indentation that leaves no room is refused, and not dropped" {
  expect wrap("    abcd", each(-1..=6)) is none
  expect wrap("    abcd", 7) == ["    abc", "    ..d"]
}

type Depth = Int where 0 <= it <= 12
type Spare = Int where 6 <= it <= 30  // The mark takes 2 bytes, and a character up to 4.

test "the rows join up into the line again" (depth: Depth, spare: Spare, words: List<Text>) {
  indent = " ".repeat(depth)
  line = indent + "x" + words.join(" ")
  rows = wrap(line, depth + spare) else panic("there was room")
  expect rows.all(row => row.size <= depth + spare)

  var joined = copy rows[0]
  for row in rows[1..] {
    joined.add(row.strip_prefix(indent + "..") else panic("no indentation"))
  }

  expect joined == line
}

type Gap = Int where 1 <= it <= 24

test "spaces end a piece only if it has nothing else" (
  depth: Depth,
  spare: Spare,
  words: List<(Gap, Char)>,
) {
  indent = " ".repeat(depth)
  var line = indent + "x"
  for (gap, char) in words { line.add(" ".repeat(gap) + "{char}x") }
  for row in wrap(line, depth + spare) else panic("there was room") {
    piece = row.trim_prefix(indent + "..")
    expect not piece.ends_with(" ") or piece == " ".repeat(piece.size)
  }
}
