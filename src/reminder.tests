fn typed(text: Str) -> Answer { Answer { exercise: "a", text } }
fn chosen(number: Int) -> Answer { Answer { exercise: "a", choice: number, text: "while" } }

test "a typed answer is shown as it was typed, if it just fits" {
  text = each("6*7", "  return x ", "*", "0", "É\tÉ", "a..")
  expect line(typed(text), "Was: ".size + text.size) == "Was: {text}"
}

test "a typed answer that doesn't fit is shortened between characters, and marked" {
  expect line(typed("a + b + c"), 13) == "Was: a + b .."
  expect line(typed("a + b + c"), 8) == "Was: a.."
  expect line(typed("a + b + c"), each(-1..8)) is none
  expect line(typed("ÉÉÉÉ"), each(9, 10)) == "Was: É.."
  expect line(typed("ÉÉÉÉ"), 8) is none
}

test "a choice is shown by its whole number, or not at all" {
  expect line(chosen(12), 14) == "Was: choice 12"
  expect line(chosen(12), each(-1..14)) is none
}

test "a typed answer can't add a line to the screen" {
  line_break = each("\n", "\r", "\r\n", "\u{b}", "\u{c}", "\u{85}", "\u{2028}", "\u{2029}")
  expect line(typed("x{line_break}0:More\n1: y"), 160) == "Was: x.."
  expect line(typed("{line_break}0:More"), 160) is none
}
