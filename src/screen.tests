fn menu() -> Screen {
  Screen {
    heading: "Q1/2",
    rows: [:line("  1: code"), :choice(Choice { number: 3, text: "x * 2" })],
    navigation: Navigation { has_more: true, has_back: true },
  }
}

fn prompt() -> Screen {
  Screen {
    heading: "Q2/2",
    rows: [:line("1 - 1?")],
    navigation: Navigation { has_back: true, takes_text: true },
  }
}

expect menu().text() == "Q1/2\n  1: code\n3: x * 2\n0:More 00:Back"
expect menu().text(after_invalid_reply: true) == "Invalid\n  1: code\n3: x * 2\n0:More 00:Back"
expect prompt().text() == "Q2/2\n1 - 1?\nType answer\n00:Back"

test "a screen fits only if it would with the heading for an invalid reply" {
  size = menu().text(after_invalid_reply: true).size
  expect menu().fits(size)
  expect not menu().fits(size - 1)
}

test "a menu accepts just the keys that it shows" {
  expect menu().interpret("0") == :more
  expect menu().interpret("00") == :back
  expect menu().interpret(each("3", " 3 ")) == :chosen(Choice { number: 3, text: "x * 2" })
  expect menu().interpret(each("1", "4", "03", "+3", "3*3", "*3", "000", "", "x * 2")) == :invalid
  expect Screen { heading: "Bye" }.interpret(each("0", "00", "1")) == :invalid
}

test "where an answer is typed, digits are an answer, apart from the key for Back" {
  reply = each("0", "1", "000", "2*3", "*", "  pass")
  expect prompt().interpret(reply) == :typed(reply)
  expect prompt().interpret("00") == :back
  expect prompt().interpret(each("", "  ")) == :invalid
}
