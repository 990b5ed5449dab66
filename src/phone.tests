fn printed(text: Str) -> Text? { (try Phone.read(text)).text() }

test "the local and the international forms are one student" {
  expect printed(each("0712345678", "254712345678", "+254712345678")) == "+254712345678"
  expect printed("0012345678") == "+254012345678"
}

test "any other number is 7 to 15 digits, with or without a plus" {
  digits = each("1234567", "712345678", "7123456780", "123456789012345")
  expect printed(each("", "+") + digits) == "+" + digits
}

test "anything else isn't a number" {
  expect Phone.read(each("", "+", "123456", "+123456", "1234567890123456")) is none
  expect Phone.read(each("071234567", "07123456789", "+0712345678", "00254712345678")) is none
  expect Phone.read(each("++1234567", "-1234567", " 1234567", "1234567\n", "0712 45678")) is none
  expect Phone.read(each("0+12345678", "071234567x", "१२३४५६७", "../1234567")) is none
}
