// A student is known by their phone number.

// Every way of writing one number gives the same digits, which begin with the country's code.
pub type Phone { digits: Text }
  claim is_international(@digits)

fn is_international(digits: Str) -> Bool {
  7 <= digits.size <= 15 and digits.bytes.all(byte => byte.is_digit()) and digits[0] != '0'
}

pub Phone is Shown {
  fn text(self) -> Text { "+" + @digits }
}

pub Phone is FromText {
  misfit = "must be a phone number, such as 0712345678 or +254712345678"

  fn read(text: Str) -> Phone? {
    digits: Text = if text.size == 10 and text.strip_prefix("0") is some(local) {
      "254" + local
    } else {
      text.trim_prefix("+")
    }

    if is_international(digits) { Phone { digits } } else { none }
  }
}
