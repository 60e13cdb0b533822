// Phone numbers, which are kept as they were typed.

pub fn is_valid(typed: Str) -> Bool {
  number = typed.trim()
  number.size <= 30
    and 7 <= digits(number).size <= 16
    and (number.strip_prefix("+") else number).bytes.all(
      byte => byte is '0'..='9' | ' ' | '-' | '.' | '(' | ')'
    )
}

// One line can be written with its country's code or without it, so only the ends are compared.
pub fn line_key(typed: Str) -> Text {
  claim result.bytes == last_seven_digits(typed)

  all = digits(typed)
  all[max(0, all.size - 7)..].utf8_lossy()
}

pub spec fn last_seven_digits(typed: Str) -> [u8] {
  dialed = typed.bytes.filter(byte => '0' <= byte <= '9')
  dialed[max(0, dialed.size - 7)..]
}

fn digits(typed: Str) -> List<u8> { typed.bytes.filter(byte => byte.is_digit()) }

test "one line has one key, however it's written" {
  typed = each("+44 (0)20 7946 0958", "020 7946 0958", "0044-20-7946.0958")
  expect is_valid(typed) and line_key(typed) == "9460958"
}

test "a phone number needs seven digits, and has no words or stray plus" {
  expect not is_valid(each("", "123456", "call me", "020 7946 0958 x12", "020+79460958"))
}
