// Bank account numbers, which people type with any spacing and in either case.

// The spelling that's saved and compared.
pub fn normalized(typed: Str) -> Text {
  var plain = ""
  for char in typed.chars {
    if char is not (' ' | '\t' | '\u{a0}' | '-' | '.' | '/') { plain.push_char(char) }
  }

  plain.upper_ascii()
}

// Accepts an IBAN whose check digits are right, or a bank code followed by an account number.
pub fn is_valid(typed: Str) -> Bool {
  number = normalized(typed)
  8 <= number.size <= 34
    and number.bytes.all(byte => byte is '0'..='9' | 'A'..='Z')
    and number.bytes.count(byte => byte.is_digit()) >= 6
    and not number.starts_with("IBAN")
    and (country(number) is none or has_right_check_digits(number))
}

// Only an IBAN names its country.
pub fn country(number: Str) -> Text? {
  if number.bytes is ['A'..='Z', 'A'..='Z', '0'..='9', '0'..='9', ..] {
    Text(number.first_bytes(2))
  } else {
    none
  }
}

// ISO 13616: with its first four characters moved to the end, an IBAN is 1 modulo 97. Its check
// digits run from 02 to 98, though 00, 01 and 99 can leave that remainder too.
fn has_right_check_digits(iban: [u8]) -> Bool {
  if iban is [_, _, '0', '0' | '1', ..] | [_, _, '9', '9', ..] { return false }
  var remainder = 0
  for i in 0..iban.size {
    value = Int(iban[(i + 4) % iban.size].to_digit(36) else return false)
    remainder = (remainder * (if value < 10 { 10 } else { 100 }) + value) % 97
  }

  remainder == 1
}

// The last four characters, which anyone on the team may see.
pub fn ending(number: Str) -> Text { number.bytes[max(0, number.size - 4)..].utf8_lossy() }

// Whether a text has a number's last eight characters, whatever spaces or marks are between them.
pub fn is_given_away(number: Str, text: Str) -> Bool {
  whole = letters_and_digits(number)
  letters_and_digits(text).contains(whole[max(0, whole.size - 8)..])
}

fn letters_and_digits(text: Str) -> List<u8> {
  text.bytes.upper_ascii().filter(byte => byte is '0'..='9' | 'A'..='Z')
}

// An IBAN is printed in groups of four.
pub fn printed(number: Str) -> Text {
  if country(number) is none { return number }
  var groups = List<Text>()
  for group in number.bytes.chunks(4) { groups.push(group.utf8_lossy()) }
  groups.join(" ")
}
