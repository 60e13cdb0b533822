test "an IBAN is accepted however it's spaced" {
  typed = each("GB82WEST12345698765432", "gb82 west 1234 5698 7654 32", " GB82-WEST-12345698765432")
  expect is_valid(typed)
  expect printed(normalized(typed)) == "GB82 WEST 1234 5698 7654 32"
  expect country(normalized(typed)) == "GB" and ending(normalized(typed)) == "5432"
}

test "a wrong or swapped digit in an IBAN is caught, even behind a pasted label" {
  expect not is_valid(
    each("GB82WEST12345698765433", "GB82WEST12345698765423", "IBAN GB82WEST12345698765433")
  )
}

test "a bank code and an account number need no check digits" {
  expect is_valid("20-45-77 31926819")
  expect country("20457731926819") is none and printed("20457731926819") == "20457731926819"
}

test "a text that's neither an IBAN nor a bank code and number is refused" {
  expect not is_valid(
    each("", "1234567", "see the letter", "12345678é", "12345678901234567890123456789012345")
  )
}

type Symbol = u8 where it < 36
type Gap = u8 where it < 7

test "only spacing and case are ignored" (keys: List<(Symbol, Gap, Bool)>) {
  gaps: [Str] = ["", " ", "\t", "\u{a0}", "-", ".", "/"]
  var typed = "", plain = ""
  for (symbol, gap, is_lower) in keys {
    upper: Text = "{Char("0123456789ABCDEFGHIJKLMNOPQRSTUVWXYZ"[symbol])}"
    plain.add(upper)
    typed.add(if is_lower { upper.lower_ascii() } else { upper })
    typed.add(gaps[gap])
  }

  expect normalized(typed) == plain
}

// A second spelling would count as another account. Any 97 numbers in a row have every remainder.
test "an account has just one IBAN, whose check digits are those that ISO 13616 gives it" (
  first: u32,
) {
  for number in Int(first)..Int(first) + 97 {
    // In an IBAN's arithmetic, DE is 1314.
    right = 98 - (number * 1_000_000 + 131_400) % 97
    for digits in 0..100 {
      expect is_valid("DE{digits.zero_pad(2)}{number.zero_pad(18)}") == (digits == right)
    }
  }
}
