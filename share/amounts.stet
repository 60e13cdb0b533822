// Amounts of money, in the one currency that the ledger has.
pub type Money = Decimal(2)

// This counts in cents, so that even a large total is exact.
pub fn printed(amount: Money) -> Text {
  "{(amount.units / 100).with_commas()}.{(amount.units % 100).zero_pad(2)}"
}

expect printed(0) == "0.00" and printed(1_000.05) == "1,000.05"
expect printed(99_999_999_999_999.99) == "99,999,999,999,999.99"
