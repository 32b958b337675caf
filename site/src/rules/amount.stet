// Amounts are whole hundredths of a gauge's unit, so nothing is ever rounded between the needle and
// the marking.
pub type Amount = Int where 0 <= it <= largest_amount

// This is 9999, which is the most that a numeral of four characters can say.
pub const largest_amount = 999_900

// Writes an amount as a dial prints it, with no trailing zeros: 720 is "7.2".
pub fn show(amount: Amount) -> Text {
  (whole, hundredths) = (amount / 100, amount % 100)
  if hundredths == 0 { return "{whole}" }
  if hundredths % 10 == 0 { return "{whole}.{hundredths / 10}" }
  "{whole}.{hundredths.zero_pad(2)}"
}

expect [0, 5, 25, 720, 4000, 60_000].map(n => show(n)) == ["0", "0.05", "0.25", "7.2", "40", "600"]

test "every amount is printed as its own value" {
  for amount in 0..=largest_amount { expect show(amount).to_float() == F64(amount) / 100.0 }
}
