// Amounts of money, and how they're written.

pub type Usd = Decimal(2)

// What someone enters, such as a gift or a cap.
pub type Amount = Usd where 0.01 <= it <= 1_000_000_000, "Enter an amount from $0.01 to $1 billion."

// A running total under one pledge, which starts at nothing.
pub type Total = Usd where 0 <= it <= 1_000_000_000

// Whole dollars are written without cents, as people say them: $1,250, but $12.50.
pub fn dollars(amount: Usd) -> Text {
  cents = amount.units.abs()
  sign = if amount < 0 { "-" } else { "" }
  whole = "{sign}${(cents / 100).with_commas()}"
  if cents % 100 == 0 { whole } else { "{whole}.{(cents % 100).zero_pad(2)}" }
}

expect dollars(0) == "$0"
expect dollars(1_250) == "$1,250"
expect dollars(12.05) == "$12.05"
expect dollars(-0.50) == "-$0.50"
