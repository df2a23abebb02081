// Amounts of money, which are exact to the cent.
pub type Money = Decimal(2)

pub type Amount = Money where 0 <= it <= 100_000, "Enter an amount from $0 to $100,000."

// The page and the mail both use this, so that they never show one amount in two ways.
pub fn dollars(amount: Money) -> Text {
  cents = amount.units.abs()
  sign = if amount < 0 { "-" } else { "" }
  "{sign}${(cents / 100).with_commas()}.{(cents % 100).zero_pad(2)}"
}

expect dollars(0.05) == "$0.05"
expect dollars(1_250) == "$1,250.00"
expect dollars(-33.3) == "-$33.30"
