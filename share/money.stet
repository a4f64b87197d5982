// Amounts of money, which are always whole shillings.

pub type Shillings = Int
  where 1 <= it <= 100_000_000, "Enter a whole number of shillings, from 1 to 100,000,000."

pub const currency = "KSh"

pub fn shillings(amount: Int) -> Text { "{currency} {amount.with_commas()}" }

expect shillings(24_000) == "KSh 24,000"
