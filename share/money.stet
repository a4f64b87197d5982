// Amounts of money, which are always whole shillings.

pub type Shillings = Int
  where 1 <= it <= 100_000_000, "Enter a whole number of shillings, from 1 to 100,000,000."

pub const currency = "KSh"

pub fn shillings(amount: Int) -> Text { "{currency} {amount.with_commas()}" }

expect shillings(24_000) == "KSh 24,000"

// What each of `people` pays: the fewest whole shillings that together cover the cost.
pub fn share_of(cost: Shillings, people: Int) -> Shillings {
  require people >= 1
  claim result * people >= cost and (result - 1) * people < cost

  cost.ceil_div(people)
}

expect share_of(24_000, 4) == 6_000 and share_of(10_000, 3) == 3_334 and share_of(1, 30) == 1
