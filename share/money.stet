pub type Money = Decimal(2)
pub type Price = Money where 0 <= it <= 100_000, "Enter an amount from 0 to 100,000."
