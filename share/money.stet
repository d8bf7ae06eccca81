pub type Money = Decimal(2)
pub type Price = Money where 0 <= it <= 100_000, "Enter an amount from 0 to 100,000."

// Each of these has two decimal places, as Money does.
pub table Currency | code: Str | label: Str {
  usd              | "USD"     | "US dollar"
  eur              | "EUR"     | "Euro"
  gbp              | "GBP"     | "Pound sterling"
  cad              | "CAD"     | "Canadian dollar"
  aud              | "AUD"     | "Australian dollar"
  nzd              | "NZD"     | "New Zealand dollar"
  chf              | "CHF"     | "Swiss franc"
  sek              | "SEK"     | "Swedish krona"
  sgd              | "SGD"     | "Singapore dollar"
}
