// Amounts of money, which are exact to the cent.

pub type Money = Decimal(2)

// A form shows the message that follows each `where`.
pub type Limit = Money where 0 <= it <= 100_000, "Enter an amount from 0 to 100,000."
pub type Paid = Money where 0 <= it <= 100_000, "Enter an amount from 0 to 100,000."
pub type Price = Money where 0.01 <= it <= 100_000, "Enter a price from 0.01 to 100,000."

// Each of these has a hundred cents to the unit.
pub table Currency | code: Str | symbol: Str | label: Str {
  usd              | "USD"     | "$"         | "US dollars"
  eur              | "EUR"     | "€"         | "Euros"
  gbp              | "GBP"     | "£"         | "Pounds sterling"
  cad              | "CAD"     | "CA$"       | "Canadian dollars"
  aud              | "AUD"     | "A$"        | "Australian dollars"
  chf              | "CHF"     | "CHF"       | "Swiss francs"
}
