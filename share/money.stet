// Amounts of money, which are exact to the cent.

// Each of these has a hundred cents to the unit.
pub table Currency | code: Str | symbol: Str | label: Str {
  usd              | "USD"     | "$"         | "US dollars"
  eur              | "EUR"     | "€"         | "Euros"
  gbp              | "GBP"     | "£"         | "Pounds sterling"
  cad              | "CAD"     | "CA$"       | "Canadian dollars"
  aud              | "AUD"     | "A$"        | "Australian dollars"
  chf              | "CHF"     | "CHF"       | "Swiss francs"
}
