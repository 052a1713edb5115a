// Amounts of money. A stay has one currency, so an amount doesn't carry it.
pub type Money = Decimal(2)

// A form shows the message that follows each `where`.
pub type Limit = Money where 0 <= it <= 1_000_000, "Enter an amount from 0 to 1,000,000."
pub type Price = Money where 0.01 <= it <= 1_000_000, "Enter an amount from 0.01 to 1,000,000."

// Each of these is divided into hundredths, as Money is.
pub table Currency | code: Str | sign: Str | label: Str {
  usd              | "USD"     | "$"       | "US dollars"
  eur              | "EUR"     | "€"       | "Euros"
  gbp              | "GBP"     | "£"       | "Pounds sterling"
  cad              | "CAD"     | "$"       | "Canadian dollars"
  aud              | "AUD"     | "$"       | "Australian dollars"
  nzd              | "NZD"     | "$"       | "New Zealand dollars"
  chf              | "CHF"     | "Fr."     | "Swiss francs"
}
