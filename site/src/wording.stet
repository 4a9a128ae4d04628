// Phrases that several screens use.
import locale
import ../../share/money { Currency, Money }
import ../../src/collections { Details }

pub fn occasion(details: Details) -> Text {
  day = details.day else return details.occasion.label
  "{details.occasion.label} · {locale.date(day)}"
}

pub fn amount(value: Money, currency: Currency) -> Text {
  locale.money_minor(value.units, currency.code)
}

pub fn range(low: Money, high: Money, currency: Currency) -> Text {
  if low == high { return amount(low, currency) }
  "{amount(low, currency)} to {amount(high, currency)}"
}
