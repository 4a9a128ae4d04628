// Phrases that several screens use.
import locale
import ../../share/money { Currency, Money }
import ../../src/collections { Details }
import ../../src/payments { Difference }
import ./payee { Payee }

pub fn occasion(details: Details) -> Text {
  day = details.day else return details.occasion.label
  "{details.occasion.label} · {locale.date(day)}"
}

pub fn amount(value: Money, currency: Currency) -> Text {
  locale.money_minor(value.units, currency.code)
}

pub fn range(low: Money, high: Money, currency: Currency) -> Text {
  if low == high { return amount(low, currency) }
  "{amount(low, currency)} to {amount(high, currency)}"
}

pub fn settling(difference: Difference, currency: Currency, payee: Payee) -> Text {
  match (difference, payee.is_you) {
    (:to_pay(more), false) => "Pay {payee.name} {amount(more, currency)} more"
    (:to_pay(more), true) => "Put in {amount(more, currency)} more"
    (:to_get_back(refund), false) => "Get {amount(refund, currency)} back from {payee.name}"
    (:to_get_back(refund), true) => "Take {amount(refund, currency)} back"
    (:even, _) => "Nothing more to pay"
  }
}

pub const change_notice = "The price or the gift has changed. If you've already paid or had money back, check what you've paid so far before you mark."

pub fn hold_off(organizer: Str) -> Text {
  "{organizer}'s account is disabled, so please hold off paying"
}

const most_names = 5

pub fn reminded(names: [Text]) -> Text {
  if names.size > most_names {
    return "Reminded {names[..most_names].join(", ")} and {names.size - most_names} more"
  }

  match names {
    [] => "Nobody needs reminding"
    [only] => "Reminded {only}"
    [.., last] => "Reminded {names[..names.size - 1].join(", ")} and {last}"
  }
}

expect reminded(["Di", "Ed", "Flo"]) == "Reminded Di, Ed and Flo"
expect reminded(["Di", "Ed", "Flo", "Gus", "Hal"]) == "Reminded Di, Ed, Flo, Gus and Hal"

expect reminded(["Di", "Ed", "Flo", "Gus", "Hal", "Ivy"])
  == "Reminded Di, Ed, Flo, Gus, Hal and 1 more"
