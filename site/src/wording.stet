// Phrases that several screens use.
import locale
import ../../src/collections { Details }

pub fn occasion(details: Details) -> Text {
  day = details.day else return details.occasion.label
  "{details.occasion.label} · {locale.date(day)}"
}
