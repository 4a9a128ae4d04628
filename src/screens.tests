// What the scenes of several features read from the page, or do on it.
import test_tabs { BrowserTab, css }
import server/scenarios { TestClient }

// The home screen, and then the collection.
pub fn both_screens(person: TestClient, id: Str) -> List<BrowserTab> {
  ["/", "/collections/{id}"].map(path => person.open_tab(path))
}

// The share, the record and what to do about them, and then what the home screen says.
pub fn told(person: TestClient, id: Str) -> List<Text> {
  tab = person.open_tab("/collections/{id}")
  shown = tab.texts(css(".amount, .paid-so-far strong, .private h2"))
  tab.visit("/")
  at_home = tab.texts(css(".shelf-waiting .badge"))
  tab.close()
  shown + at_home
}

// Which rows say "Paid earlier", as this person sees the list of people.
pub fn paid_earlier_labels(person: TestClient, id: Str) -> List<Bool> {
  rows = person.open_tab("/collections/{id}").texts(css(".people li"))
  rows.map(row => row.contains("Paid earlier"))
}

pub fn has_notice(tab: BrowserTab) -> Bool {
  tab.is_visible(
    "The price or the gift has changed. If you've already paid or had money back, check what you've paid so far before you mark."
  )
}

pub fn has_refund_warning(tab: BrowserTab) -> Bool {
  tab.is_visible("Asking Ann for a refund shows them its amount.")
}

pub fn correct(tab: BrowserTab, amount: Str) {
  tab.click("Correct what I've paid")
  tab.type("Paid so far ($)", amount)
  tab.click("Save amount")
}
