// The notice that an unmarked share carries once the price or the gift has changed.
import test_tabs { BrowserTab }
import server/scenarios
import ./main { play }
import ./office { change_price, Shortlist }

fn has_notice(tab: BrowserTab) -> Bool {
  tab.is_visible(
    "The price or the gift has changed. If you've already paid or had money back, check what you've paid so far before you mark."
  )
}

test "after a new price, an unmarked share carries a notice, on any device"
    with scenarios, test_tabs {
  play(() => {
    Shortlist { id, ann, bo, cy, .. } = office.with_teapot()
    change_price(ann, id, 85)
    tab = bo.open_tab("/collections/{id}")
    expect not has_notice(tab)

    change_price(ann, id, 70)
    tab.reload()
    expect tab.is_visible("$30.00") and has_notice(tab)
    borrowed = cy.open_tab("/collections/{id}", browser: "borrowed")
    expect borrowed.is_visible("$10.00") and has_notice(borrowed)
    tab.click("Mark as paid")
    expect tab.is_visible("1 of 3 paid") and not has_notice(tab)
  })
}

test "so does a second choice, even of the same gift at the same price" with scenarios, test_tabs {
  play(() => {
    Shortlist { id, ann, bo, cy, .. } = office.with_teapot()
    office.undo(ann, id)
    office.choose(ann, id, "Teapot")
    for person in [bo, cy] { expect has_notice(person.open_tab("/collections/{id}")) }
  })
}
