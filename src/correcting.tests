// Telling the app about money that moved without a mark.
import test_tabs { BrowserTab, css }
import server/scenarios
import ./main { play }
import ./office { change_price, paid_so_far, Shortlist }
import ./settling { paid_earlier, told }

pub fn correct(tab: BrowserTab, amount: Str) {
  tab.click("Correct what I've paid")
  tab.type("Paid so far ($)", amount)
  tab.click("Save amount")
}

test "someone who paid before the price changed is asked for just the rest"
    with scenarios, test_tabs {
  play(() => {
    Shortlist { id, ann, bo, .. } = office.with_teapot()
    change_price(ann, id, 91)
    tab = bo.open_tab("/collections/{id}")
    correct(tab, "37.50")
    expect told(bo, id) == ["$40.00", "$37.50", "Pay Ann $2.50 more", "Pay Ann $2.50 more"]
    expect paid_earlier(ann, id) == [false, true, false, false]
    expect not ann.open_tab("/collections/{id}").has_text(css("body"), "37.50")

    tab.click("Mark as settled")
    expect paid_so_far([bo], id) == [40]
    tab.click("Unmark")
    expect paid_so_far([bo], id) == [37.50]
  })
}

test "a refund that wasn't marked isn't offered again, and a correction clears a mark"
    with scenarios, test_tabs {
  play(() => {
    Shortlist { id, ann, bo, .. } = office.with_teapot()
    office.pay(bo, id)
    change_price(ann, id, 70)
    change_price(ann, id, 72)
    tab = bo.open_tab("/collections/{id}")
    correct(tab, "30")
    expect tab.is_visible("Pay Ann $1.00 more")
    tab.click("Mark as settled")
    expect tab.is_visible("1 of 3 paid")
    correct(tab, "45")
    expect tab.is_visible("0 of 3 paid") and tab.is_visible("Get $14.00 back from Ann")
  })
}
