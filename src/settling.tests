// What people have paid so far, and how they settle up when plans change.
import test_tabs { css }
import server/scenarios
import ./main { play }
import ./office { Shortlist, paid_so_far }
import ./payments

test "a marked share is what you've paid so far, until you unmark it" with scenarios {
  play(() => {
    Shortlist { id, ann, bo, cy, di, .. } = office.with_two_paid()
    expect paid_so_far([ann, bo, cy, di], id) == [none, 37.50, 10, none]
    office.unmark(bo, id)
    expect paid_so_far([ann, bo, cy, di], id) == [none, none, 10, none]
  })
}

test "saying that you have it all back erases your record and your mark, after a question"
    with scenarios, test_tabs {
  play(() => {
    Shortlist { id, bo, cy, .. } = office.with_two_paid()
    tab = bo.open_tab("/collections/{id}")
    tab.click("I have it all back")
    expect tab.has_text(css("dialog"), "Do you have all $37.50 back?")
    tab.click("Cancel")
    expect tab.texts(css(".paid-so-far")) == ["You've paid $37.50 so far."]

    tab.click("I have it all back")
    tab.click("Erase it")
    expect tab.is_visible("1 of 3 paid") and tab.is_visible("Pay Ann")
    expect tab.count(css(".paid-so-far")) == 0
    expect paid_so_far([bo, cy], id) == [none, 10]
  })
}
