// What people have paid so far, and how they settle up when plans change.
import test_tabs { css }
import server/scenarios
import ./collections
import ./group
import ./main { play }
import ./office { Shortlist, paid_so_far }
import ./payments

test "a marked share is what you've paid so far, until you unmark it" with scenarios {
  play(() => {
    Shortlist { id, ann, bo, cy, di, .. } = office.with_two_paid()
    expect paid_so_far([ann, bo, cy, di], id) == [none, 37.50, 10, none]
    office.unmark(bo, id)
    expect paid_so_far([ann, bo, cy, di], id) == [none, none, 10, none]
  })
}

test "saying that you have it all back erases your record and your mark, after a question"
    with scenarios, test_tabs {
  play(() => {
    Shortlist { id, bo, cy, .. } = office.with_two_paid()
    tab = bo.open_tab("/collections/{id}")
    tab.click("I have it all back")
    expect tab.has_text(css("dialog"), "Do you have all $37.50 back?")
    tab.click("Cancel")
    expect tab.texts(css(".paid-so-far")) == ["You've paid $37.50 so far."]

    tab.click("I have it all back")
    tab.click("Erase it")
    expect tab.is_visible("1 of 3 paid") and tab.is_visible("Pay Ann")
    expect tab.count(css(".paid-so-far")) == 0
    expect paid_so_far([bo, cy], id) == [none, 10]
  })
}

test "an undo clears the marks and keeps the records, and any limit can then be set"
    with scenarios, test_tabs {
  play(() => {
    Shortlist { id, ann, bo, cy, di, .. } = office.with_two_paid()
    organizer = ann.open_tab("/collections/{id}")
    for label in ["Undo this choice", "Undo it"] { organizer.click(label) }
    expect organizer.count(css(".paid-so-far")) == 0
    expect ann.send(Server.payments.progress(id)).paid_count == 0

    tab = bo.open_tab("/collections/{id}")
    tab.type("Your limit", "20")
    tab.click("Save limit")
    expect tab.has_text(css("main"), "You won't be asked for more than $20.00")
    expect tab.texts(css(".paid-so-far")) == ["You've paid $37.50 so far."]
    expect paid_so_far([ann, bo, cy, di], id) == [none, 37.50, 10, none]
  })
}

test "when a gift is called off, a record keeps its owner in and the collection open"
    with scenarios, test_tabs {
  play(() => {
    Shortlist { id, ann, bo, cy, .. } = office.with_two_paid()
    office.undo(ann, id)
    deleting = Server.collections.delete(id)
    expect ann.send(deleting) fails e and e.message.starts_with("Give back what people paid")
    for name in ["Bo", "Cy"] {
      expect ann.send(Server.group.remove(id, office.person_id(ann, id, name))) fails e
        and e.message.contains("ask them to say “I have it all back”")
    }

    tab = bo.open_tab("/collections/{id}")
    for label in ["Leave this collection", "Leave"] { tab.click(label) }
    expect tab.has_text(css("body"), "say “I have it all back” before you leave")
    for label in ["I have it all back", "Erase it", "Leave this collection", "Leave"] {
      tab.click(label)
    }

    expect tab.address() == "/"
    expect ann.send(deleting) fails e and e.kind is :forbidden
    cy.send(Server.payments.erase_record(id))
    ann.send(deleting)
  })
}
