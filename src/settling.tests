// What people have paid so far, and how they settle up when plans change.
import test_tabs { css }
import server/scenarios { stored_rows, wait }
import ./collections
import ./group
import ./main { play }
import ./office { Office, paid_so_far }
import ./payments
import ./people { disable }
import ./screens { has_refund_warning, paid_earlier_labels, told }

test "a marked share is what you've paid so far, until you unmark it" with scenarios {
  play(() => {
    Office { id, ann, bo, cy, di } = office.with_two_paid()
    expect paid_so_far([ann, bo, cy, di], id) == [none, 37.50, 10, none]
    office.unmark(bo, id)
    expect paid_so_far([ann, bo, cy, di], id) == [none, none, 10, none]
  })
}

test "saying that you have it all back erases your record and your mark, after a question"
    with scenarios, test_tabs {
  play(() => {
    Office { id, bo, cy, .. } = office.with_two_paid()
    tab = bo.open_tab("/collections/{id}")
    tab.click("I have it all back")
    expect tab.has_text(css("dialog"), "Do you have all $37.50 back?")
    tab.click("Cancel")
    expect tab.texts(css(".paid-so-far")) == ["You've paid $37.50 so far."]

    tab.click("I have it all back")
    tab.click("Erase it")
    expect tab.is_visible("1 of 3 paid") and tab.is_visible("Pay Ann")
    expect tab.count(css(".paid-so-far")) == 0
    expect paid_so_far([bo, cy], id) == [none, 10]
  })
}

test "an undo clears the marks and keeps the records, and any limit can then be set"
    with scenarios, test_tabs {
  play(() => {
    Office { id, ann, bo, cy, di } = office.with_two_paid()
    organizer = ann.open_tab("/collections/{id}")
    for label in ["Undo this choice", "Undo it"] { organizer.click(label) }
    expect organizer.count(css(".paid-so-far")) == 0
    expect ann.send(Server.payments.progress(id)).paid_count == 0

    tab = bo.open_tab("/collections/{id}")
    tab.type("Your limit", "20")
    tab.click("Save limit")
    expect tab.has_text(css("main"), "You won't be asked for more than $20.00")
    expect tab.texts(css(".paid-so-far")) == ["You've paid $37.50 so far."]
    expect paid_so_far([ann, bo, cy, di], id) == [none, 37.50, 10, none]
  })
}

test "when a gift is called off, a record keeps its owner in and the collection open"
    with scenarios, test_tabs {
  play(() => {
    Office { id, ann, bo, .. } = office.with_two_paid()
    office.undo(ann, id)
    editor = ann.open_tab("/collections/{id}/edit")
    expect editor.is_disabled("Delete this collection")
    expect editor.has_text(css("main"), "You can once everyone who paid earlier has their money")
    deleting = Server.collections.delete(id)
    expect ann.send(deleting) fails e and e.message.starts_with("Give back what people paid")
    for name in ["Bo", "Cy"] {
      removing = Server.group.remove(id, office.person_id(ann, id, name), will_refund: true)
      expect ann.send(removing) fails e
        and e.message.contains("ask them to say “I have it all back”")
    }

    tab = bo.open_tab("/collections/{id}")
    for label in ["Leave this collection", "Leave"] { tab.click(label) }
    expect tab.has_text(css("body"), "say “I have it all back” before you leave")
    for label in ["I have it all back", "Erase it", "Leave this collection", "Leave"] {
      tab.click(label)
    }

    expect tab.address() == "/"
    expect ann.send(deleting) fails e and e.kind is :forbidden

    disable("Cy")
    expect ann.send(deleting) fails e and e.kind is :forbidden
    organizer = ann.open_tab("/collections/{id}")
    organizer.click("Remove Cy")
    expect organizer.has_text(css("dialog"), "return their money by hand")
    organizer.click("Remove")
    wait(2s)
    for label in ["Delete this collection", "Delete it"] { editor.click(label) }
    expect editor.address() == "/" and stored_rows("paid_earlier").is_empty()
  })
}

test "when a gift sells out, what was paid for it counts toward the next"
    with scenarios, test_tabs {
  play(() => {
    Office { id, ann, bo, cy, di } = office.with_two_paid()
    office.undo(ann, id)
    office.set_limit(bo, id, 20)
    office.set_limit(di, id, 30)
    _ = office.add_gift(ann, id, "Vase", 100)
    office.choose(ann, id, "Vase")
    expect told(ann, id) == ["$40.00", "Your share is $40.00"]
    expect told(bo, id)
      == ["$20.00", "$37.50", "Get $17.50 back from Ann", "Get $17.50 back from Ann"]
    expect told(cy, id) == ["$10.00", "$10.00", "Nothing more to pay", "Nothing more to pay"]
    expect told(di, id) == ["$30.00", "Pay Ann", "Your share is $30.00"]
  })
}

test "whoever might ask the organizer for a refund is warned of what that shows"
    with scenarios, test_tabs {
  play(() => {
    Office { id, ann, bo, cy, .. } = office.with_two_paid()
    office.pay(ann, id)
    office.undo(ann, id)
    expect [ann, bo].map(it => has_refund_warning(it.open_tab("/collections/{id}")))
      == [false, true]

    office.choose(ann, id, "Mug")
    for path in ["/", "/collections/{id}"] {
      expect [ann, bo, cy].map(it => has_refund_warning(it.open_tab(path))) == [false, true, false]
    }

    expect told(ann, id) == ["$10.00", "$37.50", "Take $27.50 back", "Take $27.50 back"]
  })
}

test "a record of zero is a record like any other" with scenarios, test_tabs {
  play(() => {
    Office { id, ann, cy, .. } = office.with_shortlist()
    office.set_limit(cy, id, 0)
    office.choose(ann, id, "Teapot")
    office.pay(cy, id)
    office.undo(ann, id)
    expect not has_refund_warning(cy.open_tab("/collections/{id}"))
    expect cy.send(Server.group.leave(id)) fails e and e.message.contains("I have it all back")
    expect ann.send(Server.collections.delete(id)) fails e and e.kind is :forbidden

    office.set_limit(cy, id, 5)
    office.choose(ann, id, "Teapot")
    expect told(cy, id) == ["$5.00", "$0.00", "Pay Ann $5.00 more", "Pay Ann $5.00 more"]
  })
}

test "with a record and no mark, the button says settled, whatever the difference is"
    with scenarios, test_tabs {
  play(() => {
    Office { id, ann, bo, cy, .. } = office.with_two_paid()
    office.change_price(ann, id, 91)
    tabs = [ann, bo, cy].map(person => person.open_tab("/collections/{id}"))
    expect tabs.flat_map(tab => tab.texts(css(".private button.primary")))
      == ["Mark as paid", "Mark as settled", "Mark as settled"]

    // Cy's share is now zero, and he has 10 to get back.
    office.undo(ann, id)
    office.set_limit(cy, id, 0)
    office.set_limit(bo, id, 50)
    office.choose(ann, id, "Teapot")
    tab = cy.open_tab("/collections/{id}")
    expect tab.texts(css(".private button.primary")) == ["Mark as settled"]
    for label in ["I have it all back", "Erase it"] { tab.click(label) }
    expect tab.texts(css(".private button.primary")) == ["Mark as done"]
  })
}

test "a record isn't erased after a question that didn't mention the money"
    with scenarios, test_tabs {
  play(() => {
    Office { id, ann, .. } = office.with_two_paid()
    office.undo(ann, id)
    tab = ann.open_tab("/collections/{id}")
    tab.click("Remove Cy")
    disable("Cy")
    wait(2s)
    tab.click("Remove")
    expect tab.has_text(css("body"), "Their money has to be returned by hand.")
    expect paid_earlier_labels(ann, id) == [false, true, true, false]
  })
}

test "only the organizer sees who has a record and no mark, with or without a gift"
    with scenarios, test_tabs {
  play(() => {
    Office { id, ann, bo, di, .. } = office.with_two_paid()
    expect paid_earlier_labels(ann, id) == [false, false, false, false]
    office.undo(ann, id)
    expect paid_earlier_labels(ann, id) == [false, true, true, false]
    office.choose(ann, id, "Mug")
    office.pay(bo, id)
    expect paid_earlier_labels(ann, id) == [false, false, true, false]
    for person in [bo, di] {
      expect person.send(Server.group.roster(id)).people.all(it => it.paid_earlier is none)
    }
  })
}

// Ann and Bo have marked their shares, and Cy was disabled before he did.
fn with_one_disabled() -> Office {
  team = office.with_teapot()
  for person in [team.ann, team.bo] { office.pay(person, team.id) }
  disable("Cy")
  team
}

test "when someone never pays, the others settle up without them" with scenarios, test_tabs {
  play(() => {
    Office { id, ann, bo, .. } = with_one_disabled()
    expect office.change_price(ann, id, 80) fails e
      and e.message.starts_with("Cy's account is disabled")
      and e.message.ends_with("Undo the choice, and remove them first.")
    office.undo(ann, id)
    ann.send(Server.group.remove(id, office.person_id(ann, id, "Cy")))
    office.choose(ann, id, "Teapot")
    expect told(ann, id) == ["$45.00", "$37.50", "Put in $7.50 more", "Put in $7.50 more"]
    expect told(bo, id) == ["$40.00", "$37.50", "Pay Ann $2.50 more", "Pay Ann $2.50 more"]
    for person in [ann, bo] {
      expect ann.send(Server.collections.delete(id)) fails e
        and e.message.contains("marked as paid")
      office.pay(person, id)
    }

    expect stored_rows("paid_earlier").size == 2
    ann.send(Server.collections.delete(id))
    expect stored_rows("paid_earlier").is_empty() and stored_rows("payments").is_empty()
  })
}

test "a disabled account's record can't be removed while a gift is chosen" with scenarios {
  play(() => {
    Office { id, ann, .. } = office.with_two_paid()
    office.undo(ann, id)
    office.choose(ann, id, "Teapot")
    disable("Cy")
    expect ann.send(
      Server.group.remove(id, office.person_id(ann, id, "Cy"), will_refund: true)
    ) fails e and e.message.contains("has to stay")
  })
}
