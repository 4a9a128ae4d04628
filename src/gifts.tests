import test_tabs { css }
import server/scenarios { TestClient, becomes_true }
import ../share/money { Money }
import ./account { joined }
import ./collections { Details }
import ./group
import ./limits
import ./main { play }
import ./office { add_gift, Office, set_limit }
import ./payments

fn quotes(person: TestClient, id: Str) -> List<Quote> {
  person.send(Server.gifts.list(id)).map(listed => listed.quote)
}

fn between(low: Money, high: Money) -> Quote { :affordable(ledger.ShareRange { low, high }) }

test "each person is quoted their own range for each gift, cheapest first" with scenarios {
  play(() => {
    Office { id, ann, bo, cy, di } = office.with_limits()
    _ = add_gift(ann, id, "Hamper", 100.01)
    _ = add_gift(ann, id, "Teapot", 70.01)
    _ = add_gift(ann, id, "Blanket", 100)
    expect quotes(ann, id) == [between(23.33, 50), between(33.33, 50), :out_of_reach]
    expect quotes(bo, id) == [between(23.33, 40), between(33.33, 40), :out_of_reach]
    expect quotes(cy, id) == [between(10, 10), between(10, 10), :out_of_reach]
    expect quotes(di, id) == [:affordable(none), :affordable(none), :out_of_reach]
  })
}

test "the page shows a range, or one amount if its ends are equal" with scenarios, test_tabs {
  play(() => {
    Office { id, ann, bo, cy, di } = office.with_shortlist()
    _ = add_gift(ann, id, "Lamp", 100.01)
    for dollars in [10, 0] {
      set_limit(cy, id, Money.units(dollars * 100))
      tabs = [ann, bo, cy, di].map(person => person.open_tab("/collections/{id}"))
      shown = tabs.map(tab => tab.texts(css(".own-share")))
      expect shown[0] == ["You'd pay $10.00 to $30.00", "You'd pay $28.33 to $50.00"]
      expect shown[1] == ["You'd pay $10.00 to $30.00", "You'd pay $28.33 to $40.00"]
      expect shown[2] == ["You'd pay ${dollars}.00", "You'd pay ${dollars}.00"]
      expect shown[3].is_empty()
      for tab in tabs {
        expect tab.texts(css(".gift .status")) == ["Affordable", "Affordable", "Out of reach"]
        expect tab.has_text(css("main"), "the low figure, give or take a cent, unless others stop")
      }
    }
  })
}

fn all_replies(person: TestClient, id: Str) -> List<Text> {
  [
    person.post_call(Server.collections.mine()).body,
    person.post_call(Server.collections.overview(id)).body,
    person.post_call(Server.gifts.list(id)).body,
    person.post_call(Server.group.roster(id)).body,
    person.post_call(Server.limits.mine(id)).body,
    person.post_call(Server.payments.progress(id)).body,
  ]
}

test "a new limit that leaves the same gifts affordable changes nothing for others" with scenarios {
  play(() => {
    Office { id, ann, bo, cy, di } = office.with_shortlist()
    _ = add_gift(ann, id, "Lamp", 100.01)
    before = [ann, bo, di].map(person => all_replies(person, id))
    set_limit(cy, id, 0)
    expect [ann, bo, di].map(person => all_replies(person, id)) == before
  })
}

test "a choice gives exact shares of that gift, and the others keep their ranges" with scenarios {
  play(() => {
    Office { id, ann, bo, cy, di } = office.with_shortlist()
    _ = add_gift(ann, id, "Lamp", 100.01)
    office.choose(ann, id, "Mug")
    expect office.shares([ann, bo, cy, di], id) == [10, 10, 10]
    expect quotes(bo, id) == [between(10, 30), between(28.33, 40), :out_of_reach]

    office.undo(ann, id)
    office.choose(ann, id, "Teapot")
    expect office.shares([ann, bo, cy, di], id) == [37.50, 37.50, 10]
  })
}

test "a limit counts only in its own collection, while its owner is there" with scenarios {
  play(() => {
    Office { id, ann, bo, .. } = office.with_limits()
    other = bo.send(Server.collections.start(Details { recipient: "Omar" }, :usd))
    set_limit(bo, other, 500)
    _ = add_gift(ann, id, "Teapot", 70)
    bo.send(Server.group.leave(id))
    expect quotes(ann, id) == [:out_of_reach]
  })
}

test "only the organizer changes the gifts, and there's room for twelve" with scenarios {
  play(() => {
    Office { id, ann, bo, .. } = office.gathered()
    teapot = add_gift(ann, id, "Teapot", 70)
    cheaper = office.edit_at("", teapot.idea, Idea { ..teapot.idea, price: 7 })
    expect bo.send(Server.gifts.add(id, teapot.idea)) fails e and e.kind is :forbidden
    expect bo.send(Server.gifts.update(id, teapot.id, cheaper)) fails e and e.kind is :forbidden
    expect bo.send(Server.gifts.remove(id, Seen.of(teapot))) fails e and e.kind is :forbidden

    for number in 2..=12 { _ = add_gift(ann, id, "Gift {number}", 5) }
    expect add_gift(ann, id, "One more", 5) fails e and e.message.contains("room for 12")
  })
}

test "the page shows what's affordable, and follows other people's limits"
    with scenarios, test_tabs {
  play(() => {
    Office { id, ann, bo, .. } = office.with_limits()
    _ = add_gift(ann, id, "Hamper", 125)
    _ = add_gift(ann, id, "Teapot", 70)
    _ = add_gift(ann, id, "Book", 24)
    tab = bo.open_tab("/collections/{id}")
    expect tab.texts(css(".gift h3")) == ["Book", "Teapot", "Hamper"]
    expect tab.texts(css(".gift .price")) == ["$24.00", "$70.00", "$125.00"]
    expect tab.texts(css(".gift .status")) == ["Affordable", "Affordable", "Out of reach"]
    expect tab.texts(css(".own-share strong")) == ["$8.00 to $24.00", "$23.33 to $40.00"]
    expect tab.is_visible("The group can afford 2 of 3 so far.") and not tab.is_visible("Add idea")

    set_limit(ann, id, 75)
    expect becomes_true(5s, () => tab.is_visible("The group can afford 3 of 3 so far."))
    expect tab.texts(css(".own-share strong")) == ["$8.00 to $24.00", "$23.33 to $40.00", "$40.00"]
  })
}

test "the organizer adds, edits and removes an idea" with scenarios, test_tabs {
  play(() => {
    ann = joined("Ann")
    id = ann.send(Server.collections.start(Details { recipient: "Priya" }, :eur))
    tab = ann.open_tab("/collections/{id}")
    tab.type("Gift", "Teapot")
    tab.type("Price (€)", "0")
    tab.type("Link (optional)", "javascript:alert(1)")
    tab.click("Add idea")
    expect tab.is_visible("Enter a price from 0.01 to 100,000.")
    expect tab.is_visible("Paste an address that begins with https://.")
    tab.type("Price (€)", "70")
    tab.type("Link (optional)", "https://shop.example/teapot")
    tab.click("Add idea")
    expect tab.attribute("Teapot", "href") == "https://shop.example/teapot"
      and tab.value("Gift") == ""

    tab.click("More for Teapot")
    tab.click("Edit")
    tab.type("Price (€)", "64.5")
    tab.click("Save")
    expect tab.texts(css(".gift .price")) == ["€64.50"]

    tab.click("More for Teapot")
    tab.click("Remove")
    tab.click("Remove it")
    expect tab.count(css(".gift")) == 0
  })
}

test "each person has one heart, which they can move or take back" with scenarios, test_tabs {
  play(() => {
    Office { id, ann, bo, .. } = office.gathered()
    _ = add_gift(ann, id, "Book", 24)
    ann.send(Server.gifts.set_favorite(id, add_gift(ann, id, "Teapot", 70).id))
    tab = bo.open_tab("/collections/{id}")
    tab.click("Teapot is my favorite")
    expect tab.texts(css(".heart")) == ["0", "2"]
    tab.click("Book is my favorite")
    expect tab.texts(css(".heart")) == ["1", "1"]
    expect tab.attribute("Teapot is my favorite", "aria-pressed") == "false"
    tab.click("Book is my favorite")
    expect tab.texts(css(".heart")) == ["0", "1"]
  })
}

fn hearts(person: TestClient, id: Str) -> List<Text> {
  person.open_tab("/collections/{id}").texts(css(".gift h3, .heart"))
}

test "hearts outlast a choice, and go with their owner or their gift" with scenarios, test_tabs {
  play(() => {
    Office { id, ann, bo, cy, di } = office.with_shortlist()
    (mug, teapot) = (office.gift(ann, id, "Mug"), office.gift(ann, id, "Teapot"))
    for person in [bo, cy] { person.send(Server.gifts.set_favorite(id, teapot.id)) }
    di.send(Server.gifts.set_favorite(id, mug.id))
    office.choose(ann, id, "Teapot")
    office.change_price(ann, id, 91)
    office.undo(ann, id)
    expect hearts(ann, id) == ["Mug", "1", "Teapot", "2"]

    cy.send(Server.group.leave(id))
    ann.send(Server.gifts.remove(id, Seen.of(mug)))
    _ = add_gift(ann, id, "Mug", 30)
    expect hearts(ann, id) == ["Mug", "0", "Teapot", "1"]
  })
}

test "someone with a high limit can't read off the others' as they answer"
    with scenarios, test_tabs {
  play(() => {
    Office { id, ann, bo, cy, .. } = office.gathered()
    _ = add_gift(ann, id, "Bike", 500)
    set_limit(ann, id, 1_000)
    tab = ann.open_tab("/collections/{id}")
    set_limit(bo, id, 5)
    tab.reload()
    expect tab.texts(css(".own-share strong")) == ["$250.00 to $500.00"]
    set_limit(cy, id, 20)
    tab.reload()
    expect tab.texts(css(".own-share strong")) == ["$166.66 to $500.00"]
  })
}
