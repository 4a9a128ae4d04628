// Changing the price of the chosen gift.
import calls { Seen }
import tasks
import test_tabs { BrowserTab, css }
import server/scenarios { checkpoint, kill, start, wait }
import ./choosing
import ./gifts
import ./inbox
import ./main { play }
import ./office { change_price, paid_so_far, Office }
import ./payments
import ./screens { paid_earlier_labels, told }

test "a higher price asks for the difference, and unmarking puts back the earlier record"
    with scenarios, test_tabs {
  play(() => {
    Office { id, ann, bo, cy, di } = office.with_two_paid()
    change_price(ann, id, 91)
    expect told(ann, id) == ["$41.00", "Your share is $41.00"]
    expect told(bo, id) == ["$40.00", "$37.50", "Pay Ann $2.50 more", "Pay Ann $2.50 more"]
    expect told(cy, id) == ["$10.00", "$10.00", "Nothing more to pay", "Nothing more to pay"]
    expect di.open_tab("/collections/{id}").is_visible("0 of 3 paid")
    expect paid_earlier_labels(ann, id) == [false, true, true, false]
      and not paid_earlier_labels(di, id).has(true)

    for _ in 0..2 { office.pay(bo, id) }
    expect paid_so_far([bo], id) == [40]
    kill()
    start([])
    for _ in 0..2 { office.unmark(bo, id) }
    expect paid_so_far([bo], id) == [37.50]
  })
}

test "the share, the difference and a correction are in the collection's currency"
    with scenarios, test_tabs {
  play(() => {
    Office { id, ann, bo, .. } = office.with_shortlist(currency: :gbp)
    office.choose(ann, id, "Teapot")
    office.pay(bo, id)
    change_price(ann, id, 91)
    expect told(bo, id) == ["£40.00", "£37.50", "Pay Ann £2.50 more", "Pay Ann £2.50 more"]
    tab = bo.open_tab("/collections/{id}")
    tab.click("Correct what I've paid")
    expect tab.is_visible("Paid so far (£)")
  })
}

test "everyone else with a limit gets the same email, with no amounts" with scenarios {
  play(() => {
    Office { id, ann, .. } = office.with_two_paid()
    wait(20s)
    since = checkpoint()
    change_price(ann, id, 91)
    expect inbox.recipients(since) == ["Bo", "Cy"]
    for name in ["Bo", "Cy"] {
      email = inbox.emails(since, name)[0]
      expect email.subject == "The gift's price has changed"
      expect email.lines == [
        "Ann changed the price of “Teapot” for Priya. Please check your share, and mark it again:",
        "",
        "https://app.example/collections/{id}",
      ]
    }

    // The choice and that change were two of the six that can be sent at once.
    for turn in 0..20 {
      change_price(ann, id, if turn % 2 == 0 { 80 } else { 90 })
      wait(2s)
    }

    expect inbox.recipients(since) == List<Text>.filled(5, "Bo") + List<Text>.filled(5, "Cy")
  })
}

test "each lower price is settled against what's been paid so far" with scenarios, test_tabs {
  play(() => {
    Office { id, ann, bo, cy, .. } = office.with_shortlist()
    _ = office.add_gift(ann, id, "Lamp", 100.01)
    office.choose(ann, id, "Teapot")
    for person in [bo, cy] { office.pay(person, id) }
    change_price(ann, id, 70.01)
    expect office.shares([ann, bo, cy], id) == [30.01, 30, 10]
    expect told(bo, id)
      == ["$30.00", "$37.50", "Get $7.50 back from Ann", "Get $7.50 back from Ann"]
    office.pay(bo, id)

    change_price(ann, id, 24)
    expect office.shares([ann, bo, cy], id) == [8, 8, 8]
    expect told(bo, id)[2] == "Get $22.00 back from Ann"
      and told(cy, id)[2] == "Get $2.00 back from Ann"
    cy.send(Server.payments.erase_record(id))
    expect told(cy, id) == ["$8.00", "Pay Ann", "Your share is $8.00"]

    office.undo(ann, id)
    listed = bo.send(Server.gifts.list(id)).map(it => "{it.gift.idea.name} {it.gift.idea.price}")
    expect listed == ["Teapot 24.00", "Mug 30.00", "Lamp 100.01"]
  })
}

test "of two gifts that look alike, only the chosen one gets the new price" with scenarios {
  play(() => {
    Office { id, ann, .. } = office.with_shortlist()
    teapot = office.gift(ann, id, "Teapot")
    twin = office.add_gift(ann, id, "Teapot", 85)
    ann.send(Server.choosing.choose(id, Seen.of(twin)))
    change_price(ann, id, 91)
    expect ann.send(Server.gifts.list(id)).map(it => it.gift.id)[1..3] == [teapot.id, twin.id]
  })
}

test "a price that's refused, or the same, clears no mark and sends no email" with scenarios {
  play(() => {
    Office { id, ann, bo, .. } = office.with_two_paid()
    wait(20s)
    (since, choice_id) = (checkpoint(), office.choice_id(ann, id))
    expect change_price(ann, id, 100.01) fails e and e.message.contains("don't cover that price")
    expect change_price(bo, id, each(80, 85)) fails e and e.kind is :forbidden
    change_price(ann, id, 85)
    expect ann.send(Server.payments.progress(id)).paid_count == 2
    expect office.choice_id(ann, id) == choice_id and inbox.recipients(since) == []
  })
}

test "a request that was meant for an earlier price is refused, even if that price is back"
    with scenarios, test_tabs {
  play(() => {
    Office { id, ann, bo, cy, .. } = office.with_two_paid()
    stale = office.choice_id(ann, id)
    change_price(ann, id, 100)
    expect office.shares([ann, bo, cy], id) == [50, 40, 10]
    change_price(ann, id, 85)
    expect told(bo, id) == ["$37.50", "$37.50", "Nothing more to pay", "Nothing more to pay"]
    for (person, call) in [
      (bo, Server.payments.set_paid(id, Seen.of(stale), true)),
      (ann, Server.choosing.undo(id, stale)),
      (ann, Server.choosing.change_price(id, Seen.of(stale), 91)),
    ] {
      expect person.send(call) fails e and e.message.starts_with("The price has been changed")
    }

    expect ann.send(Server.payments.progress(id)).paid_count == 0
  })
}

test "a mark that races a new price records the share that was shown, or nothing" with scenarios {
  play(() => {
    Office { id, ann, bo, cy, .. } = office.with_two_paid()
    office.unmark(bo, id)
    shown = Seen.of(office.choice_id(ann, id))
    racers = [
      (bo, Server.payments.set_paid(id, shown, true)),
      (cy, Server.payments.erase_record(id)),
      (ann, Server.choosing.change_price(id, shown, 91)),
    ]

    simulate(only: [], () => {
      saved = tasks.map_index(3, i => racers[i].0.post_call(racers[i].1).status() == 200)
      expect saved[1] and saved[2] and ann.send(Server.payments.progress(id)).paid_count == 0
      expect paid_so_far([bo, cy], id) == [if saved[0] { 37.50 } else { none }, none]
    })
  })
}

test "a crash or a failing disk never parts a new price from the records" with scenarios {
  play(() => {
    Office { id, ann, bo, cy, .. } = office.with_two_paid()
    changing = Server.choosing.change_price(id, Seen.of(office.choice_id(ann, id)), 91)
    reply = simulate(() => ann.post_call(changing))
    progress = bo.send(Server.payments.progress(id))
    is_changed = progress.own_share?.amount == 40
    expect is_changed or reply.end is not :status(200)
    expect progress.paid_count == if is_changed { 0 } else { 2 }
    expect paid_so_far([bo, cy], id) == [37.50, 10]
  })
}

test "the organizer changes the price on the page, and nobody else is offered that"
    with scenarios, test_tabs {
  play(() => {
    Office { id, ann, bo, .. } = office.with_two_paid()
    office.pay(ann, id)
    (tab, other) = (ann.open_tab("/collections/{id}"), bo.open_tab("/collections/{id}"))
    expect not other.is_visible("Change price")
    tab.click("Change price")
    for (price, refusal) in [
      ("0", "Enter a price from 0.01"),
      ("100.01", "don't cover that price"),
    ] {
      tab.type("New price ($)", price)
      tab.click("Save price")
      expect tab.has_text(css("dialog"), refusal) and other.is_visible("Everyone has paid")
    }

    tab.type("New price ($)", "91")
    tab.set_network(each(:ok, :lost_reply(1)))
    tab.click("Save price")
    wait(45s)
    expect tab.count(css("dialog")) == 0 and tab.is_visible("Put in $3.50 more")
    expect other.texts(css(".chosen .price, .private h2")) == ["$91.00", "Pay Ann $2.50 more"]
    other.click("Mark as settled")
    expect other.texts(css(".paid-so-far strong")) == ["$40.00"]
  })
}

test "someone who went off to pay at one price doesn't mark another when they come back"
    with scenarios, test_tabs {
  play(() => {
    Office { id, ann, bo, .. } = office.with_two_paid()
    office.unmark(bo, id)
    tab = bo.open_tab("/collections/{id}")
    change_price(ann, id, 91)
    wait(2s)
    tab.click("Mark as paid")
    expect tab.has_text(css("body"), "this has changed since you opened it")
    expect paid_so_far([bo], id) == [none]
  })
}

test "a price of zero is refused by the server too" with scenarios {
  play(() => {
    Office { id, ann, .. } = office.with_two_paid()
    body = `{"id":"` + id + `","choice_id":"` + office.choice_id(ann, id) + `","price":0}`
    reply = ann.post("/_calls/choosing/change_price", body)
    expect reply.status() == 400 and reply.contains("Enter a price from 0.01")
    expect ann.send(Server.payments.progress(id)).paid_count == 2
  })
}

test "a question that was opened at an earlier price doesn't count for a later one"
    with scenarios, test_tabs {
  is_undo = each(false, true)
  play(() => {
    Office { id, ann, .. } = office.with_two_paid()
    tab = ann.open_tab("/collections/{id}")
    tab.click(if is_undo { "Undo this choice" } else { "Change price" })
    if not is_undo { tab.type("New price ($)", "91") }
    change_price(ann, id, 100)
    wait(2s)
    change_price(ann, id, 85)
    wait(2s)
    tab.click(if is_undo { "Undo it" } else { "Save price" })
    expect tab.texts(css(".chosen .price")) == ["$85.00"]
    expect tab.has_text(
      css("body"),
      if is_undo { "since you saw it" } else { "since you opened it" },
    )
  })
}

test "a price that was changed elsewhere stops the next save, and the page's own doesn't"
    with scenarios, test_tabs {
  is_own = each(false, true)
  play(() => {
    Office { id, ann, .. } = office.with_teapot()
    tab = ann.open_tab("/collections/{id}")
    if is_own { change_price_on(tab, "100") } else { change_price(ann, id, 100) }
    wait(2s)
    change_price_on(tab, "91")
    expect tab.texts(css(".chosen .price")) == [if is_own { "$91.00" } else { "$100.00" }]
    expect tab.has_text(css("body"), "since you opened it") == not is_own
  })
}

fn change_price_on(tab: BrowserTab, price: Str) {
  tab.click("Change price")
  tab.type("New price ($)", price)
  tab.click("Save price")
}
