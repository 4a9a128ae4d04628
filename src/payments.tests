import calls { Seen }
import tasks
import test_tabs { css }
import server/scenarios { becomes_true, kill, start, wait }
import ./group
import ./main { play }
import ./office { choice_id, Office, pay }

test "each person gets their own share, which a restart doesn't change" with scenarios {
  play(() => {
    Office { id, ann, bo, cy, .. } = office.with_teapot()
    office.change_price(ann, id, 91)  // so that no two shares are the same
    pay(bo, id)
    pay(bo, id)
    kill()
    start([])
    seen = [ann, bo, cy].map(person => person.send(Server.payments.progress(id)))
    expect seen.map(it => it.own_share?.amount else 0) == [41, 40, 10]
    expect seen.map(it => it.own_share?.is_paid == true) == [false, true, false]
    expect seen.all(it => it.paid_count == 1 and it.share_count == 3)
  })
}

test "only the organizer is told who has paid" with scenarios {
  play(() => {
    Office { id, ann, bo, cy, .. } = office.with_teapot()
    pay(bo, id)
    expect ann.send(Server.group.roster(id)).people.map(it => it.has_paid == true)
      == [false, true, false, false]
    expect cy.send(Server.group.roster(id)).people.all(it => it.has_paid is none)
  })
}

test "someone who joins after the choice has nothing to pay" with scenarios {
  play(() => {
    Office { id, ann, .. } = office.with_teapot()
    late = office.newcomer(ann, id, "Ed")
    expect late.send(Server.payments.progress(id)).own_share is none
    expect pay(late, id) fails e and e.message == "You don't have a share in this gift."
  })
}

test "a payment for one choice doesn't count for the next" with scenarios {
  play(() => {
    Office { id, ann, bo, .. } = office.with_teapot()
    first = choice_id(ann, id)
    office.undo(ann, id)
    office.choose(ann, id, "Mug")
    expect bo.send(Server.payments.set_paid(id, Seen.of(first), true)) fails e
      and e.message.contains("undone since you saw it")
  })
}

test "someone who went off to pay one share doesn't mark another when they come back"
    with scenarios, test_tabs {
  is_hidden = each(true, false)
  play(() => {
    Office { id, ann, bo, .. } = office.with_shortlist()
    office.choose(ann, id, "Mug")
    tab = bo.open_tab("/collections/{id}")
    expect tab.texts(css(".amount")) == ["$10.00"]

    if is_hidden { tab.hide() }
    wait(1m)
    office.undo(ann, id)
    wait(1m)
    office.choose(ann, id, "Teapot")
    if is_hidden { tab.show() }
    wait(1s)
    tab.click("Mark as paid")
    expect ann.send(Server.payments.progress(id)).paid_count == 0
    expect tab.has_text(css("body"), "this has changed since you opened it")

    wait(1s)
    tab.click("Mark as paid")
    expect ann.send(Server.payments.progress(id)).paid_count == 1
  })
}

test "someone who watched the first choice being made marks their share at one press"
    with scenarios, test_tabs {
  play(() => {
    Office { id, ann, cy, .. } = office.with_shortlist()
    tab = cy.open_tab("/collections/{id}")
    office.choose(ann, id, "Mug")
    wait(2s)
    tab.click("Mark as paid")
    expect tab.is_visible("1 of 3 paid")
  })
}

test "a payment that races the undoing of the choice is either recorded or refused" with scenarios {
  play(() => {
    Office { id, ann, bo, .. } = office.with_teapot()
    undoing = Server.choosing.undo(id, choice_id(ann, id))
    paying = Server.payments.set_paid(id, Seen.of(choice_id(ann, id)), true)
    simulate(only: [], () => {
      replies =
        tasks.map_index(2, i => if i == 0 { bo.post_call(paying) } else { ann.post_call(undoing) })
      progress = bo.send(Server.payments.progress(id))
      expect replies[1].status() == 200 and progress.own_share is none and progress.paid_count == 0
      expect progress.paid_so_far == if replies[0].status() == 200 { 37.50 } else { none }
    })
  })
}

test "a payment that was confirmed outlasts a crash or a failing disk" with scenarios {
  play(() => {
    Office { id, ann, bo, .. } = office.with_teapot()
    paying = Server.payments.set_paid(id, Seen.of(choice_id(bo, id)), true)
    reply = simulate(() => bo.post_call(paying))
    if reply.end is not :status(200) { bo.send(paying) }
    expect ann.send(Server.payments.progress(id)).paid_count == 1
    office.undo(ann, id)
    expect office.paid_so_far([bo], id) == [37.50]
  })
}

test "a contributor sees their amount and marks it, even if the reply is lost"
    with scenarios, test_tabs {
  play(() => {
    Office { id, ann, bo, cy, .. } = office.with_teapot()
    (organizer, tab) = (ann.open_tab("/collections/{id}"), cy.open_tab("/collections/{id}"))
    expect organizer.texts(css(".amount")) == ["$37.50"]
    expect organizer.is_visible("That's $12.50 under your limit.")
    expect tab.texts(css(".amount")) == ["$10.00"]
      and tab.is_visible("That's the limit that you named.")

    tab.set_network(each(:ok, :lost_reply(1)))
    tab.click("Mark as paid")
    wait(45s)
    expect tab.is_visible("1 of 3 paid") and tab.count(css(".people .badge")) == 0
    expect tab.attribute(css("progress"), "value") == "1"
      and tab.attribute(css("progress"), "max") == "3"
    expect organizer.texts(css(".people .badge")) == ["Not yet", "Not yet", "Paid", "No share"]
    expect organizer.is_visible("Undo this choice") and not tab.is_visible("Undo this choice")

    tab.click("Unmark")
    expect tab.is_visible("0 of 3 paid")
    for person in [ann, bo, cy] { pay(person, id) }
    expect becomes_true(5s, () => tab.is_visible("Everyone has paid"))
  })
}

test "a share of zero looks like any other to the organizer" with scenarios, test_tabs {
  play(() => {
    Office { id, ann, bo, .. } = office.with_shortlist()
    office.set_limit(bo, id, 0)
    office.choose(ann, id, "Mug")
    (organizer, tab) = (ann.open_tab("/collections/{id}"), bo.open_tab("/collections/{id}"))
    expect tab.texts(css(".amount")) == ["$0.00"]
    expect organizer.texts(css(".people .badge")) == ["Not yet", "Not yet", "Not yet", "No share"]
    tab.click("Mark as done")
    expect becomes_true(5s, () => organizer.texts(css(".people .badge"))[1] == "Paid")
  })
}

test "the organizer can say how to pay after choosing" with scenarios, test_tabs {
  play(() => {
    Office { id, ann, bo, .. } = office.with_teapot()
    office.set_how_to_pay(ann, id, "The blue envelope")
    expect bo.open_tab("/collections/{id}").texts(css(".private h2, .private .note p"))
      == ["Pay Ann", "The blue envelope"]
  })
}

test "an unpaid share above zero says whom to pay, unless it's the organizer's"
    with scenarios, test_tabs {
  play(() => {
    Office { id, ann, bo, cy, di } = office.with_shortlist()
    office.set_limit(cy, id, 0)
    office.choose(ann, id, "Teapot")
    tabs = [ann, bo, cy, di].map(person => person.open_tab("/collections/{id}"))
    expect tabs.map(tab => tab.is_visible("Pay Ann")) == [false, true, false, false]
    tabs[1].click("Mark as paid")
    expect not tabs[1].is_visible("Pay Ann")
  })
}
