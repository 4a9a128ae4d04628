// Telling the app about money that moved without a mark.
import test_tabs { BrowserTab, css }
import server/scenarios { wait }
import ../share/money { Money }
import ./account { joined }
import ./collections
import ./group
import ./main { play }
import ./office { change_price, paid_so_far, Office }
import ./payments
import ./screens {
  both_screens, correct, has_notice, has_refund_warning, paid_earlier_labels, told,
}

test "someone who paid before the price changed is asked for just the rest"
    with scenarios, test_tabs {
  play(() => {
    Office { id, ann, bo, .. } = office.with_teapot()
    change_price(ann, id, 91)
    tab = bo.open_tab("/collections/{id}")
    correct(tab, "37.50")
    expect told(bo, id) == ["$40.00", "$37.50", "Pay Ann $2.50 more", "Pay Ann $2.50 more"]
    expect paid_earlier_labels(ann, id) == [false, true, false, false]
    expect not ann.open_tab("/collections/{id}").has_text(css("body"), "37.50")

    tab.click("Mark as settled")
    expect paid_so_far([bo], id) == [40]
    tab.click("Unmark")
    expect paid_so_far([bo], id) == [37.50]
  })
}

test "a refund that wasn't marked isn't offered again, and a correction clears a mark"
    with scenarios, test_tabs {
  play(() => {
    Office { id, ann, bo, .. } = office.with_teapot()
    office.pay(bo, id)
    change_price(ann, id, 70)
    change_price(ann, id, 72)
    tab = bo.open_tab("/collections/{id}")
    correct(tab, "30")
    expect tab.is_visible("Pay Ann $1.00 more")
    tab.click("Mark as settled")
    expect tab.is_visible("1 of 3 paid")
    correct(tab, "45")
    expect tab.is_visible("0 of 3 paid") and tab.is_visible("Get $14.00 back from Ann")
  })
}

test "an organizer who has paid for it all is told to take the rest back, with no warning"
    with scenarios, test_tabs {
  play(() => {
    Office { id, ann, .. } = office.with_teapot()
    correct(ann.open_tab("/collections/{id}"), "85")
    tabs = both_screens(ann, id)
    for tab in tabs {
      expect tab.is_visible("Take $47.50 back")
      expect not has_refund_warning(tab) and not has_notice(tab)
    }

    expect tabs[1].texts(css(".private button.primary")) == ["Mark as settled"]
    expect paid_earlier_labels(ann, id) == [true, false, false, false]
  })
}

test "a correction after an undo, even to zero, keeps its owner in and the collection open"
    with scenarios, test_tabs {
  amount = each("37.50", "0.00", "100000")
  play(() => {
    Office { id, ann, bo, .. } = office.with_teapot()
    office.undo(ann, id)
    tab = bo.open_tab("/collections/{id}")
    correct(tab, amount)
    expect paid_so_far([bo], id) == [Money.read(amount)]
    removing = Server.group.remove(id, office.person_id(ann, id, "Bo"))
    expect ann.send(removing) fails e and e.message.contains("I have it all back")
    expect ann.send(Server.collections.delete(id)) fails e and e.kind is :forbidden

    for label in ["I have it all back", "Erase it"] { tab.click(label) }
    ann.send(removing)
    ann.send(Server.collections.delete(id))
  })
}

test "an amount that's out of range, or has part of a cent, is refused" with scenarios, test_tabs {
  amount = each("-1", "1.005", "100000.01")
  play(() => {
    Office { id, bo, .. } = office.with_teapot()
    body = `{"id":"` + id + `","paid":` + amount + `}`
    expect bo.post("/_calls/payments/correct_record", body).status() == 400
    tab = bo.open_tab("/collections/{id}")
    correct(tab, amount)
    expect tab.count(css("dialog .field-error")) == 1
    expect paid_so_far([bo], id) == [none]
  })
}

test "only someone with a limit can correct, and only once there has been a choice"
    with scenarios, test_tabs {
  play(() => {
    Office { id, ann, bo, di, .. } = office.with_shortlist()
    correcting = Server.payments.correct_record(id, 5)
    expect bo.send(correcting) fails e and e.message.contains("nothing to correct")
    expect not bo.open_tab("/collections/{id}").is_visible("Correct what I've paid")

    office.choose(ann, id, "Teapot")
    if each(false, true) { office.undo(ann, id) }
    expect di.send(correcting) fails e and e.message.contains("nothing to correct")
    expect joined("Mal").send(correcting) fails e and e.kind is :not_found
    expect [ann, bo, di].map(
      person => person.open_tab("/collections/{id}").is_visible("Correct what I've paid")
    ) == [true, true, false]
  })
}

test "a new price or an undo doesn't stop a correction that's being typed or sent"
    with scenarios, test_tabs {
  (is_undo, is_sent) = (each(false, true), each(false, true))
  play(() => {
    Office { id, ann, bo, .. } = office.with_teapot()
    tab = bo.open_tab("/collections/{id}")
    tab.click("Correct what I've paid")
    tab.type("Paid so far ($)", "37.50")
    if is_sent {
      tab.set_network(:offline)
      tab.click("Save amount")
    }

    if is_undo { office.undo(ann, id) } else { change_price(ann, id, 91) }
    tab.set_network(:ok)
    wait(20s)
    if not is_sent { tab.click("Save amount") }
    expect tab.texts(css(".paid-so-far")) == ["You've paid $37.50 so far."]
    expect tab.count(css("dialog")) == 0
  })
}

// ## Real money
// These keep their own count of what Bo has handed over, whatever the app has been told.

table Change | price: Money? {
  lower      | 70
  same       | 85
  higher     | 91
  undo       | none
}

// Bo settles up if there's a gift, and may get round to marking that before Ann's next change.
data Turn { marks: Bool, change: Change }
type Turns = List<Turn> where it.size <= 4

fn amount_in(text: Str) -> Money? { Money.read(try (try text.cut('$').1).words().list().first()) }

fn shown(tab: BrowserTab, selector: Str) -> Money? {
  amount_in(try tab.texts(css(selector)).first())
}

// What the page tells Bo to hand over, which is negative for a refund.
fn asked(tab: BrowserTab) -> Money {
  instruction = tab.texts(css(".private h2")).join("")
  if instruction == "Pay Ann" { return shown(tab, ".amount") else panic("no share is shown") }
  amount = amount_in(instruction) else 0
  if instruction.starts_with("Get") { -amount } else { amount }
}

test "whoever checks their record and does as they're told has handed over just their share" (
  turns: Turns,
) with scenarios, test_tabs {
  set_time_limit(5m)
  play(() => {
    Office { id, ann, bo, .. } = office.with_teapot()
    tab = bo.open_tab("/collections/{id}")
    var handed_over: Money = 0
    for turn in turns {
      tab.reload()
      if (shown(tab, ".paid-so-far") else 0) != handed_over { correct(tab, "{handed_over}") }
      if office.shares([bo], id) is [share] {
        handed_over += asked(tab)
        expect handed_over == share
        if turn.marks { office.pay(bo, id) }
        if turn.change.price is some(price) {
          change_price(ann, id, price)
        } else {
          office.undo(ann, id)
        }
      } else {
        office.choose(ann, id, "Teapot")
      }
    }
  })
}
