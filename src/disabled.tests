// What a disabled account means for the collections that it's in.
import calls { Seen }
import test_tabs { css }
import server/scenarios { TestClient, becomes_true, checkpoint, kill, start, wait }
import ./account { signed_in }
import ./choosing
import ./group
import ./inbox
import ./main { play }
import ./office { Office }
import ./payments
import ./people { disable }
import ./screens { both_screens, has_notice, has_refund_warning }

test "no gift is chosen until someone whose account is disabled has been removed" with scenarios {
  play(() => {
    Office { id, ann, bo, .. } = office.with_shortlist()
    disable("Cy")
    choosing = Server.choosing.choose(id, Seen.of(office.gift(ann, id, "Teapot")))
    since = checkpoint()
    expect ann.send(choosing) fails e
      and e.message
        == "Cy's account is disabled, so their share would go unpaid. Remove them first."
    wait(1m)
    expect inbox.recipients(since) == []

    ann.send(Server.group.remove(id, office.person_id(ann, id, "Cy")))
    ann.send(choosing)
    expect office.shares([ann, bo], id) == [45, 40]
    wait(1m)
    expect inbox.recipients(since) == ["Bo"]
  })
}

test "the refusal names everyone with a limit who is disabled, until they're enabled"
    with scenarios {
  play(() => {
    Office { id, ann, cy, .. } = office.with_shortlist()
    office.set_limit(cy, id, 0)
    for name in ["Bo", "Cy", "Di"] { disable(name) }
    choosing = Server.choosing.choose(id, Seen.of(office.gift(ann, id, "Teapot")))
    expect ann.send(choosing) fails e
      and e.message.ends_with("disabled: Bo, Cy. Remove them first.")
    disable("Bo", is_disabled: false)
    expect ann.send(choosing) fails e and e.message.starts_with("Cy's account is disabled")
    disable("Cy", is_disabled: false)
    ann.send(choosing)
    expect office.shares([ann, signed_in("Bo"), signed_in("Cy")], id) == [45, 40, 0]
  })
}

test "only the organizer is shown whose account is disabled" with scenarios, test_tabs {
  play(() => {
    Office { id, ann, bo, .. } = office.with_shortlist()
    before = bo.post_call(Server.group.roster(id)).body
    disable("Cy")
    kill()
    start([])
    expect bo.post_call(Server.group.roster(id)).body == before
    expect not bo.open_tab("/collections/{id}").is_visible("Account disabled")

    tab = ann.open_tab("/collections/{id}")
    expect tab.texts(css(".people li")).map(row => row.contains("Account disabled"))
      == [false, false, true, false]
    tab.click("Choose Teapot")
    tab.click("Choose it")
    expect tab.has_text(css("body"), "Cy's account is disabled")
    disable("Cy", is_disabled: false)
    expect becomes_true(5s, () => not tab.is_visible("Account disabled"))
  })
}

test "disabling someone with no limit, or after the choice, changes no share"
    with scenarios, test_tabs {
  play(() => {
    Office { id, ann, bo, .. } = office.with_shortlist()
    disable("Di")
    office.choose(ann, id, "Teapot")
    tab = ann.open_tab("/collections/{id}")
    disable("Cy")
    wait(2s)
    expect tab.texts(css(".people li")).map(row => row.contains("Account disabled"))
      == [false, false, true, true]
    expect office.shares([ann, bo], id) == [37.50, 37.50]
    disable("Cy", is_disabled: false)
    expect office.shares([signed_in("Cy")], id) == [10]
  })
}

test "a disabled organizer's collection stays as it is" with scenarios {
  play(() => {
    Office { id, bo, cy, .. } = office.with_teapot()
    office.pay(bo, id)
    disable("Ann")
    office.pay(cy, id)
    expect office.shares([bo, cy], id) == [37.50, 10]
    expect bo.send(Server.payments.progress(id)).paid_count == 2
  })
}

// ## A disabled organizer

const hold_off = "Ann's account is disabled, so please hold off paying"

test "while the organizer is disabled, everyone is told to hold off paying"
    with scenarios, test_tabs {
  bo_marked = each(false, true)
  play(() => {
    Office { id, ann, bo, cy, di } = office.with_teapot()
    office.set_how_to_pay(ann, id, "The blue envelope")
    office.pay(cy, id)
    if bo_marked { office.pay(bo, id) }
    office.change_price(ann, id, 91)
    tabs = [bo, cy, di].flat_map(person => both_screens(person, id))
    before = tabs.map(tab => tab.screen())
    expect before[1].contains("Pay Ann") and before[1].contains("The blue envelope")

    disable("Cy")
    wait(3s)
    expect tabs[..2].map(tab => tab.screen()) == before[..2]
    disable("Ann")
    disable("Cy", is_disabled: false)
    wait(3s)
    cys_tabs = both_screens(signed_in("Cy"), id)
    for tab in tabs[..2] + cys_tabs + tabs[4..] {
      expect tab.is_visible(hold_off)
      expect not tab.screen().contains("Pay Ann") and not tab.screen().contains("envelope")
    }

    expect tabs[1].texts(css(".amount, .paid-so-far strong"))
      == if bo_marked { ["$40.00", "$37.50"] } else { ["$40.00"] }
    tabs[1].click(if bo_marked { "Mark as settled" } else { "Mark as paid" })
    expect tabs[1].is_visible("1 of 3 paid")
    office.unmark(bo, id)

    disable("Ann", is_disabled: false)
    wait(3s)
    for tab in tabs[..2] { tab.reload() }
    expect (tabs[..2] + cys_tabs + tabs[4..]).map(tab => tab.screen()) == before
  })
}

test "a refund from a disabled organizer still shows, and is still waiting for you"
    with scenarios, test_tabs {
  play(() => {
    Office { id, ann, bo, .. } = office.with_teapot()
    office.pay(bo, id)
    office.change_price(ann, id, 70)
    disable("Ann")
    tabs = both_screens(bo, id)
    for tab in tabs {
      expect tab.is_visible("Get $7.50 back from Ann") and tab.is_visible(hold_off)
      expect has_refund_warning(tab) and has_notice(tab)
    }

    expect tabs[0].texts(css("h2, h3")) == ["Waiting for you", "A gift for Priya"]
  })
}

// Everywhere that someone can stand in a collection.
type Situation =
  | no_limit
  | awaits_choice
  | no_share
  | owes
  | owes_nothing
  | owes_more
  | is_due_a_refund
  | is_even
  | has_marked
  | all_have_marked
  | paid_before_an_undo

// Returns the person who is in that situation.
fn arrange(team: Office, situation: Situation) -> TestClient {
  Office { id, ann, bo, cy, di } = team
  office.set_how_to_pay(ann, id, "The blue envelope")
  if situation is :owes_nothing { office.set_limit(bo, id, 0) }
  if situation is not :no_limit | :awaits_choice { office.choose(ann, id, "Mug") }
  match situation {
    :no_limit | :no_share => return di
    :awaits_choice | :owes | :owes_nothing => {}
    :owes_more => bo.send(Server.payments.correct_record(id, 4))
    :is_due_a_refund => bo.send(Server.payments.correct_record(id, 14))
    :is_even => bo.send(Server.payments.correct_record(id, 10))
    :has_marked => office.pay(bo, id)
    :all_have_marked => for person in [ann, bo, cy] { office.pay(person, id) }
    :paid_before_an_undo => {
      office.pay(bo, id)
      office.undo(ann, id)
    }
  }

  bo
}

test "wherever someone stands, no screen asks them to pay a disabled organizer"
    with scenarios, test_tabs {
  situation = each(Situation.all)
  play(() => {
    team = office.with_shortlist()
    tabs = both_screens(arrange(team, situation), team.id)
    kept = css("main :is(a.button, button, input, .amount, .paid-so-far)")
    before = tabs.map(tab => tab.texts(kept))
    disable("Ann")
    wait(3s)
    expect tabs.map(tab => tab.texts(kept)) == before
    for tab in tabs {
      expect tab.is_visible(hold_off)
      for words in ["Pay Ann", "How to pay", "envelope", "Your share is $"] {
        expect not tab.screen().contains(words)
      }
    }
  })
}
