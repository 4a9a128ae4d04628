// A page keeps sending a request through an outage. Meanwhile its user may do the same thing on
// their phone, and then take it back. Everything then looks as it did when the page asked.
import test_tabs { BrowserTab, css }
import server/scenarios { TestClient, wait }
import ./collections
import ./group
import ./limits
import ./main { play }
import ./office { Office, set_limit }
import ./payments
import ./screens { correct }

// Each decision that changes what someone owes, or whether they've paid it.
type Decision =
  | raise_limit
  | first_limit
  | leave
  | remove
  | choose
  | change_price
  | undo
  | mark
  | unmark
  | correct_record
  | erase_record

fn set_up(decision: Decision) -> Office {
  if decision is :first_limit { return office.gathered() }
  team = office.with_teapot()
  if decision is :unmark | :erase_record { office.pay(team.bo, team.id) }
  if decision is :raise_limit | :leave | :remove | :choose { office.undo(team.ann, team.id) }
  team
}

fn press(tab: BrowserTab, decision: Decision) {
  if decision is :raise_limit | :first_limit { tab.type("Your limit", "50") }
  if decision is :change_price {
    tab.click("Change price")
    tab.type("New price ($)", "91")
  }

  if decision is :correct_record {
    tab.click("Correct what I've paid")
    tab.type("Paid so far ($)", "5")
  }

  for label in buttons(decision) { tab.click(label) }
}

table buttons(decision: Decision) -> List<Text> {
  :raise_limit or :first_limit => ["Save limit"]
  :leave                       => ["Leave this collection", "Leave"]
  :remove                      => ["Remove Bo", "Remove"]
  :choose                      => ["Choose Teapot", "Choose it"]
  :change_price                => ["Save price"]
  :undo                        => ["Undo this choice", "Undo it"]
  :mark                        => ["Mark as paid"]
  :unmark                      => ["Unmark"]
  :correct_record              => ["Save amount"]
  :erase_record                => ["I have it all back", "Erase it"]
}

fn make_and_take_back(team: Office, decision: Decision) {
  Office { id, ann, bo, .. } = team
  match decision {
    :raise_limit => {
      set_limit(bo, id, 50)
      set_limit(bo, id, 40)
    }
    :first_limit => {
      set_limit(bo, id, 50)
      bo.send(Server.group.leave(id))
      office.join(bo, ann, id)
    }
    :leave => {
      bo.send(Server.group.leave(id))
      office.join(bo, ann, id)
      set_limit(bo, id, 40)
    }
    :remove => {
      ann.send(Server.group.remove(id, office.person_id(ann, id, "Bo")))
      office.join(bo, ann, id)
      set_limit(bo, id, 40)
    }
    :choose => {
      office.choose(ann, id, "Teapot")
      office.undo(ann, id)
    }
    :change_price => {
      office.change_price(ann, id, 91)
      office.change_price(ann, id, 85)
    }
    :undo => {
      office.undo(ann, id)
      office.choose(ann, id, "Teapot")
    }
    :correct_record => {
      bo.send(Server.payments.correct_record(id, 5))
      bo.send(Server.payments.erase_record(id))
    }
    :erase_record => {
      bo.send(Server.payments.erase_record(id))
      office.pay(bo, id)
    }
    :mark => {
      office.pay(bo, id)
      office.unmark(bo, id)
    }
    :unmark => {
      office.unmark(bo, id)
      office.pay(bo, id)
    }
  }
}

fn all_that_is_owed(person: TestClient, id: Str) -> List<Text> {
  [
    person.post_call(Server.collections.overview(id)).body,
    person.post_call(Server.limits.mine(id)).body,
    person.post_call(Server.payments.progress(id)).body,
  ]
}

test "a request that was held up never overrules its sender's later decision"
    with scenarios, test_tabs {
  decision = each(Decision.all)
  play(() => {
    team = set_up(decision)
    sender = if decision is :remove | :choose | :change_price | :undo { team.ann } else { team.bo }
    laptop = sender.open_tab("/collections/{team.id}")
    laptop.set_network(:offline)
    press(laptop, decision)
    make_and_take_back(team, decision)
    wanted = all_that_is_owed(team.bo, team.id)

    laptop.set_network(:ok)
    wait(20s)
    expect all_that_is_owed(team.bo, team.id) == wanted
    reason = if decision is :change_price | :undo {
      "undone since you saw it"
    } else {
      "this one wasn't saved"
    }

    expect laptop.has_text(css("body"), reason)
  })
}

test "a deletion that was held up doesn't erase a choice that was made and paid meanwhile"
    with scenarios, test_tabs {
  play(() => {
    team = set_up(:choose)
    laptop = team.ann.open_tab("/collections/{team.id}/edit")
    laptop.set_network(:offline)
    for label in ["Delete this collection", "Delete it"] { laptop.click(label) }
    office.choose(team.ann, team.id, "Teapot")
    for person in [team.ann, team.bo, team.cy] { office.pay(person, team.id) }

    laptop.set_network(:ok)
    wait(20s)
    expect team.bo.send(Server.payments.progress(team.id)).paid_count == 3
    expect laptop.has_text(css("body"), "this one wasn't saved")
  })
}

test "an undo or a new price that was held up doesn't clear a mark that its sender made meanwhile"
    with scenarios, test_tabs {
  decision = each(Decision.undo, :change_price)
  play(() => {
    team = set_up(decision)
    laptop = team.ann.open_tab("/collections/{team.id}")
    laptop.set_network(:offline)
    press(laptop, decision)
    office.pay(team.ann, team.id)

    laptop.set_network(:ok)
    wait(20s)
    expect team.bo.send(Server.payments.progress(team.id)).paid_count == 1
    expect laptop.has_text(css("body"), "this one wasn't saved")
  })
}

test "a new price that was held up doesn't overrule saving the same one" with scenarios, test_tabs {
  play(() => {
    team = set_up(:change_price)
    laptop = team.ann.open_tab("/collections/{team.id}")
    laptop.set_network(:offline)
    press(laptop, :change_price)
    office.change_price(team.ann, team.id, 85)

    laptop.set_network(:ok)
    wait(20s)
    expect office.shares([team.ann], team.id) == [37.50]
    expect laptop.has_text(css("body"), "this one wasn't saved")
  })
}

test "a mark that was held up doesn't bring back a record that was erased meanwhile"
    with scenarios, test_tabs {
  play(() => {
    Office { id, ann, bo, .. } = office.with_teapot()
    office.pay(bo, id)
    office.change_price(ann, id, 91)
    laptop = bo.open_tab("/collections/{id}")
    laptop.set_network(:offline)
    laptop.click("Mark as settled")
    bo.send(Server.payments.erase_record(id))

    laptop.set_network(:ok)
    wait(20s)
    expect office.paid_so_far([bo], id) == [none]
    expect laptop.has_text(css("body"), "this one wasn't saved")
  })
}

test "a correction that was held up doesn't clear a mark that its sender made meanwhile"
    with scenarios, test_tabs {
  play(() => {
    team = office.with_two_paid()
    office.change_price(team.ann, team.id, 91)
    laptop = team.bo.open_tab("/collections/{team.id}")
    laptop.set_network(:offline)
    correct(laptop, "20")
    office.pay(team.bo, team.id)

    laptop.set_network(:ok)
    wait(20s)
    expect office.paid_so_far([team.bo], team.id) == [40]
    expect laptop.has_text(css("dialog"), "this one wasn't saved")
  })
}
