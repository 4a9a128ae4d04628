import test_tabs { css }
import server/scenarios { wait }
import ./account { joined }
import ./group
import ./main { play }
import ./office { Office, set_limit }

test "a contributor names a limit, and others see only that they've answered"
    with scenarios, test_tabs {
  play(() => {
    Office { id, ann, bo, .. } = office.gathered()
    tab = bo.open_tab("/collections/{id}")
    for (typed, shown) in [("17.5", "$17.50"), ("0", "$0.00")] {
      tab.type("Your limit", typed)
      tab.click("Save limit")
      expect tab.texts(css(".private strong")) == [shown]
    }

    organizer = ann.open_tab("/collections/{id}")
    expect organizer.is_visible("1 of 4 answered")
    expect organizer.texts(css(".people .badge"))
      == ["Thinking", "Answered", "Thinking", "Thinking"]
    expect organizer.value("Your limit") == ""
  })
}

test "a limit that isn't an amount is explained, and isn't saved" with scenarios, test_tabs {
  play(() => {
    Office { id, bo, .. } = office.gathered()
    tab = bo.open_tab("/collections/{id}")
    for (typed, message) in [
      ("-5", "Enter an amount from 0 to 100,000."),
      ("100000.01", "Enter an amount from 0 to 100,000."),
      ("1.005", "Enter a plain number such as 1.50, with at most 2 decimal places."),
      ("", "Enter an amount. Zero is fine."),
    ] {
      tab.type("Your limit", typed)
      tab.click("Save limit")
      expect tab.is_visible(message)
    }

    expect bo.send(Server.limits.mine(id)) is none
  })
}

test "a request that arrives late doesn't raise a limit that has since been lowered"
    with scenarios, test_tabs {
  play(() => {
    Office { id, bo, .. } = office.gathered()
    tab = bo.open_tab("/collections/{id}")
    tab.type("Your limit", "50")
    tab.set_network(:late_request(5s))
    tab.click("Save limit")
    set_limit(bo, id, 10)
    wait(20s)
    expect bo.send(Server.limits.mine(id)) == 10
  })
}

test "a limit that's raised and lowered on a phone stays low when the laptop reconnects"
    with scenarios, test_tabs {
  play(() => {
    Office { id, bo, .. } = office.with_limits()
    laptop = bo.open_tab("/collections/{id}")
    laptop.type("Your limit", "50")
    laptop.set_network(:offline)
    laptop.click("Save limit")
    set_limit(bo, id, 50)
    wait(10s)
    set_limit(bo, id, 40)
    laptop.set_network(:ok)
    wait(20s)
    expect bo.send(Server.limits.mine(id)) == 40
  })
}

test "a stranger can't name a limit, and someone who leaves takes theirs along" with scenarios {
  play(() => {
    Office { id, ann, bo, .. } = office.gathered()
    expect joined("Mal").send(Server.limits.set(id, Edit<Limit?>.of(none, 5))) fails e
      and e.kind is :not_found

    set_limit(bo, id, 10)
    bo.send(Server.group.leave(id))
    office.join(bo, ann, id)
    expect bo.send(Server.limits.mine(id)) is none
  })
}

test "everyone is warned before they answer" with scenarios, test_tabs {
  play(() => {
    Office { id, ann, bo, .. } = office.gathered()
    tab = bo.open_tab("/collections/{id}")
    for number in 0..12 {
      expect tab.has_text(css(".private"), "what's affordable")
      set_limit(office.newcomer(ann, id, "person{number}"), id, 5)
      tab.reload()
    }

    tab.click("How is it split?")
    expect tab.has_text(css("dialog"), "could work it out")
  })
}

test "a newcomer's limit can't be read off another's range, and they're warned"
    with scenarios, test_tabs {
  play(() => {
    Office { id, ann, bo, di, .. } = office.with_limits()
    for person in [di, office.newcomer(ann, id, "Ed")] { set_limit(person, id, 20) }
    _ = office.add_gift(ann, id, "Bike", 400)
    set_limit(bo, id, 400)
    watcher = bo.open_tab("/collections/{id}")
    expect watcher.texts(css(".own-share strong")) == ["$80.00 to $400.00"]

    flo = office.newcomer(ann, id, "Flo")
    set_limit(flo, id, 7.50)
    wait(2s)
    expect watcher.texts(css(".own-share strong")) == ["$66.66 to $400.00"]
    expect flo.open_tab("/collections/{id}").has_text(
      css(".private"),
      "many limits or prices to see what's affordable, or from their share of a chosen gift",
    )
  })
}
