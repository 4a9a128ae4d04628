import test_tabs { css, open_tab }
import server/scenarios { TestClient, anonymous, becomes_true }
import ./account { join_by_form, joined, signed_in }
import ./gifts
import ./ledger
import ./main { play }
import ./office { invite_code, Office }
import ./collections

fn names(person: TestClient, id: Str) -> List<Text> {
  person.send(Server.group.roster(id)).people.map(it => it.name)
}

test "a link lets people join once, and only the organizer is shown it" with scenarios {
  play(() => {
    Office { id, ann, bo, .. } = office.gathered()
    expect bo.send(Server.group.join(invite_code(ann, id))) == id
    expect names(bo, id) == ["Ann", "Bo", "Cy", "Di"]
    expect bo.send(Server.group.roster(id)).invite_code is none
    expect bo.send(Server.group.reset_link(id)) fails e and e.kind is :forbidden
  })
}

test "a collection's id is no use to a stranger, even an admin" with scenarios {
  play(() => {
    Office { id, ann, .. } = office.gathered()
    expect anonymous().send(Server.group.invitation(invite_code(ann, id))) fails e
      and e.kind is :signed_out
    for stranger in [joined("Priya"), signed_in("admin")] {
      expect stranger.send(Server.collections.overview(id)) fails e and e.kind is :not_found
      expect stranger.send(Server.group.roster(id)) fails e and e.kind is :not_found
      expect stranger.send(Server.group.join(id)) fails e and e.kind is :not_found
    }
  })
}

test "someone who is removed can't come back by the old link" with scenarios {
  play(() => {
    Office { id, ann, bo, cy, .. } = office.gathered()
    old_code = invite_code(ann, id)
    removing = Server.group.remove(id, office.person_id(ann, id, "Cy"))
    expect bo.send(removing) fails e and e.kind is :forbidden
    ann.send(removing)
    expect names(ann, id) == ["Ann", "Bo", "Di"]
    expect cy.send(Server.group.join(old_code)) fails e and e.message.contains("no longer works")
  })
}

test "anyone but the organizer can leave" with scenarios {
  play(() => {
    Office { id, ann, bo, .. } = office.gathered()
    bo.send(Server.group.leave(id))
    expect ann.send(Server.group.leave(id)) fails e and e.kind is :forbidden
    own_id = office.person_id(ann, id, "Ann")
    expect ann.send(Server.group.remove(id, own_id)) fails e and e.kind is :invalid
    expect names(ann, id) == ["Ann", "Cy", "Di"]
  })
}

test "a newcomer follows the link, makes an account, joins and leaves" with scenarios, test_tabs {
  play(() => {
    Office { id, ann, .. } = office.gathered()
    (organizer, path) = (ann.open_tab("/collections/{id}"), "/join/{invite_code(ann, id)}")
    organizer.click("Copy link")
    expect organizer.copied() is some(link) and link.starts_with("http") and link.ends_with(path)

    ed = open_tab(path, browser: "phone")
    join_by_form(ed, "Ed")
    expect ed.is_visible("Ann is collecting for Priya")
    ed.click("Count me in")
    expect ed.texts(css(".people .name")) == ["Ann", "Bo", "Cy", "Di", "Ed (you)"]
    expect not ed.is_visible("Copy link") and not ed.is_visible("Remove Bo")
    expect becomes_true(5s, () => organizer.is_visible("Remove Ed"))

    ed.click("Leave this collection")
    ed.click("Leave")
    expect ed.address() == "/" and names(ann, id) == ["Ann", "Bo", "Cy", "Di"]
  })
}

test "someone who follows the link again is offered the collection" with scenarios, test_tabs {
  play(() => {
    Office { id, ann, bo, .. } = office.gathered()
    tab = bo.open_tab("/join/{invite_code(ann, id)}")
    expect not tab.is_visible("Count me in")
    tab.click("Open the collection")
    expect tab.address() == "/collections/{id}"
  })
}

// A browser may refuse to copy it, as on plain http.
test "the organizer can reach the link itself with a keyboard" with scenarios, test_tabs {
  play(() => {
    Office { id, ann, .. } = office.gathered()
    tab = ann.open_tab("/collections/{id}")
    tab.press_in("Copy link", "shift+tab")
    expect tab.is_focused(css(".invite-link"))
    expect tab.value(css(".invite-link")).ends_with("/join/{invite_code(ann, id)}")
  })
}

test "the organizer replaces the link and removes someone on the page" with scenarios, test_tabs {
  play(() => {
    Office { id, ann, bo, .. } = office.gathered()
    (tab, old_code) = (ann.open_tab("/collections/{id}"), invite_code(ann, id))
    tab.click("New link")
    tab.click("Replace it")
    expect joined("Ed").open_tab("/join/{old_code}").has_text(css("h1"), "no longer works")

    removed = bo.open_tab("/collections/{id}")
    tab.click("Remove Bo")
    tab.click("Remove")
    expect becomes_true(5s, () => removed.has_text(css("h1"), "you aren't part of it"))
  })
}

test "200 people can share the dearest gift, and one more is turned away" with scenarios {
  set_time_limit(5m)
  play(() => {
    Office { id, ann, bo, cy, di } = office.gathered()
    var people: List<TestClient> = [ann, bo, cy, di]
    for number in 5..=200 { people.push(office.newcomer(ann, id, "person{number}")) }

    for person in people { office.set_limit(person, id, 100_000) }
    _ = office.add_gift(ann, id, "Boat", 100_000)
    expect bo.send(Server.gifts.list(id))[0].quote
      == :affordable(ledger.ShareRange { low: 500, high: 100_000 })
    office.choose(ann, id, "Boat")
    expect office.shares([bo], id) == [500]
    expect office.newcomer(ann, id, "extra") fails e and e.message.contains("is full")
  })
}
