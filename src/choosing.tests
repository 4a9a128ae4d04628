import calls { Edit }
import tasks
import test_tabs { css }
import server/scenarios { becomes_true, wait }
import ../share/money { Limit }
import ./collections
import ./gifts { Idea }
import ./group
import ./limits
import ./main { play }
import ./office { choice_id, Office, set_limit }

test "a lowered limit stops the choice only if it leaves the group short" with scenarios {
  play(() => {
    Office { id, ann, bo, .. } = office.with_shortlist()
    choosing = Server.choosing.choose(id, Seen.of(office.gift(ann, id, "Teapot")))
    set_limit(bo, id, 24.99)
    expect ann.send(choosing) fails e and e.message.contains("no longer cover “Teapot”")
    expect ann.send(Server.collections.overview(id)).choice is none

    set_limit(bo, id, 25)
    ann.send(choosing)
    expect office.shares([bo], id) == [25]
  })
}

test "if a choice races a lowered limit, exactly one of them is saved" with scenarios {
  play(() => {
    Office { id, ann, bo, .. } = office.with_shortlist()
    choosing = Server.choosing.choose(id, Seen.of(office.gift(ann, id, "Teapot")))
    lowering = Server.limits.set(id, Edit<Limit?>.of(40, 5))
    simulate(only: [], () => {
      replies = tasks.map_index(2, i => if i == 0 {
        ann.post_call(choosing)
      } else {
        bo.post_call(lowering)
      })

      is_chosen = ann.send(Server.collections.overview(id)).choice is not none
      expect replies.map(reply => reply.status() == 200) == [is_chosen, not is_chosen]
      expect (bo.send(Server.limits.mine(id)) == 40) == is_chosen
    })
  })
}

test "only the organizer chooses, and only at the price that they saw" with scenarios {
  play(() => {
    Office { id, ann, bo, .. } = office.with_shortlist()
    mug = office.gift(ann, id, "Mug")
    choosing = Server.choosing.choose(id, Seen.of(mug))
    expect bo.send(choosing) fails e and e.kind is :forbidden
    _ = ann.send(Server.gifts.update(id, mug.id, office.edit_at("", mug.idea, Idea {
      ..mug.idea,
      price: 90,
    })))

    expect ann.send(choosing) fails e and e.code == "changed_elsewhere"
  })
}

test "a choice locks all that the shares depend on, until it's undone" with scenarios {
  play(() => {
    Office { id, ann, bo, .. } = office.with_teapot()
    late = office.newcomer(ann, id, "Ed")
    teapot = Seen.of(office.gift(ann, id, "Teapot"))
    bo_id = office.person_id(ann, id, "Bo")
    expect set_limit(bo, id, 5) fails e and e.message.contains("limits are locked")
    expect set_limit(late, id, 5) fails e and e.message.contains("limits are locked")
    expect bo.send(Server.group.leave(id)) fails e and e.message.contains("has to stay")
    expect ann.send(Server.group.remove(id, bo_id)) fails e and e.message.contains("has to stay")
    expect ann.send(Server.gifts.remove(id, teapot)) fails e and e.kind is :forbidden
    expect ann.send(Server.choosing.choose(id, teapot)) fails e and e.kind is :forbidden
    expect ann.send(Server.collections.delete(id)) fails e and e.kind is :forbidden
    expect bo.send(Server.gifts.set_favorite(id, none)) fails e and e.kind is :forbidden
    late.send(Server.group.leave(id))

    undoing = Server.choosing.undo(id, choice_id(ann, id))
    expect bo.send(undoing) fails e and e.kind is :forbidden
    ann.send(undoing)
    set_limit(bo, id, 30)
    ann.send(Server.choosing.choose(id, teapot))
    expect ann.send(undoing) fails e and e.message.contains("undone since you saw it")
  })
}

test "an organizer is told if a limit was lowered while they were deciding"
    with scenarios, test_tabs {
  play(() => {
    Office { id, ann, bo, .. } = office.with_shortlist()
    tab = ann.open_tab("/collections/{id}")
    tab.click("Choose Teapot")
    set_limit(bo, id, 5)
    wait(2s)
    tab.click("Choose it")
    expect tab.has_text(
      css("body"),
      "The group's limits no longer cover “Teapot”, so it wasn't chosen.",
    )
    expect tab.is_visible("Out of reach") and tab.is_disabled("Choose Teapot")
  })
}

test "an organizer is warned of someone who joined while they were deciding"
    with scenarios, test_tabs {
  play(() => {
    Office { id, ann, di, .. } = office.with_shortlist()
    set_limit(di, id, 5)
    tab = ann.open_tab("/collections/{id}")
    tab.click("Choose Teapot")
    expect tab.has_text(css("dialog"), "asks everyone for their share")
    _ = office.newcomer(ann, id, "Ed")
    wait(2s)
    tab.click("Choose it")
    expect ann.send(Server.collections.overview(id)).choice is none
    expect tab.has_text(css("dialog"), "One person hasn't answered")

    wait(1s)
    tab.click("Choose it")
    expect tab.texts(css(".chosen h2")) == ["Teapot"]
  })
}

type Meanwhile = nothing | joins | joins_and_answers | leaves | leaves_and_returns

test "the question that the organizer agrees to counts everyone who gets no share"
    with scenarios, test_tabs {
  (was_waiting, change) = (each(false, true), each(Meanwhile.all))
  play(() => {
    Office { id, ann, bo, di, .. } = office.with_shortlist()
    if not was_waiting { set_limit(di, id, 5) }
    tab = ann.open_tab("/collections/{id}")
    tab.click("Choose Mug")
    match change {
      :nothing => {}
      :joins => _ = office.newcomer(ann, id, "Ed")
      :joins_and_answers => set_limit(office.newcomer(ann, id, "Ed"), id, 5)
      :leaves | :leaves_and_returns => bo.send(Server.group.leave(id))
    }

    if change is :leaves_and_returns { office.join(bo, ann, id) }
    var question = ""
    while tab.is_visible("Choose it") {
      wait(2s)
      question = tab.texts(css("dialog"))[0]
      tab.click("Choose it")
    }

    left_out = tab.count(css(".people .badge", text: "No share"))
    expect tab.texts(css(".chosen h2")) == ["Mug"]
    expect question.contains(["asks everyone", "One person hasn't", "2 people haven't"][left_out])
  })
}

test "a contributor is told if their lower limit came too late" with scenarios, test_tabs {
  play(() => {
    Office { id, ann, cy, .. } = office.with_shortlist()
    tab = cy.open_tab("/collections/{id}")
    tab.type("Your limit", "5")
    tab.set_network(:late_request(2s))
    tab.click("Save limit")
    office.choose(ann, id, "Teapot")
    expect becomes_true(10s, () => tab.has_text(css("body"), "so limits are locked"))
    expect becomes_true(10s, () => tab.texts(css(".amount")) == ["$10.00"])
  })
}

test "the organizer is warned of who hasn't answered, chooses, and undoes it"
    with scenarios, test_tabs {
  play(() => {
    Office { id, ann, di, .. } = office.with_shortlist()
    dis_tab = di.open_tab("/collections/{id}")
    tab = ann.open_tab("/collections/{id}")
    tab.click("Choose Teapot")
    expect tab.has_text(css("dialog"), "One person hasn't answered")
    tab.click("Choose it")
    expect tab.texts(css(".chosen h2, .chosen .price")) == ["Teapot", "$85.00"]
    expect tab.texts(css(".people .badge")) == ["Not yet", "Not yet", "Not yet", "No share"]
    expect becomes_true(5s, () => dis_tab.has_text(css("main"), "you have nothing to pay"))
    expect tab.is_visible("Remove Di") and not tab.is_visible("Remove Bo")
    expect dis_tab.is_visible("Leave this collection")

    tab.click("Undo this choice")
    tab.click("Undo it")
    expect becomes_true(5s, () => dis_tab.is_visible("Save limit"))
  })
}
