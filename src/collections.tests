import calls { Seen }
import tasks
import test_tabs { css }
import server/scenarios { TestClient, kill, stored_rows, wait }
import ./account { joined }
import ./group
import ./main { play }
import ./office { Office }

test "an organizer's collections are listed, newest first" with scenarios, test_tabs {
  play(() => {
    ann = joined("ann")
    for recipient in ["Priya", "Omar"] {
      _ = ann.send(Server.collections.start(Details { recipient }, :usd))
    }

    expect ann.open_tab("/").texts(css("h3")) == ["A gift for Omar", "A gift for Priya"]
    expect joined("bo").send(Server.collections.mine()).is_empty()
  })
}

test "a day is refused once it has passed in every time zone" with scenarios {
  play(() => {
    ann = joined("ann")
    details = Details { recipient: "Priya", day: time.Date.parse("2027-02-28") }
    _ = ann.send(Server.collections.start(details, :usd))
    wait(3h)
    expect ann.send(Server.collections.start(details, :usd)) fails e
      and e.message == "That day has already passed."
  })
}

test "only the organizer edits or deletes a collection" with scenarios, test_tabs {
  play(() => {
    Office { id, ann, bo, .. } = office.gathered()
    was = bo.send(Server.collections.overview(id)).details
    renaming =
      Server.collections.update(id, office.edit_at("", was, Details { ..was, recipient: "Omar" }))
    expect bo.send(renaming) fails e and e.message == "Only the organizer can do that."
    expect bo.send(Server.collections.delete(id)) fails e and e.kind is :forbidden
    expect bo.open_tab("/collections/{id}/edit")
      .is_visible("Only the organizer can edit the details.")

    _ = ann.send(renaming)
    expect bo.send(Server.collections.overview(id)).details.recipient == "Omar"
    ann.send(Server.collections.delete(id))
    expect bo.send(Server.collections.mine()).is_empty()
  })
}

test "a collection whose day has gone by can still be edited" with scenarios {
  play(() => {
    ann = joined("ann")
    was = Details { recipient: "Priya", day: time.Date.parse("2027-03-01") }
    id = ann.send(Server.collections.start(was, :usd))
    wait(72h)
    moved = Details { ..was, day: time.Date.parse("2027-03-02") }
    expect office.edit_details(ann, id, moved) fails e and e.kind is :invalid
    office.edit_details(ann, id, Details { ..was, note: "Late!" })
  })
}

test "an organizer starts, edits and deletes a collection on the page" with scenarios, test_tabs {
  play(() => {
    tab = joined("Ann").open_tab("/")
    tab.click("Start a collection")
    tab.type("Who is it for?", "Priya")
    tab.type("Occasion", "farewell")
    tab.type("The big day (optional)", "2027-02-01")
    tab.click("Start collecting")
    expect tab.is_visible("That day has already passed.")
    tab.type("The big day (optional)", "2027-03-12")
    tab.click("Start collecting")
    expect tab.is_visible("Farewell · Mar 12, 2027 · Organized by Ann")

    tab.click("Edit details")
    tab.type("Who is it for?", "Priya N.")
    tab.click("Save")
    expect tab.texts(css("h1")) == ["A gift for Priya N."]

    tab.click("Edit details")
    tab.click("Delete this collection")
    tab.click("Delete it")
    expect tab.address() == "/" and tab.is_visible("Who deserves something nice?")
  })
}

// A field that limits its length, on the screen at `path` within a collection.
table TextField | path: Str | label: Str       | button: Str     | most: Int | refusal: Str {
  recipient     | "/edit"   | "Who is it for?" | "Save"          | 60        | "Say who it's for, in up to 60 characters."
  gift_name     | ""        | "Gift"           | "Add idea"      | 80        | "Name the gift, in up to 80 characters."
  message       | "/card"   | "Your message"   | "Sign the card" | 500       | "Keep this to 500 characters."
}

test "the longest recipient, gift's name and message are saved, and one more character is refused"
    with scenarios, test_tabs {
  field = each(TextField.all)
  play(() => {
    Office { id, ann, bo, .. } = office.with_shortlist()
    (tab, longest) = (ann.open_tab("/collections/{id}{field.path}"), "é".repeat(field.most))
    if field is :gift_name { tab.type("Price ($)", "5") }
    shown = bo.open_tab("/collections/{id}{if field is :message { "/card" } else { "" }}")
    for (typed, is_saved) in [(longest + "é", false), (longest, true)] {
      tab.type(field.label, typed)
      tab.click(field.button)
      expect tab.is_visible(field.refusal) == not is_saved
      shown.reload()
      expect shown.has_text(css("main"), longest) == is_saved
    }
  })
}

test "the home screen says what each collection needs from you" with scenarios, test_tabs {
  play(() => {
    Office { id, ann, bo, cy, .. } = office.with_teapot()
    other = cy.send(Server.collections.start(Details { recipient: "Omar" }, :eur))
    tab = cy.open_tab("/")
    expect tab.texts(css(".shelf-waiting .badge")) == ["Name your limit", "Your share is $10.00"]

    office.set_limit(cy, other, 5)
    office.pay(cy, id)
    tab.reload()
    expect tab.texts(css(".shelf-running .badge")) == ["Choosing a gift", "Others are paying"]

    for person in [ann, bo] { office.pay(person, id) }
    tab.reload()
    expect tab.texts(css("h2, h3"))
      == ["Under way", "A gift for Omar", "Finished", "A gift for Priya"]
  })
}

fn start_one(person: TestClient) -> Text {
  person.send(Server.collections.start(Details { recipient: "Priya" }, :usd))
}

test "one account organizes at most 50 collections at a time" with scenarios, test_tabs {
  play(() => {
    (ann, bo) = (joined("Ann"), joined("Bo"))
    office.join(ann, bo, start_one(bo))
    ids = List.filled_by(50, _ => start_one(ann))
    refusal = "You can organize up to 50 collections at a time. Delete an old one first."
    expect start_one(ann) fails e and e.message == refusal
    kill()
    scenarios.start([])
    tab = ann.open_tab("/new")
    tab.type("Who is it for?", "Omar")
    tab.click("Start collecting")
    expect tab.is_visible(refusal)

    office.join(ann, bo, start_one(bo))
    ann.send(Server.collections.delete(ids[0]))
    _ = start_one(ann)
    expect start_one(ann) fails e and e.message == refusal
  })
}

test "if two requests race for the 50th place, exactly one gets it" with scenarios {
  play(() => {
    ann = joined("Ann")
    for _ in 0..49 { _ = start_one(ann) }
    starting = Server.collections.start(Details { recipient: "Omar" }, :usd)
    simulate(only: [], () => {
      replies = tasks.map_index(2, _ => ann.post_call(starting))
      expect replies.count(reply => reply.status() == 200) == 1
      expect replies.count(reply => reply.contains("Delete an old one")) == 1
      expect ann.send(Server.collections.mine()).size == 50
    })
  })
}

fn row_counts() -> List<Int> {
  ["collections", "contributors", "limits", "payments"].map(name => Int(stored_rows(name).size))
}

test "a collection with a chosen gift is deleted only once every share is marked"
    with scenarios, test_tabs {
  play(() => {
    Office { id, ann, bo, cy, di } = office.with_shortlist()
    code = office.invite_code(ann, id)
    office.sign(di, id, "All the best")
    office.choose(ann, id, "Teapot")
    tab = ann.open_tab("/collections/{id}/edit")
    for person in [ann, bo, cy] {
      expect tab.is_visible("You can once every share is marked as paid.")
      expect tab.is_disabled("Delete this collection")
      office.pay(person, id)
      wait(2s)
    }

    expect bo.send(Server.collections.delete(id)) fails e and e.kind is :forbidden
    tab.click("Delete this collection")
    expect tab.has_text(css("dialog"), "Its card goes too")
    office.unmark(bo, id)
    wait(2s)
    tab.click("Delete it")
    expect tab.has_text(css("body"), "Every share has to be marked as paid first.")
    expect row_counts() == [1, 4, 3, 2]

    office.pay(bo, id)
    wait(2s)
    tab.click("Delete this collection")
    tab.click("Delete it")
    expect tab.address() == "/" and row_counts() == [0, 0, 0, 0]
    for person in [ann, bo, cy, di] { expect person.send(Server.collections.mine()).is_empty() }
    expect di.send(Server.group.join(code)) fails e and e.message.contains("no longer works")
  })
}

test "an unmarked share of zero stops a deletion like any other" with scenarios {
  play(() => {
    Office { id, ann, bo, cy, .. } = office.with_shortlist()
    office.set_limit(cy, id, 0)
    office.choose(ann, id, "Teapot")
    for person in [ann, bo] { office.pay(person, id) }
    expect ann.send(Server.collections.delete(id)) fails e and e.kind is :forbidden
  })
}

test "if a deletion races an unmarking, exactly one of them is saved" with scenarios {
  play(() => {
    Office { id, ann, bo, cy, .. } = office.with_teapot()
    for person in [ann, bo, cy] { office.pay(person, id) }
    deleting = Server.collections.delete(id)
    unmarking = Server.payments.set_paid(id, Seen.of(office.choice_id(bo, id)), false)
    simulate(only: [], () => {
      replies = tasks.map_index(2, i => if i == 0 {
        ann.post_call(deleting)
      } else {
        bo.post_call(unmarking)
      })

      is_gone = cy.send(Server.collections.mine()).is_empty()
      expect replies.map(reply => reply.status() == 200) == [is_gone, not is_gone]
    })
  })
}
