import server/scenarios { TestClient }
import ./collections { Details }
import ./group
import ./main { play }
import ./office { add_gift, Office, set_limit }

fn quotes(person: TestClient, id: Str) -> List<Quote> {
  person.send(Server.gifts.list(id)).map(listed => listed.quote)
}

test "each person is quoted their own share of each gift, cheapest first" with scenarios {
  play(() => {
    Office { id, ann, bo, cy } = office.with_limits()
    di = office.newcomer(ann, id, "Di")
    _ = add_gift(ann, id, "Hamper", 95.01)
    _ = add_gift(ann, id, "Teapot", 70.01)
    _ = add_gift(ann, id, "Blanket", 95)
    expect quotes(ann, id) == [:affordable(30.01), :affordable(50), :out_of_reach]
    expect quotes(bo, id) == [:affordable(10), :affordable(10), :out_of_reach]
    expect quotes(cy, id) == [:affordable(30), :affordable(35), :out_of_reach]
    expect quotes(di, id) == [:affordable(none), :affordable(none), :out_of_reach]
  })
}

test "a limit counts only in its own collection, while its owner is there" with scenarios {
  play(() => {
    Office { id, ann, cy, .. } = office.with_limits()
    other = cy.send(Server.collections.start(Details { recipient: "Omar" }, :usd))
    set_limit(cy, other, 500)
    _ = add_gift(ann, id, "Teapot", 70)
    cy.send(Server.group.leave(id))
    expect quotes(ann, id) == [:out_of_reach]
  })
}

test "only the organizer changes the gifts, and there's room for twelve" with scenarios {
  play(() => {
    Office { id, ann, bo, .. } = office.gathered()
    teapot = add_gift(ann, id, "Teapot", 70)
    cheaper = Edit.of(teapot.idea, Idea { ..teapot.idea, price: 7 })
    expect bo.send(Server.gifts.add(id, teapot.idea)) fails e and e.kind is :forbidden
    expect bo.send(Server.gifts.update(id, teapot.id, cheaper)) fails e and e.kind is :forbidden
    expect bo.send(Server.gifts.remove(id, Seen.of(teapot))) fails e and e.kind is :forbidden

    for number in 2..=12 { _ = add_gift(ann, id, "Gift {number}", 5) }
    expect add_gift(ann, id, "One more", 5) fails e and e.message.contains("room for 12")
  })
}
