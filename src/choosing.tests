import calls { Edit }
import tasks
import server/scenarios
import ../share/money { Limit }
import ./collections
import ./gifts { Idea }
import ./group
import ./limits
import ./main { play }
import ./office { add_gift, choice_id, Office, set_limit }

test "a lowered limit stops the choice only if it leaves the group short" with scenarios {
  play(() => {
    Office { id, ann, cy, .. } = office.with_limits()
    choosing = Server.choosing.choose(id, Seen.of(add_gift(ann, id, "Teapot", 85)))
    set_limit(cy, id, 24.99)
    expect ann.send(choosing) fails e and e.message.contains("no longer cover “Teapot”")
    expect ann.send(Server.collections.overview(id)).choice is none

    set_limit(cy, id, 25)
    ann.send(choosing)
    expect cy.send(Server.gifts.list(id))[0].quote == :affordable(25)
  })
}

test "if a choice races a lowered limit, exactly one of them is saved" with scenarios {
  play(() => {
    Office { id, ann, cy, .. } = office.with_limits()
    choosing = Server.choosing.choose(id, Seen.of(add_gift(ann, id, "Teapot", 85)))
    lowering = Server.limits.set(id, Edit<Limit?>.of(35, 5))
    simulate(only: [], () => {
      replies = tasks.map_index(2, i => if i == 0 {
        ann.post_call(choosing)
      } else {
        cy.post_call(lowering)
      })

      is_chosen = ann.send(Server.collections.overview(id)).choice is not none
      expect replies.map(reply => reply.status() == 200) == [is_chosen, not is_chosen]
      expect (cy.send(Server.limits.mine(id)) == 35) == is_chosen
    })
  })
}

test "only the organizer chooses, and only at the price that they saw" with scenarios {
  play(() => {
    Office { id, ann, bo, .. } = office.with_limits()
    teapot = add_gift(ann, id, "Teapot", 30)
    choosing = Server.choosing.choose(id, Seen.of(teapot))
    expect bo.send(choosing) fails e and e.kind is :forbidden
    _ = ann.send(Server.gifts.update(id, teapot.id, Edit.of(teapot.idea, Idea {
      ..teapot.idea,
      price: 90,
    })))

    expect ann.send(choosing) fails e and e.code == "changed_elsewhere"
  })
}

test "a choice locks all that the shares depend on, until it's undone" with scenarios {
  play(() => {
    Office { id, ann, bo, .. } = office.with_choice()
    late = office.newcomer(ann, id, "Di")
    teapot = Seen.of(ann.send(Server.gifts.list(id))[0].gift)
    bo_id = ann.send(Server.group.roster(id)).people[1].id
    expect set_limit(bo, id, 5) fails e and e.message.contains("limits are locked")
    expect set_limit(late, id, 5) fails e and e.message.contains("limits are locked")
    expect bo.send(Server.group.leave(id)) fails e and e.message.contains("has to stay")
    expect ann.send(Server.group.remove(id, bo_id)) fails e and e.message.contains("has to stay")
    expect ann.send(Server.gifts.remove(id, teapot)) fails e and e.kind is :forbidden
    expect ann.send(Server.choosing.choose(id, teapot)) fails e and e.kind is :forbidden
    expect ann.send(Server.collections.delete(id)) fails e and e.kind is :forbidden
    late.send(Server.group.leave(id))

    undoing = Server.choosing.undo(id, choice_id(ann, id))
    expect bo.send(undoing) fails e and e.kind is :forbidden
    ann.send(undoing)
    set_limit(bo, id, 5)
    ann.send(Server.choosing.choose(id, teapot))
    expect ann.send(undoing) fails e and e.message.contains("undone since you saw it")
  })
}
