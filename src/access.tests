import calls { Edit, Seen }
import server/access_test { Customer }
import server/request_search
import server/scenarios { Reply, TestClient, anonymous }
import server/two_worlds
import ../share/money { Limit }
import ./account { joined, signed_in }
import ./choosing
import ./collections { Details }
import ./gifts { Gift, Idea }
import ./group
import ./main { play }
import ./limits
import ./office { Office }
import ./payments
import ./people { invited }
import ./reminders

// This fails if a user can see or change what's another's, or use what's only for staff. It finds
// each export by itself, and what's meant to be shared is listed here.
test "each route keeps users apart" with scenarios {
  set_time_limit(5m)
  access_test.run(play, set_up_users, [
    :shared("/_calls/account/join"),
    :shared("/_calls/reset/*"),
    // A link works for whoever has it.
    :shared_input("/_calls/group/invitation /_calls/group/join", "code"),
  ])
}

test "no request breaks a rule or panics" (seed: request_search.Seed) with scenarios {
  set_time_limit(5m)
  request_search.run(play, seed, set_up_users)
}

// The rest play a scene twice, changing only a secret, and fail if any route then sends an outsider
// something different.
test "only staff can tell what a member's email address is" with scenarios {
  set_time_limit(5m)
  two_worlds.run(play, worlds => {
    (admin, (bo, _)) = (signed_in("admin"), invited("bo"))
    _ = worlds.secretly_either(
      owner: admin,
      outsiders: [bo, anonymous()],
      () => admin.post_call(Server.people.invite("Ann", "ann@example.com", :member)),
      () => admin.post_call(Server.people.invite("Ann", "amy@example.com", :member)),
    )

    id = bo.send(Server.collections.start(Details { recipient: "Priya" }, :usd))
    office.set_limit(bo, id, 10)
    choose_and_undo(bo, [bo], id, office.add_gift(bo, id, "Pen", 5))
  })
}

// Both limits leave the same gifts affordable, but the total and the shortfall differ.
test "no reply gives away a limit, a total or a shortfall" with scenarios {
  set_time_limit(5m)
  two_worlds.run(play, worlds => {
    Office { id, ann, bo, cy, .. } = office.with_limits()
    teapot = office.add_gift(ann, id, "Teapot", 85)
    car = office.add_gift(ann, id, "Car", 9_000)
    _ = worlds.secretly_either(
      owner: bo,
      outsiders: [ann, cy, invited("mal").0, signed_in("admin"), anonymous()],
      () => bo.post_call(Server.limits.set(id, Edit<Limit?>.of(40, 4_000))),
      () => bo.post_call(Server.limits.set(id, Edit<Limit?>.of(40, 5_000))),
    )

    expect ann.send(Server.choosing.choose(id, Seen.of(car))) fails e and e.kind is :invalid
    choose_and_undo(ann, [ann, bo, cy], id, teapot)
  })
}

// At a price that `two_worlds` makes up, the organizer's own share may differ, and she's meant to
// see that. So a scene that ends with a gift chosen changes the price itself, to one where it
// doesn't.
const other_prices: [Str] = ["POST /_calls/choosing/change_price"]

// The teapot would cost Ann 37.50 or 28.34, and Bo 37.50 or 28.33. The mug costs each 10 either
// way.
test "no reply tells a share of a gift that isn't the chosen one" with scenarios {
  set_time_limit(5m)
  two_worlds.run(play, except: other_prices, worlds => {
    Office { id, ann, bo, cy, .. } = office.with_shortlist()
    _ = worlds.secretly_either(
      owner: cy,
      outsiders: [ann, bo],
      () => cy.post_call(Server.limits.set(id, Edit<Limit?>.of(10, 10))),
      () => cy.post_call(Server.limits.set(id, Edit<Limit?>.of(10, 30))),
    )

    choose_and_undo(ann, [ann, bo], id, office.gift(ann, id, "Mug"))
    office.choose(ann, id, "Mug")
    office.change_price(ann, id, 27)
  })
}

// Bo pays nothing and Cy pays 35, or else Bo pays 20 and Cy pays 15. Ann pays 45 either way.
test "no reply tells the organizer a share, even as it's paid" with scenarios {
  set_time_limit(5m)
  two_worlds.run(play, except: other_prices, worlds => {
    team = office.with_limits()
    Office { id, ann, bo, .. } = team
    _ = worlds.secretly_either(
      owner: bo,
      outsiders: [ann, invited("mal").0],
      () => change_limits(team, bo: 0, cy: 35),
      () => change_limits(team, bo: 20, cy: 15),
    )

    teapot = office.add_gift(ann, id, "Teapot", 80)
    choose_and_undo(ann, [ann, bo], id, teapot)
    office.choose(ann, id, "Teapot")
    expect ann.send(Server.reminders.send(id)) == ["Bo", "Cy"]
    for person in [bo, ann] { office.pay(person, id) }
    look([ann], id)
    office.change_price(ann, id, 81)
    office.pay(bo, id)
  })
}

// The same, but Di also pays 45, which is under her limit, and Ed stops at his 5. Flo never
// answers, and Gus joins after the choice.
test "no reply tells a share to another contributor or a latecomer" with scenarios {
  set_time_limit(5m)
  two_worlds.run(play, worlds => {
    team = office.with_limits()
    Office { id, ann, bo, di, .. } = team
    ed = office.newcomer(ann, id, "Ed")
    (flo, gus) = (office.newcomer(ann, id, "Flo"), invited("gus").0)
    office.set_limit(di, id, 60)
    office.set_limit(ed, id, 5)
    _ = worlds.secretly_either(
      owner: bo,
      outsiders: [di, ed, flo, gus],
      () => change_limits(team, bo: 0, cy: 35),
      () => change_limits(team, bo: 20, cy: 15),
    )

    hamper = office.add_gift(ann, id, "Hamper", 130)
    choose_and_undo(ann, [bo, di, ed], id, hamper)
    office.choose(ann, id, "Hamper")
    expect di.send(Server.group.leave(id)) fails e and e.kind is :invalid
    flo.send(Server.group.leave(id))
    for person in [flo, gus] { office.join(person, ann, id) }
    for person in [bo, ed] { office.pay(person, id) }
    for person in [flo, gus] { expect office.pay(person, id) fails e and e.kind is :invalid }
    expect di.send(Server.payments.progress(id)).own_share?.amount == 45
  })
}

// Bo pays 55 and then 61 while Cy pays 10, or else 65 and then 71 while Cy pays nothing. Ann
// pays 20.
test "no reply tells what someone else has paid, through a new price and an undo" with scenarios {
  set_time_limit(5m)
  two_worlds.run(play, worlds => {
    team = office.with_limits()
    Office { id, ann, bo, cy, di } = team
    office.set_limit(ann, id, 20)
    _ = worlds.secretly_either(
      owner: bo,
      outsiders: [ann, di],
      () => change_limits(team, bo: 70, cy: 10),
      () => change_limits(team, bo: 80, cy: 0),
    )

    teapot = office.add_gift(ann, id, "Teapot", 85)
    choose_and_undo(ann, [ann], id, teapot)
    office.choose(ann, id, "Teapot")
    for person in [ann, bo, cy] { office.pay(person, id) }
    look([ann, di], id)
    office.change_price(ann, id, 91)
    expect ann.send(Server.reminders.send(id)) == ["Bo", "Cy"]
    look([ann, di], id)
    office.pay(bo, id)
    look([ann, di], id)
    office.undo(ann, id)
    expect ann.send(Server.group.remove(id, office.person_id(ann, id, "Cy"))) fails e
      and e.kind is :invalid
    expect ann.send(Server.collections.delete(id)) fails e and e.kind is :forbidden
  })
}

// Bo says that he has paid nothing, or else more than his limit.
test "no reply tells the amount of someone else's correction" with scenarios {
  set_time_limit(5m)
  two_worlds.run(play, worlds => {
    Office { id, ann, bo, cy, .. } = office.with_limits()
    teapot = office.add_gift(ann, id, "Teapot", 85)
    choose_and_undo(ann, [ann, cy], id, teapot)
    _ = worlds.secretly_either(
      owner: bo,
      outsiders: [ann, cy],
      () => bo.post_call(Server.payments.correct_record(id, 0)),
      () => bo.post_call(Server.payments.correct_record(id, 45)),
    )

    look([ann, cy], id)
    office.choose(ann, id, "Teapot")
    expect ann.send(Server.reminders.send(id)) == ["Bo", "Cy"]
    look([ann, cy], id)
    office.undo(ann, id)
  })
}

// `two_worlds` only calls the queries by itself at the end of a scene.
fn look(people: [TestClient], id: Str) {
  for person in people {
    _ = person.send(Server.collections.mine())
    _ = person.send(Server.collections.overview(id))
    _ = person.send(Server.gifts.list(id))
    _ = person.send(Server.group.roster(id))
    _ = person.send(Server.payments.progress(id))
  }
}

// Sends the mutations whose arguments `two_worlds` can't make up, and leaves nothing chosen.
fn choose_and_undo(organizer: TestClient, payers: [TestClient], id: Str, gift: Gift) {
  office.edit_gift(organizer, id, gift.id, gift.idea)
  office.choose(organizer, id, gift.idea.name)
  office.change_price(organizer, id, gift.idea.price)
  for payer in payers {
    office.sign(payer, id, "All the best")
    office.pay(payer, id)
    office.unmark(payer, id)
  }

  office.undo(organizer, id)
}

fn change_limits(team: Office, bo: Limit, cy: Limit) -> Reply {
  office.set_limit(team.cy, team.id, cy)
  team.bo.post_call(Server.limits.set(team.id, Edit<Limit?>.of(40, bo)))
}

// List what a lower role may use after `except`, so that a route that's added later is refused too.
const only_for_admins = """
  /_calls/people/* except /_calls/people/list /_calls/people/invite /_calls/people/withdraw
  /_calls/people/set_disabled
  """

// This is called for each of two users, on one server. If the test can't make an export work, it
// prints a line to add here, and a release waits for that.
fn set_up_users(name: Str) -> Customer {
  (user, signed_out, admin) = (joined(name), joined("old-{name}"), signed_in("admin"))
  expect signed_out.post("/_calls/sign_out", "").status() == 204
  ((clerk, _), (leaver, leaver_id)) =
    (invited("clerk-{name}", :staff), invited("left-{name}", :staff))
  colleague = use_a_collection(user, name)
  Customer {
    people: [user, colleague],
    staff: [copy admin, copy clerk],  // They may see every user's data.
    staff_only: ["/_calls/people/*"],
    refused: [(signed_out, "/_calls/account/my_name"), (clerk, only_for_admins)],
    leavers: [(leaver, admin.new_call(Server.people.set_disabled(leaver_id, true)))],
  }
}

// Sends the calls that only work after others have, and returns a colleague who has joined.
fn use_a_collection(user: TestClient, name: Str) -> TestClient {
  id = user.send(Server.collections.start(Details { recipient: "friend of {name}" }, :usd))
  colleague = office.newcomer(user, id, "colleague-{name}")
  colleague_id = office.person_id(user, id, "colleague-{name}")
  decide_as_the_page_does(user, colleague, colleague_id, id)
  colleague.send(Server.group.leave(id))
  office.join(colleague, user, id)
  user.send(Server.group.remove(id, colleague_id))
  office.join(colleague, user, id)
  office.set_limit(colleague, id, 2)
  office.set_how_to_pay(user, id, "envelope of {name}")
  gift = office.add_gift(user, id, "gift from {name}", 5)
  linked = Idea { ..gift.idea, link: "https://shop.example/{name}" }
  office.edit_gift(user, id, gift.id, linked)
  user.send(Server.gifts.set_favorite(id, gift.id))
  user.send(Server.gifts.remove(id, Seen.of(office.add_gift(user, id, "spare of {name}", 9))))
  office.sign(colleague, id, "love from {name}")
  office.set_limit(user, id, if name == access_test.names[0] { 12_345.67 } else { 76_543.21 })
  office.choose(user, id, linked.name)
  office.change_price(user, id, 6)
  user.send(Server.payments.correct_record(id, 3))
  office.pay(user, id)
  office.unmark(user, id)

  // The record that this leaves is the only thing of theirs that `payments.progress` shows.
  office.change_price(user, id, if name == access_test.names[0] { 1_234.56 } else { 6_543.21 })
  office.pay(user, id)
  office.undo(user, id)
  colleague
}

// These say which decision they follow, so each works only once. The ones above can be replayed.
fn decide_as_the_page_does(user: TestClient, colleague: TestClient, colleague_id: Str, id: Str) {
  colleague.send(Server.group.leave(id, follows: last_decision(colleague, id)))
  office.join(colleague, user, id)
  first_limit = Edit<Limit?>.of(none, 1)
  _ = colleague.send(Server.limits.set(id, first_limit, follows: last_decision(colleague, id)))
  pin = Seen.of(office.add_gift(user, id, "pin", 1))
  user.send(Server.choosing.choose(id, pin, follows: last_decision(user, id)))
  chosen = Seen.of(office.choice_id(user, id))
  user.send(Server.choosing.change_price(id, chosen, 0.50, follows: last_decision(user, id)))
  colleague.send(Server.payments.correct_record(id, 0.25, follows: last_decision(colleague, id)))
  colleague.send(Server.payments.erase_record(id))
  user.send(Server.payments.erase_record(id, follows: last_decision(user, id)))
  user.send(Server.choosing.undo(id, office.choice_id(user, id), follows: last_decision(user, id)))
  user.send(Server.group.remove(id, colleague_id, follows: last_decision(user, id)))
  office.join(colleague, user, id)
}

fn last_decision(person: TestClient, id: Str) -> Text {
  person.send(Server.collections.overview(id)).last_decision
}
