// These tests break each rule on purpose. The mutations never do, so nothing else would notice if
// one were weakened.

// Ann organizes the collection "c", and Bo has joined it. Each has a limit of 20.
fn gathering() -> State {
  var db = State {}
  start(edit db, "c")
  for user_id in ["ann", "bo"] {
    join(edit db, user_id)
    set_limit(edit db, user_id, 20)
  }

  db
}

// The same, after Ann has chosen a gift.
fn chosen() -> State {
  var db = gathering()
  choose(edit db, 30)
  db
}

// This changes the price, if the teapot is already chosen.
fn choose(edit db: State, price: Price) {
  change(edit db, it => {
    it.choice = Choice {
      id: "1",
      idea: Idea { name: "Teapot", price },
      is_repriced: it.choice is not none,
    }
  })
}

fn withdraw(edit db: State) {
  change(edit db, it => {
    it.choice = none
    it.had_earlier_choice = true
  })
}

fn join(edit db: State, user_id: Str) {
  db.contributors.put(("c", user_id), Contributor { joined: Moment.epoch() })
}

fn set_limit(edit db: State, user_id: Str, limit: Limit) {
  db.limits.put(("c", user_id), Private(user_id, limit))
}

fn remove(edit db: State, user_id: Str) {
  db.limits.remove(("c", user_id))
  db.contributors.remove(("c", user_id))
}

// Returns the name of the rule that stops `user_id` from making this edit, if any does.
fn broken_rule(before: State, user_id: Str, role: Int = 0, make_edit: fn(edit State)) -> Text? {
  var after = copy before, tx = saved_state.fake_tx(user_id, Moment.epoch(), role)
  make_edit(edit after)
  saved_state.run_rules(before, after, edit tx)
  tx.broken_rule.map(rule => "{rule.text()}")
}

fn change(edit db: State, make_edit: fn(edit Collection)) {
  _ = db.collections.update("c", make_edit)
}

test "only staff can set someone else's name" {
  expect broken_rule(gathering(), "ann", db => db.names.put("ann", "Ann")) is none
  expect broken_rule(gathering(), "bo", Role.staff.rank(), db => db.names.put("ann", "Ann")) is none
  expect broken_rule(gathering(), "bo", db => db.names.put("ann", "Ann")) is not none
}

fn set_note(edit db: State, revision: Str) {
  change(edit db, it => {
    it.details.note = "Hi"
    it.details_revision = revision
  })
}

test "only its organizer changes a collection" {
  rule = "only its organizer changes a collection"
  expect broken_rule(gathering(), "ann", db => set_note(edit db, "2")) is none
  expect broken_rule(gathering(), "bo", db => set_note(edit db, "2")) == rule
  expect broken_rule(
    gathering(),
    each("ann", "bo"),
    db => change(edit db, it => it.organizer_id = "bo"),
  ) == rule
  expect broken_rule(gathering(), "bo", db => db.collections.remove("c")) == rule
}

test "a collection's currency never changes" {
  expect broken_rule(gathering(), "ann", db => change(edit db, it => it.currency = :eur))
    == "a collection's currency never changes"
}

fn start(edit db: State, id: Str) {
  db.collections.insert(id, Collection {
    organizer_id: "ann",
    currency: :usd,
    details: Details { recipient: "Priya" },
    invite_code: id,
  })
}

test "nobody starts a collection beyond their 50th, but those already saved stay in use" {
  var db = gathering()
  for number in 2..=49 { start(edit db, "{number}") }
  expect broken_rule(db, "ann", after => start(edit after, "50")) is none
  start(edit db, "50")
  expect broken_rule(db, "ann", after => start(edit after, "51"))
    == "nobody starts a collection beyond their 50th"

  for number in 51..=60 { start(edit db, "{number}") }
  expect broken_rule(db, "ann", after => choose(edit after, 30)) is none
  expect broken_rule(db, "ann", after => after.collections.remove("60")) is none
}

test "people speak for themselves, though the organizer may remove them" {
  rule = "people speak for themselves, though the organizer may remove them"
  expect broken_rule(gathering(), "cy", db => join(edit db, "cy")) is none
  expect broken_rule(gathering(), "ann", db => join(edit db, "cy")) == rule
  expect broken_rule(gathering(), each("ann", "bo"), db => remove(edit db, "bo")) is none
  expect broken_rule(gathering(), "bo", db => remove(edit db, "ann")) == rule
}

test "a contributor's collection exists" {
  rule = "a contributor's collection exists"
  expect broken_rule(State {}, "bo", db => join(edit db, "bo")) == rule
  expect broken_rule(gathering(), "ann", db => db.collections.remove("c")) == rule
}

test "only you can set your limit" {
  rule = "only you can set your limit"
  expect broken_rule(gathering(), "bo", db => set_limit(edit db, "bo", 30)) is none
  expect broken_rule(gathering(), "ann", db => set_limit(edit db, "bo", 30)) == rule
  expect broken_rule(gathering(), "ann", db => db.limits.remove(("c", "bo"))) == rule
  expect broken_rule(gathering(), "bo", db => db.limits.put(("c", "bo"), Private<Limit>("ann", 30)))
    == rule
}

test "only contributors have limits" {
  rule = "only contributors have limits"
  expect broken_rule(gathering(), "cy", db => set_limit(edit db, "cy", 30)) == rule
  expect broken_rule(gathering(), "bo", db => db.contributors.remove(("c", "bo"))) == rule
}

test "a gift is chosen only if the limits cover it" {
  expect broken_rule(gathering(), "ann", db => choose(edit db, 40)) is none
  expect broken_rule(each(gathering(), chosen()), "ann", db => choose(edit db, 40.01))
    == "a gift is chosen only if the limits cover it"
}

test "another collection's limits don't help to cover a gift, however alike its id is" {
  var db = gathering()
  db.limits.put((each("b", "c1", "d"), "ann"), Private<Limit>("ann", 500))
  expect broken_rule(db, "ann", after => choose(edit after, 40.01))
    == "a gift is chosen only if the limits cover it"
}

test "a choice gives no share to a disabled account" {
  var before = gathering(), tx = saved_state.fake_tx("ann", Moment.epoch())
  cy = members.add_account(edit tx, "cyrus", members.no_password(), database)
  join(edit before, cy.id)
  set_limit(edit before, cy.id, 0)
  is_disabled = each(false, true)
  if is_disabled {
    members.disable(edit tx, cy.id, members.allowed_by_app(), database)
  }

  var after = copy before
  choose(edit after, 30)
  saved_state.run_rules(before, after, edit tx)
  expect tx.broken_rule.map(rule => "{rule.text()}")
    == if is_disabled { "a choice gives no share to a disabled account" } else { none }
}

test "a chosen gift and its limits stay as they were, apart from its price" {
  rule = "a chosen gift and its limits stay as they were, apart from its price"
  vase = Choice { id: "2", idea: Idea { name: "Vase", price: 30 } }
  expect broken_rule(chosen(), "ann", db => change(edit db, it => it.choice = vase)) == rule
  expect broken_rule(chosen(), "ann", db => withdraw(edit db)) is none
  expect broken_rule(chosen(), "ann", db => choose(edit db, 35)) is none
  expect broken_rule(chosen(), "bo", db => set_limit(edit db, "bo", 12)) == rule
  expect broken_rule(chosen(), "bo", db => remove(edit db, "bo")) == rule
}

test "a collection remembers that its price or its choice has changed" {
  rule = "a collection remembers that its price or its choice has changed"
  cheaper = Choice { id: "2", idea: Idea { name: "Teapot", price: 25 } }
  expect broken_rule(chosen(), "ann", db => change(edit db, it => it.choice = cheaper)) == rule
  expect broken_rule(chosen(), "ann", db => change(edit db, it => it.choice = none)) == rule
  expect broken_rule(gathering(), "ann", db => withdraw(edit db)) == rule
  expect broken_rule(undone(), "ann", db => choose(edit db, 30)) is none
  expect broken_rule(undone(), "ann", db => change(edit db, it => it.had_earlier_choice = false))
    == rule
}

fn pay(edit db: State, user_id: Str) { db.payments.put(("c", user_id), Moment.epoch()) }

fn paid_by_bo() -> State {
  var db = chosen()
  pay(edit db, "bo")
  db
}

test "only you can mark or unmark your share as paid" {
  rule = "only you can mark or unmark your share as paid"
  expect broken_rule(chosen(), "bo", db => pay(edit db, "bo")) is none
  expect broken_rule(chosen(), "ann", db => pay(edit db, "bo")) == rule
  expect broken_rule(paid_by_bo(), "ann", db => db.payments.remove(("c", "bo"))) == rule
}

test "a payment is for a share of a gift that's still chosen" {
  rule = "a payment is for a share of a gift that's still chosen"
  expect broken_rule(gathering(), "bo", db => pay(edit db, "bo")) == rule
  expect broken_rule(chosen(), "cy", db => pay(edit db, "cy")) == rule
  expect broken_rule(paid_by_bo(), "ann", db => choose(edit db, 35)) == rule
  expect broken_rule(paid_by_bo(), "ann", db => withdraw(edit db)) == rule
}

fn set_record(edit db: State, user_id: Str, amount: Money) {
  db.paid_earlier.put(("c", user_id), Private(user_id, amount))
}

fn undo(edit db: State, bo_paid: Money?) {
  withdraw(edit db)
  db.payments.remove(("c", "bo"))
  if bo_paid is some(amount) { set_record(edit db, "bo", amount) }
}

// Bo had marked his share of 15, and then Ann undid the choice.
fn undone() -> State {
  var db = paid_by_bo()
  undo(edit db, 15)
  db
}

test "only you change what you've paid so far" {
  rule = "only you change what you've paid so far"
  expect broken_rule(paid_by_bo(), "ann", db => undo(edit db, 15)) is none
  expect broken_rule(paid_by_bo(), "ann", db => undo(edit db, 14.99)) == rule
  expect broken_rule(paid_by_bo(), "ann", db => undo(edit db, none)) == rule
  expect broken_rule(chosen(), "ann", db => undo(edit db, 0)) == rule
  expect broken_rule(undone(), "bo", db => db.paid_earlier.remove(("c", "bo"))) is none
  expect broken_rule(undone(), "ann", db => db.paid_earlier.remove(("c", "bo"))) == rule
  expect broken_rule(undone(), "ann", db => delete(edit db)) == rule
}

test "someone else's record goes with them only if their account is disabled" {
  var before = gathering(), tx = saved_state.fake_tx("ann", Moment.epoch())
  cy = members.add_account(edit tx, "cyrus", members.no_password(), database)
  join(edit before, cy.id)
  set_limit(edit before, cy.id, 5)
  set_record(edit before, cy.id, 0)
  (is_disabled, is_removed) = (each(false, true), each(false, true))
  if is_disabled {
    members.disable(edit tx, cy.id, members.allowed_by_app(), database)
  }

  var after = copy before
  after.paid_earlier.remove(("c", cy.id))
  if is_removed { remove(edit after, cy.id) }
  saved_state.run_rules(before, after, edit tx)
  expect tx.broken_rule.map(rule => "{rule.text()}")
    == if is_disabled and is_removed { none } else { "only you change what you've paid so far" }
}

test "only people with limits have records" {
  rule = "only people with limits have records"
  expect broken_rule(gathering(), "cy", db => set_record(edit db, "cy", 5)) == rule
  expect broken_rule(undone(), "bo", db => remove(edit db, "bo")) == rule
}

fn delete(edit db: State) {
  for user_id in ["ann", "bo"] {
    db.payments.remove(("c", user_id))
    db.paid_earlier.remove(("c", user_id))
    remove(edit db, user_id)
  }

  db.collections.remove("c")
}

test "a collection isn't deleted while a share is unmarked" {
  rule = "a collection isn't deleted while a share is unmarked"
  expect broken_rule(gathering(), "ann", db => delete(edit db)) is none
  expect broken_rule(chosen(), "ann", db => delete(edit db)) == rule
  var before = paid_by_bo()
  expect broken_rule(before, "ann", db => delete(edit db)) == rule
  pay(edit before, "ann")
  expect broken_rule(before, "ann", db => delete(edit db)) is none
}

// Ann's last reminder went this long before the changes that `broken_rule` makes.
fn reminded(ago: Duration) -> State {
  var db = gathering()
  set_reminded(edit db, Moment.epoch() - ago)
  db
}

fn set_reminded(edit db: State, at: Moment?) { change(edit db, it => it.reminded_at = at) }

test "a collection's reminders are at least 24 hours apart" {
  (rule, now) = ("a collection's reminders are at least 24 hours apart", Moment.epoch())
  expect broken_rule(gathering(), "ann", db => set_reminded(edit db, now)) is none
  expect broken_rule(reminded(24h), "ann", db => set_reminded(edit db, now)) is none
  for ago in [24h - 1ms, 1ms, -48h] {
    expect broken_rule(reminded(ago), "ann", db => set_reminded(edit db, now)) == rule
  }

  expect broken_rule(reminded(1h), "ann", db => set_reminded(edit db, none)) == rule
  expect broken_rule(gathering(), "ann", db => set_reminded(edit db, now - 1ms)) == rule
  expect broken_rule(reminded(1h), "ann", db => choose(edit db, 30)) is none
  expect broken_rule(reminded(1h), "ann", db => delete(edit db)) is none
  expect broken_rule(gathering(), "bo", db => set_reminded(edit db, now))
    == "only its organizer changes a collection"
}

test "whatever is edited gets a new revision" {
  revision = each("", "2")
  broken = if revision == "" { some("whatever is edited gets a new revision") } else { none }
  var before = gathering()
  change(edit before, it => it.gifts = [Gift { id: "g", idea: Idea { name: "Mug", price: 30 } }])
  expect broken_rule(before, "ann", db => set_note(edit db, revision)) == broken
  expect broken_rule(before, "ann", db => {
    change(edit db, it => it.gifts[0].idea.price = 31)
    db.gift_revisions.put(("c", "g"), revision)
  }) == broken

  signed = Contributor { joined: Moment.epoch(), message: "Hi", message_revision: revision }
  expect broken_rule(before, "bo", db => db.contributors.put(("c", "bo"), signed)) == broken
}
