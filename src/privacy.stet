// Proves that other people's limits, and the amounts that they've paid, make no difference to what
// someone is told, apart from what's affordable and their own shares. Nothing calls this code.
//
// Each proof makes one call in two worlds, `a` and `b`, in which the others have named different
// limits and paid different amounts, and compares the replies. privacy.tests fails unless each
// export has a row in `Query` or `Mutation`, or is exempted there.
import calls { Edit, Seen }
import server/backend { Tx, User }
import server/members { Members }
import ../share/money { Currency, Limit, Paid, Price }
import ./amounts
import ./card
import ./choosing
import ./collections
import ./gifts
import ./group
import ./limits
import ./payments
import ./reminders
import ./revisions { Revised }
import ./state { Details, Gift, Idea, Note, Seat, State }

// The worlds differ only in the amounts of limits and records, and not in any of the observer's.
pub spec fn are_alike(a: State, b: State, observer_id: Str) -> Bool {
  same_people = every seat: Seat { a.limits.row(seat)?.owner == b.limits.row(seat)?.owner }

  // This follows from the line above, but the prover doesn't get there from the store's claims.
  same_counts = every id: Text {
    a.limits.count_in(:under(id)) == b.limits.count_in(:under(id))
  }

  same_own_limits = every seat: Seat {
    if seat.1 == observer_id { identical(a.limits.row(seat), b.limits.row(seat)) }
  }

  identical(b, State { ..a, limits: b.limits, paid_earlier: b.paid_earlier })
    and same_people
    and same_counts
    and same_own_limits
    and every seat: Seat { have_like_records(a, b, observer_id, seat) }
}

spec fn have_like_records(a: State, b: State, observer_id: Str, seat: Seat) -> Bool {
  a.paid_earlier.row(seat)?.owner == b.paid_earlier.row(seat)?.owner
    and (seat.1 != observer_id or identical(a.paid_earlier.row(seat), b.paid_earlier.row(seat)))
}

proof fn same_people_answered(a: State, b: State, observer_id: Str, id: Str) {
  require are_alike(a, b, observer_id)
  claim amounts.answered(a.limits, id) == amounts.answered(b.limits, id)

  same_members_sorted(
    amounts.answered(a.limits, id),
    amounts.answered(b.limits, id),
    (x, y) => x < y,
  )
}

pub spec fn is_as_affordable(a: State, b: State, id: Str, price: Price) -> Bool {
  (price.units <= amounts.total(a.limits, id)) == (price.units <= amounts.total(b.limits, id))
}

// This is all that the person in a seat may learn from the others' limits.
pub spec fn have_same_figures(a: State, b: State, seat: Seat) -> Bool {
  collection = a.collections.row(seat.0) else return true
  amounts.share_of_choice(a, seat) == amounts.share_of_choice(b, seat)
    and every gift in collection.gifts { is_as_affordable(a, b, seat.0, gift.idea.price) }
}

pub spec fn have_same_marked_share(a: State, b: State, seat: Seat) -> Bool {
  amounts.marked_share(a, seat) == amounts.marked_share(b, seat)
}

// A refusal could give a limit away too, so it's compared like any other reply.
type Outcome<T, E> = replied(T) | refused(E)

fn outcome<T, E>(call: fn() -> T fails E) -> Outcome<T, E> {
  :replied(call() catch refusal { return :refused(refusal) })
}

// ## Queries

pub table Query | function: Str {
  home          | "collections.summaries_for"
  overview      | "collections.overview"
  gifts         | "gifts.list"
  own_limit     | "limits.mine"
  progress      | "payments.progress"
  roster        | "group.roster_for"
  invitation    | "group.invitation"
  card          | "card.open"
}

// The figures only have to agree in the collections that the user is part of.
pub fn queries_keep_limits_private(
  a: State,
  b: State,
  accounts: Members,
  user: User,
  id: Text,
  code: Text,
  query: Query,
) -> ProofOnly<Bool> fails nothing {
  proved require are_alike(a, b, user.id)
  proved require every joined: Text {
    if a.contributors.row((joined, user.id)) is not none {
      have_same_figures(a, b, (joined, user.id))
    }
  }

  claim result

  match query {
    :home => agree(a, b, db => collections.summaries_for(user, db, accounts))
    :overview => agree(a, b, db => collections.overview(user, db, id))
    :gifts => gift_lists_agree(a, b, user, id)
    :own_limit => agree(a, b, db => limits.mine(user, db, id))
    :progress => agree(a, b, db => payments.progress(user, db, id))
    :roster => agree(a, b, db => group.roster_for(user, db, accounts, id))
    :invitation => agree(a, b, db => group.invitation(user, db, code))
    :card => agree(a, b, db => card.open(user, db, id))
  }
}

inline fn agree<T, E>(a: State, b: State, query: fn(State) -> T fails E) -> ProofOnly<Bool> {
  (in_a, in_b) = (outcome(() => query(a)), outcome(() => query(b)))
  proof_only(identical(in_a, in_b))
}

fn gift_lists_agree(a: State, b: State, user: User, id: Text) -> ProofOnly<Bool> {
  proved require are_alike(a, b, user.id)
  proved require if a.contributors.row((id, user.id)) is not none {
    have_same_figures(a, b, (id, user.id))
  }

  claim result

  proof same_people_answered(a, b, user.id, id)
  (in_a, in_b) = (outcome(() => gifts.list(user, a, id)), outcome(() => gifts.list(user, b, id)))

  // Both lists have the gifts in one order, so they can be compared a row at a time.
  proof {
    if in_a is :replied(first)
        and in_b is :replied(second)
        and a.collections.row(id) is some(saved) {
      order = gifts.cheapest_first(saved.gifts)
      prove first.size == order.size and second.size == order.size
      prove every i in 0..first.size { identical(first[i].gift, order[i]) }
      prove every i in 0..first.size { identical(second[i].gift, order[i]) }
      prove every i in 0..first.size { identical(first[i].quote, second[i].quote) }
      prove every i in 0..first.size { first[i].is_favorite == second[i].is_favorite }
      prove every i in 0..first.size { first[i].revision == a.gift_revision(id, order[i].id) }
      prove every i in 0..first.size { second[i].revision == a.gift_revision(id, order[i].id) }
      everyone = a.contributors.all().under(id).values()
      prove every i in 0..first.size { first[i].hearts == gifts.count_hearts(everyone, order[i]) }
      prove every i in 0..first.size { second[i].hearts == gifts.count_hearts(everyone, order[i]) }
    }
  }

  proof_only(identical(in_a, in_b))
}

// ## Mutations

pub table Mutation | function: Str {
  start            | "collections.start"
  edit_details     | "collections.update"
  delete           | "collections.delete"
  add_gift         | "gifts.add"
  edit_gift        | "gifts.update"
  remove_gift      | "gifts.remove"
  set_favorite     | "gifts.set_favorite"
  join             | "group.join"
  leave            | "group.leave"
  remove_person    | "group.remove"
  reset_link       | "group.reset_link"
  set_limit        | "limits.set"
  choose           | "choosing.choose"
  change_price     | "choosing.change_price"
  undo             | "choosing.undo"
  set_paid         | "payments.set_paid"
  correct_record   | "payments.correct_record"
  erase_record     | "payments.erase_record"
  remind           | "reminders.send"
  sign_card        | "card.sign"
}

// Whatever a caller might send. Each mutation takes the parts that it needs.
pub data Arguments {
  details: Details,
  currency: Currency,
  details_edit: Edit<Revised<Details>>,
  idea: Idea,
  gift_id: Text,
  idea_edit: Edit<Revised<Idea>>,
  gift: Seen<Gift>,
  favorite: Text?,
  code: Text,
  person_id: Text,
  will_refund: Bool,
  limit_edit: Edit<Limit?>,
  choice_id: Seen<Text>,
  price: Price,
  is_paid: Bool,
  paid: Paid,
  message_edit: Edit<Revised<Note>>,
}

// The user gets the same reply in both worlds. These also stay alike to the observer, who may be
// someone else, so no mutation copies a limit or a record to where a query would show it.
pub fn mutations_keep_limits_private(
  edit a: State,
  edit b: State,
  observer_id: Text,
  user: User,
  start: Tx,
  id: Text,
  mutation: Mutation,
  sent: Arguments,
  follows: Text?,
) -> ProofOnly<Bool> fails nothing {
  proved require are_alike(a, b, observer_id)
  proved require if mutation is :choose { is_as_affordable(a, b, id, sent.gift.value.idea.price) }
  proved require if mutation is :change_price { is_as_affordable(a, b, id, sent.price) }

  // A share that the observer has marked becomes their record.
  proved require if mutation is :change_price | :undo {
    have_same_marked_share(a, b, (id, observer_id))
  }

  // `naming_a_limit_is_private` covers anyone else's.
  proved require if mutation is :set_limit { user.id == observer_id }
  claim result
  claim are_alike(a, b, observer_id)

  match mutation {
    :start => agree_after(edit a, edit b, start, (db, tx) => {
      collections.start(user, edit db, edit tx, sent.details, sent.currency)
    })
    :edit_details => agree_after(edit a, edit b, start, (db, tx) => {
      collections.update(user, edit db, edit tx, id, sent.details_edit)
    })
    :delete => deletions_agree(edit a, edit b, observer_id, user, start, id, follows)
    :add_gift => agree_after(edit a, edit b, start, (db, tx) => {
      gifts.add(user, edit db, edit tx, id, sent.idea)
    })
    :edit_gift => agree_after(edit a, edit b, start, (db, tx) => {
      gifts.update(user, edit db, edit tx, id, sent.gift_id, sent.idea_edit)
    })
    :remove_gift =>
      agree_after(edit a, edit b, start, (db, _) => { gifts.remove(user, edit db, id, sent.gift) })
    :set_favorite => agree_after(edit a, edit b, start, (db, _) => {
      gifts.set_favorite(user, edit db, id, sent.favorite)
    })
    :join => joinings_agree(edit a, edit b, observer_id, user, start, sent.code)
    :leave => agree_after(edit a, edit b, start, (db, tx) => {
      group.leave(user, edit db, edit tx, id, follows: follows)
    })
    :remove_person => agree_after(edit a, edit b, start, (db, tx) => {
      group.remove(
        user,
        edit db,
        edit tx,
        id,
        sent.person_id,
        follows: follows,
        will_refund: sent.will_refund,
      )
    })
    :reset_link => agree_after(edit a, edit b, start, (db, tx) => {
      group.reset_link(user, edit db, edit tx, id)
    })
    :set_limit => agree_after(edit a, edit b, start, (db, tx) => {
      limits.set(user, edit db, edit tx, id, sent.limit_edit, follows: follows)
    })
    :choose => choices_agree(edit a, edit b, observer_id, user, start, id, sent.gift, follows)
    :change_price => price_changes_agree(
      edit a,
      edit b,
      observer_id,
      user,
      start,
      id,
      sent.choice_id,
      sent.price,
      follows,
    )
    :undo =>
      undoings_agree(edit a, edit b, observer_id, user, start, id, sent.choice_id.value, follows)
    :set_paid => agree_after(edit a, edit b, start, (db, tx) => {
      payments.set_paid(user, edit db, edit tx, id, sent.choice_id, sent.is_paid, follows: follows)
    })
    :correct_record => agree_after(edit a, edit b, start, (db, tx) => {
      payments.correct_record(user, edit db, edit tx, id, sent.paid, follows: follows)
    })
    :erase_record => agree_after(edit a, edit b, start, (db, tx) => {
      payments.erase_record(user, edit db, edit tx, id, follows: follows)
    })
    :remind => reminders_agree(edit a, edit b, observer_id, user, start, id)
    :sign_card => agree_after(edit a, edit b, start, (db, tx) => {
      card.sign(user, edit db, edit tx, id, sent.message_edit)
    })
  }
}

inline fn agree_after<T, E>(
  edit a: State,
  edit b: State,
  start: Tx,
  mutation: fn(edit State, edit Tx) -> T fails E,
) -> ProofOnly<Bool> {
  (in_a, in_b) = outcomes_after(edit a, edit b, start, mutation)
  proof_only(identical(in_a, in_b))
}

// A proof calls this in place of `agree_after` if it needs steps about the two outcomes.
inline fn outcomes_after<T, E>(
  edit a: State,
  edit b: State,
  start: Tx,
  mutation: fn(edit State, edit Tx) -> T fails E,
) -> (Outcome<T, E>, Outcome<T, E>) {
  var tx_a = copy start, tx_b = copy start

  // allow(lost-edit): neither change is saved.
  (outcome(() => mutation(edit a, edit tx_a)), outcome(() => mutation(edit b, edit tx_b)))
}

// This is too long a search as part of the proof above.
fn joinings_agree(
  edit a: State,
  edit b: State,
  observer_id: Text,
  user: User,
  start: Tx,
  code: Text,
) -> ProofOnly<Bool> {
  proved require are_alike(a, b, observer_id)
  claim result
  claim are_alike(a, b, observer_id)

  agree_after(edit a, edit b, start, (db, tx) => { group.join(user, edit db, edit tx, code) })
}

// These mutations walk the limits, so each has a proof of its own.
fn choices_agree(
  edit a: State,
  edit b: State,
  observer_id: Text,
  user: User,
  start: Tx,
  id: Text,
  seen: Seen<Gift>,
  follows: Text?,
) -> ProofOnly<Bool> {
  proved require are_alike(a, b, observer_id) and is_as_affordable(a, b, id, seen.value.idea.price)
  claim result
  claim are_alike(a, b, observer_id)

  proof same_people_answered(a, b, observer_id, id)
  prove choosing.disabled_payers(a, start.members, id)
    == choosing.disabled_payers(b, start.members, id)
  agree_after(edit a, edit b, start, (db, tx) => {
    choosing.choose(user, edit db, edit tx, id, seen, follows: follows)
  })
}

fn price_changes_agree(
  edit a: State,
  edit b: State,
  observer_id: Text,
  user: User,
  start: Tx,
  id: Text,
  choice_id: Seen<Text>,
  price: Price,
  follows: Text?,
) -> ProofOnly<Bool> {
  proved require are_alike(a, b, observer_id) and is_as_affordable(a, b, id, price)
  proved require have_same_marked_share(a, b, (id, observer_id))
  claim result
  claim are_alike(a, b, observer_id)

  proof same_people_answered(a, b, observer_id, id)
  prove choosing.disabled_payers(a, start.members, id)
    == choosing.disabled_payers(b, start.members, id)
  (in_a, in_b) = outcomes_after(edit a, edit b, start, (db, tx) => {
    choosing.change_price(user, edit db, edit tx, id, choice_id, price, follows: follows)
  })

  prove (in_a is :replied(_)) == (in_b is :replied(_))
  prove identical(a.contributors, b.contributors)
  prove identical(a.payments, b.payments)
  prove identical(a.collections, b.collections)
  prove identical(a.gift_revisions, b.gift_revisions)
  prove every seat: Seat { have_like_records(a, b, observer_id, seat) }
  proof_only(identical(in_a, in_b))
}

fn undoings_agree(
  edit a: State,
  edit b: State,
  observer_id: Text,
  user: User,
  start: Tx,
  id: Text,
  choice_id: Text,
  follows: Text?,
) -> ProofOnly<Bool> {
  proved require are_alike(a, b, observer_id) and have_same_marked_share(a, b, (id, observer_id))
  claim result
  claim are_alike(a, b, observer_id)

  (in_a, in_b) = outcomes_after(edit a, edit b, start, (db, tx) => {
    choosing.undo(user, edit db, edit tx, id, choice_id, follows: follows)
  })

  prove (in_a is :replied(_)) == (in_b is :replied(_))
  prove identical(a.contributors, b.contributors)
  prove identical(a.payments, b.payments)
  prove identical(a.collections, b.collections)
  prove every seat: Seat { have_like_records(a, b, observer_id, seat) }
  proof_only(identical(in_a, in_b))
}

fn deletions_agree(
  edit a: State,
  edit b: State,
  observer_id: Text,
  user: User,
  start: Tx,
  id: Text,
  follows: Text?,
) -> ProofOnly<Bool> {
  proved require are_alike(a, b, observer_id)
  claim result
  claim are_alike(a, b, observer_id)

  prove amounts.has_unmarked(a, id) == amounts.has_unmarked(b, id)
  prove amounts.has_saved_records(a, id) == amounts.has_saved_records(b, id)
  agree_after(edit a, edit b, start, (db, tx) => {
    collections.delete(user, edit db, edit tx, id, follows: follows)
  })
}

// So the names that the organizer reads can't depend on who has anything left to pay.
fn reminders_agree(
  edit a: State,
  edit b: State,
  observer_id: Text,
  user: User,
  start: Tx,
  id: Text,
) -> ProofOnly<Bool> {
  proved require are_alike(a, b, observer_id)
  claim result
  claim are_alike(a, b, observer_id)

  prove reminders.as_joined(a, id) == reminders.as_joined(b, id)
  prove reminders.seats_to_remind(a, start.members, id)
    == reminders.seats_to_remind(b, start.members, id)
  (in_a, in_b) = outcomes_after(edit a, edit b, start, (db, tx) => {
    reminders.send(user, edit db, edit tx, id)
  })

  prove (in_a is :replied(_)) == (in_b is :replied(_))
  prove if in_a is :replied(first) and in_b is :replied(second) { first == second }
  prove if in_a is :refused(first) and in_b is :refused(second) { identical(first, second) }
  prove a.collections.row(id)?.reminded_at == b.collections.row(id)?.reminded_at
  prove identical(a.collections.row(id), b.collections.row(id))
  prove identical(a.collections, b.collections)
  proof_only(identical(in_a, in_b))
}

// This is how the worlds come to differ: someone else names one amount in `a` and another in `b`.
pub fn naming_a_limit_is_private(
  edit a: State,
  edit b: State,
  observer_id: Text,
  user: User,
  edit tx_a: Tx,
  edit tx_b: Tx,
  id: Text,
  follows: Text?,
  in_a: Edit<Limit?>,
  in_b: Edit<Limit?>,
) {
  proved require are_alike(a, b, observer_id) and user.id != observer_id and identical(tx_a, tx_b)
  claim if succeeds { are_alike(a, b, observer_id) }

  _ = limits.set(user, edit a, edit tx_a, id, in_a, follows: follows)
  _ = limits.set(user, edit b, edit tx_b, id, in_b, follows: follows)
}

// Or someone else says that they've paid one amount in `a` and another in `b`.
pub fn correcting_a_record_is_private(
  edit a: State,
  edit b: State,
  observer_id: Text,
  user: User,
  edit tx_a: Tx,
  edit tx_b: Tx,
  id: Text,
  follows: Text?,
  in_a: Paid,
  in_b: Paid,
) {
  proved require are_alike(a, b, observer_id) and user.id != observer_id and identical(tx_a, tx_b)
  claim if succeeds { are_alike(a, b, observer_id) }

  payments.correct_record(user, edit a, edit tx_a, id, in_a, follows: follows)
  payments.correct_record(user, edit b, edit tx_b, id, in_b, follows: follows)
}
