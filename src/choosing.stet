// The organizer's choice of a gift, and their changes to it.
import calls { Seen }
import server/backend { Tx, User }
import server/members { Members }
import ../share/money { Price }
import ./access { Viewer }
import ./account
import ./amounts
import ./decisions
import ./gifts { Gift }
import ./ledger
import ./news
import ./revisions
import ./state { Choice, Collection, Idea, Seat, State }

// The organizer's screen may be out of date, so this goes by the limits as they are now.
export mutation choose(
  user: User,
  edit db: State,
  edit tx: Tx,
  id: Text,
  seen: Seen<Gift>,
  follows: Text? = none,
) {
  spec is_covered = seen.value.idea.price.units <= amounts.total(old db.limits, id)
  spec may_choose = access.organizes(old db, user, id)
    and (old db.collections).row(id) is some(was)
    and was.choice is none
    and was.gifts.first_where(it => it.id == seen.value.id) == seen.value
    and decisions.is_up_to_date(old db, user, id, follows)

  // A gift is refused if the limits fall short or one is a disabled account's, and otherwise the
  // organizer gets the one they saw.
  claim succeeds == (may_choose and is_covered and all_can_pay(old db, old tx.members, id))
  claim if succeeds { db.collections.row(id)?.choice?.idea == seen.value.idea }
  claim if fails { identical(db, old db) }

  viewer = access.viewer(db, user, id, :choose)
  saved = viewer.collection
  gift = saved.gifts[gifts.position_of(saved, seen.value.id)]
  seen.check_unchanged(gift)
  check_none_disabled(disabled_payers(db, tx.members, id), "Remove them first.")
  if not ledger.can_afford(db.limits, id, gift.idea.price) {
    fail calls.invalid(
      "The group's limits no longer cover “{gift.idea.name}”, so it wasn't chosen."
    )
  }

  decisions.record(edit db, edit tx, viewer, follows)
  choice = Choice { id: tx.new_id(), idea: gift.idea, gift_id: gift.id }
  db.collections.put(id, Collection { ..saved, choice })
  news.announce(db, edit tx, id)
}

spec fn all_can_pay(db: State, accounts: Members, id: Str) -> Bool {
  every seat in amounts.answered(db.limits, id) { accounts.get(seat.1)?.disabled != true }
}

// Their names. A limit of zero counts too, or the organizer could tell it from any other.
pub fn disabled_payers(db: State, accounts: Members, id: Str) -> List<Text> {
  ledger.seats_with_limits(db.limits, id)
    .filter(seat => account.is_disabled(accounts, seat.1))
    .map(seat => account.name_of(db, seat.1))
}

fn check_none_disabled(names: [Text], advice: Str) {
  if names.is_empty() { return }
  fail calls.invalid(match names {
    [name] => "{name}'s account is disabled, so their share would go unpaid. {advice}"
    else => "These accounts are disabled: {names.join(", ")}. {advice}"
  })
}

// Saves the chosen gift's price, which may be the one that it already has.
export mutation change_price(
  user: User,
  edit db: State,
  edit tx: Tx,
  id: Text,
  choice_id: Seen<Text>,
  price: Price,
  follows: Text? = none,
) {
  spec is_same = (old db.collections).row(id)?.choice?.idea.price == price
  spec can_be_split =
    price.units <= amounts.total(old db.limits, id) and all_can_pay(old db, old tx.members, id)

  // A new price is refused if the limits fall short or one is a disabled account's.
  claim succeeds
    == (may_change_choice(old db, user, id, choice_id.value, follows) and (is_same or can_be_split))
  claim if fails { identical(db, old db) }

  // Otherwise it's the chosen gift's, on the list too. Every mark is cleared, and no record
  // changes.
  claim if succeeds { db.collections.row(id)?.choice?.idea.price == price }
  claim if succeeds and not is_same {
    db.collections.row(id) is some(now)
      and now.gifts.any(gift => gift.id == now.choice?.gift_id and gift.idea == now.choice?.idea)
  }

  claim if succeeds and not is_same { has_no_marks(db, id) and keeps_records(old db, db, id) }
  claim if is_same {
    identical(db, State {
      ..old db,
      contributors: db.contributors,
      gift_revisions: db.gift_revisions,
    })
  }

  viewer = access.viewer(db, user, id, :change_price)
  was = current_choice(viewer.collection, choice_id.value)
  is_new = price != was.idea.price
  if is_new { check_new_price(db, tx.members, id, price) }

  // Even the same price outranks another, or an edit of the gift, that was held up.
  decisions.record(edit db, edit tx, viewer, follows)
  at = position_on_list(viewer.collection, was)
  revisions.renew_gift(edit db, edit tx, id, viewer.collection.gifts[at].id)
  if is_new {
    reprice(edit db, edit tx, viewer, at, Idea { ..was.idea, price })
  }
}

fn check_new_price(db: State, accounts: Members, id: Str, price: Price) {
  check_none_disabled(disabled_payers(db, accounts, id), "Undo the choice, and remove them first.")
  if not ledger.can_afford(db.limits, id, price) {
    fail calls.invalid("The group's limits don't cover that price, so it wasn't changed.")
  }
}

// Chooses the gift at that position afresh, as `idea`. Everyone marks again, even if their share is
// the same. Otherwise the organizer could tell who had stopped at their limit.
//
// This is inline so that the proof of privacy can see what it changes.
inline fn reprice(edit db: State, edit tx: Tx, viewer: Viewer, at: Size, idea: Idea) {
  id = viewer.collection_id
  ledger.clear_marks(edit db, id)
  var collection = viewer.collection
  collection.gifts[at].idea = idea
  collection.choice = Choice {
    id: tx.new_id(),
    idea,
    gift_id: collection.gifts[at].id,
    is_repriced: true,
  }

  db.collections.put(id, collection)
  news.announce(db, edit tx, id)
}

// A choice that was saved before prices could change has no `gift_id`. The list is locked while a
// gift is chosen, so its gift still has the same idea, and of two like that the first is taken.
fn position_on_list(collection: Collection, choice: Choice) -> Size {
  collection.gifts.find_where(gift => {
    if choice.gift_id is some(gift_id) { gift.id == gift_id } else { gift.idea == choice.idea }
  }) else panic("the list is locked while a gift is chosen")
}

export mutation undo(
  user: User,
  edit db: State,
  edit tx: Tx,
  id: Text,
  choice_id: Text,
  follows: Text? = none,
) {
  // No mark stands in the organizer's way. Every one is cleared, and no record changes.
  claim succeeds == may_change_choice(old db, user, id, choice_id, follows)
  claim if succeeds { db.collections.row(id)?.choice is none } else { identical(db, old db) }
  claim if succeeds { has_no_marks(db, id) and keeps_records(old db, db, id) }

  // People can still say what they paid for it.
  claim if succeeds { db.collections.row(id)?.had_earlier_choice == true }

  viewer = access.viewer(db, user, id, :undo_choice)
  saved = viewer.collection
  _ = current_choice(saved, choice_id)
  decisions.record(edit db, edit tx, viewer, follows)
  ledger.clear_marks(edit db, id)
  prove every seat: Seat {
    seat.0 != id or amounts.saved_record(db, seat) == amounts.paid_so_far(old db, seat)
  }

  db.collections.put(id, Collection { ..saved, choice: none, had_earlier_choice: true })
  news.announce(db, edit tx, id)
}

// Whether this is the organizer, on an up-to-date page that shows the current choice.
spec fn may_change_choice(db: State, user: User, id: Str, choice_id: Str, follows: Text?) -> Bool {
  access.organizes(db, user, id)
    and db.collections.row(id)?.choice?.id == choice_id
    and decisions.is_up_to_date(db, user, id, follows)
}

spec fn has_no_marks(db: State, id: Str) -> Bool {
  every seat: Seat { seat.0 != id or db.payments.row(seat) is none }
}

spec fn keeps_records(before: State, after: State, id: Str) -> Bool {
  every seat: Seat {
    seat.0 != id or amounts.paid_so_far(after, seat) == amounts.paid_so_far(before, seat)
  }
}

// Keeps a press that was meant for one choice or price from counting for a later one.
pub fn current_choice(collection: Collection, choice_id: Str) -> Choice {
  if collection.choice is some(choice) and choice.id == choice_id { return choice }
  fail calls.invalid("The price has been changed or the choice undone since you saw it.")
}
