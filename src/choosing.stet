// The organizer's choice of a gift.
import calls { Seen }
import server/backend { Tx, User }
import server/members { Members }
import ./access
import ./account
import ./amounts
import ./decisions
import ./gifts { Gift }
import ./news
import ./state { Choice, Collection, Seat, State }

// The organizer's screen may be out of date, so this goes by the limits as they are now.
export mutation choose(
  user: User,
  edit db: State,
  edit tx: Tx,
  id: Text,
  seen: Seen<Gift>,
  follows: Text? = none,
) {
  spec is_covered = seen.value.idea.price.units <= amounts.total(old db.limits, id)
  spec may_choose = access.belongs(old db, user, id)
    and (old db.collections).row(id) is some(was)
    and was.organizer_id == user.id
    and was.choice is none
    and was.gifts.first_where(it => it.id == seen.value.id) == seen.value
    and (follows is none or follows == (old db.contributors).row((id, user.id))?.last_decision)
  spec all_can_pay = every seat in amounts.answered(old db.limits, id) {
    (old tx.members).get(seat.1)?.disabled != true
  }

  // A gift is refused if the limits fall short or one is a disabled account's, and otherwise the
  // organizer gets the one they saw.
  claim succeeds == (may_choose and is_covered and all_can_pay)
  claim if succeeds { db.collections.row(id)?.choice?.idea == seen.value.idea }
  claim if fails { identical(db, old db) }

  viewer = access.viewer(db, user, id, :choose)
  saved = viewer.collection
  gift = saved.gifts[gifts.position_of(saved, seen.value.id)]
  seen.check_unchanged(gift)
  check_none_disabled(disabled_payers(db, tx.members, id))
  if not access.can_afford(db.limits, id, gift.idea.price) {
    fail calls.invalid(
      "The group's limits no longer cover “{gift.idea.name}”, so it wasn't chosen."
    )
  }

  decisions.record(edit db, edit tx, viewer, follows)
  choice = Choice { id: tx.new_id(), idea: gift.idea }
  db.collections.put(id, Collection { ..saved, choice })
  news.announce(db, edit tx, id)
}

// Their names. A limit of zero counts too, or the organizer could tell it from any other.
pub fn disabled_payers(db: State, accounts: Members, id: Str) -> List<Text> {
  access.seats_with_limits(db.limits, id)
    .filter(seat => account.is_disabled(accounts, seat.1))
    .map(seat => account.name_of(db, seat.1))
}

fn check_none_disabled(names: [Text]) {
  if names.is_empty() { return }
  fail calls.invalid(match names {
    [name] => "{name}'s account is disabled, so their share would go unpaid. Remove them first."
    else => "These accounts are disabled: {names.join(", ")}. Remove them first."
  })
}

export mutation undo(
  user: User,
  edit db: State,
  edit tx: Tx,
  id: Text,
  choice_id: Text,
  follows: Text? = none,
) {
  // No mark stands in the organizer's way. Every one is cleared, and no record changes.
  claim succeeds == may_revise(old db, user, id, choice_id, follows)
  claim if succeeds { db.collections.row(id)?.choice is none } else { identical(db, old db) }
  claim if succeeds { has_no_marks(db, id) and keeps_records(old db, db, id) }

  viewer = access.viewer(db, user, id, :undo_choice)
  saved = viewer.collection
  check_current(saved, choice_id)
  decisions.record(edit db, edit tx, viewer, follows)
  access.clear_marks(edit db, id)
  db.collections.put(id, Collection { ..saved, choice: none })
  news.announce(db, edit tx, id)
}

// Whether this is the organizer, on a page that shows the choice as it stands.
spec fn may_revise(db: State, user: User, id: Str, choice_id: Str, follows: Text?) -> Bool {
  access.belongs(db, user, id)
    and db.collections.row(id) is some(saved)
    and saved.organizer_id == user.id
    and saved.choice?.id == choice_id
    and (follows is none or follows == db.contributors.row((id, user.id))?.last_decision)
}

spec fn has_no_marks(db: State, id: Str) -> Bool {
  every seat: Seat { seat.0 != id or db.payments.row(seat) is none }
}

spec fn keeps_records(before: State, after: State, id: Str) -> Bool {
  every seat: Seat {
    seat.0 != id or amounts.paid_so_far(after, seat) == amounts.paid_so_far(before, seat)
  }
}

// Keeps a press that was meant for one choice from counting for a later one.
pub fn check_current(collection: Collection, choice_id: Str) {
  if collection.choice?.id != choice_id {
    fail calls.invalid("That choice has been undone since you saw it.")
  }
}
